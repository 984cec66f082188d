// An essay on Newton's method, in an opening figure and four chapters.
import site
import widgets/toasts
import ./atlas { Atlas }
import ./bracket { SafeBracket }
import ./ending { Ending }
import ./hero { Hero }
import ./link
import ./predict { Predict }
import ./reshape { Reshape }

// A lecturer can put the built page in any folder.
const config = site.Config { base: "./" }

task open_link { link.load_setup() }

// A reload drops chapter 1's cards, so the reader's old place may be past the end. The page would
// keep trying to scroll there, and undo other scrolls. So it opens with room to get there once.
var has_spare_room = true

task close_spare_room {
  for _ in 0..3 { _ = await Window.next_frame() }
  @has_spare_room = false
}

view Page() {
  <main class.spare-room={@has_spare_room}>
    <Hero/>
    <Predict/>
    <Reshape/>
    <Atlas/>
    <SafeBracket/>
    <Ending/>
  </main>
  <toasts.ToastList/>
}
