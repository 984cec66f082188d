// An essay on Newton's method, in an opening figure and four chapters.
import browser
import page
import site
import widgets/toasts
import ./atlas { Atlas }
import ./bracket { SafeBracket }
import ./ending { Ending }
import ./hero { Hero }
import ./predict { Predict }
import ./reshape { Reshape }

// A lecturer can put the built page in any folder.
const config = site.Config { base: "./" }

fn is_at_foot() -> Bool {
  page.rect("main") is some(essay) and essay.y + essay.height <= F64(Window.size().1) + 1.0
}

// A reload drops chapter 1's cards, so the reader's old place may be past the end. The page is then
// pulled back to its foot until there's some input, which undoes any other scroll. An empty wheel
// event ends that.
task let_go_at_foot {
  while not is_at_foot() { await Window.wait_for(["scroll"]) }
  _ = await window.dispatch_event(Event("wheel"))
}

view Page() {
  <main>
    <Hero/>
    <Predict/>
    <Reshape/>
    <Atlas/>
    <SafeBracket/>
    <Ending/>
  </main>
  <toasts.ToastList/>
}
