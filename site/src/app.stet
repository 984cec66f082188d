// An essay on Newton's method, in an opening figure and four chapters.
import site
import widgets/toasts
import ./atlas { Atlas }
import ./bracket { SafeBracket }
import ./ending { Ending }
import ./hero { Hero }
import ./predict { Predict }
import ./reshape { Reshape }

// A lecturer can put the built page in any folder.
const config = site.Config { base: "./" }

view Page() {
  <main>
    <Hero/>
    <Predict/>
    <Reshape/>
    <Atlas/>
    <SafeBracket/>
    <Ending/>
  </main>
  <toasts.ToastList/>
}
