import ./atlas { Atlas }
import ./bracket { SafeBracket }
import ./hero { Hero }
import ./predict { Predict }
import ./reshape { Reshape }

view Page() {
  <main>
    <Hero/>
    <Predict/>
    <Reshape/>
    <Atlas/>
    <SafeBracket/>
  </main>
}
