import ./atlas { Atlas }
import ./hero { Hero }
import ./predict { Predict }
import ./reshape { Reshape }

view Page() {
  <main>
    <Hero/>
    <Predict/>
    <Reshape/>
    <Atlas/>
  </main>
}
