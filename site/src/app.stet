import ./hero { Hero }
import ./predict { Predict }

view Page() {
  <main>
    <Hero/>
    <Predict/>
  </main>
}
