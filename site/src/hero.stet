// The opening figure, where one curve shows all the ways that a run can go.
import ./curve { Curve }
import ./frame
import ./newton
import ./plot { Plot }
import ./problem { Problem }
import ./start { Start }
import ./trail { Trail }

const puzzle = Problem(Curve { pegs: [-19, -8, -8, 10, 20], lift: 23 })
const view_of_curve = frame.overview(-2.5, 7.0)

var guess: Start = 70_000
live run = newton.follow(puzzle, start.x_of(@guess))

pub view Hero() {
  <header class="hero">
    <h1>"Where the Tangent Leads"</h1>
    <Plot problem={puzzle} frame={view_of_curve}>
      <Trail
        class={trail.tone_of(@run)}
        curve={puzzle.curve}
        run={@run}
        frame={view_of_curve}
        progress={F64(@run.steps())}
      />
    </Plot>
  </header>
}
