// A run's progress, as a chart of its correct digits and as a table of its numbers.
import fields
import extra/data_table
import ./digits { Digits }
import ./newton { Run }
import ./notation { rough }
import ./problem { Multiplier, Problem, most_digits }
import ./trail
import ./verdict

// A short run leaves room on its right, so that it looks short.
const fewest_columns = 16

fn percent_of(digits: Int) -> F64 { F64(digits) / F64(most_digits) * 100.0 }

// A reader checks both points of an exact cycle by hand, so x₁ is given without its step's
// rounding. That's too slow to do in every run on a strip.
fn as_shown(problem: Problem, run: Run) -> Run {
  var points = copy run.points
  if run.steps() == 2 and problem.other_point_of_cycle(run.point(0)) is some(x) { points[1] = x }
  Run { points, outcome: run.outcome }
}

pub view DigitChart(problem: Problem, run: Run) {
  live digits = as_shown(problem, run).points.map(x => problem.correct_digits(x))
  live columns = max(fewest_columns, run.points.size)

  <figure class="chart {trail.tone_of(run)}">
    <figcaption>"Correct digits at each step"</figcaption>
    <div class="bars" role="img" aria-label={@digits.map(count => "{count}").join(", ")}>
      <span class="goal" style.bottom="{percent_of(problem.stopping.digits)}%">
        "{problem.stopping.digits} needed"
      </span>
      for step, count in @digits key step {
        <span
          class="bar"
          style.width="{100.0 / F64(@columns)}%"
          style.height="{percent_of(count)}%"
        >
          if count > 0 and (@columns == fewest_columns or step == run.steps()) { <b>"{count}"</b> }
        </span>
      }
    </div>
    <div class="ends" aria-hidden="true">
      <span>"start"</span><span>"step {@columns - 1}"</span>
    </div>
    <p class="hint">{pace(problem, run)}</p>
  </figure>
}

// A run that overshoots seldom has a correct digit, and that's when the reader needs to know why.
fn pace(problem: Problem, run: Run) -> Text {
  no_digit = "No digit is correct where this run stops."
  index = problem.nearest_root(run.end()) else return no_digit
  (k, m) = (problem.roots[index].multiplicity, problem.multiplier)
  if problem.correct_digits(run.end()) > 0 { return pace_at_root(k, m) }
  if m >= 2 * k { "{no_digit} {pace_at_root(k, m)}" } else { no_digit }
}

// At a root of multiplicity k, a step with the multiplier m leaves |k − m|/k of the error.
fn pace_at_root(k: Int, m: Multiplier) -> Text {
  root = "a {verdict.multiplicity_word(k)} root"
  if m == k {
    return "Close to {root}, each step about doubles the correct digits."
  }

  if m >= 2 * k {
    return "At {root} each step overshoots by about the whole error or more."
  }

  left = (k - m).abs()
  common = left.gcd(k)
  steps_a_digit = 1.0 / (F64(k) / F64(left)).log10()
  "At {root} each step leaves {left / common}/{k / common} of the error, so every digit "
    + "costs {steps_a_digit.to_fixed(1)} steps."
}

data Row { step: Int, x: F64, height: F64, slope: F64, digits: Int }
Row is fields.Fields

const table_columns = [
  data_table.column("step", "Step", sortable: false, width: 60, numeric: true),
  data_table.column("x", "x", sortable: false, width: 230),
  data_table.column("height", "f(x)", sortable: false, numeric: true),
  data_table.column("slope", "f′(x)", sortable: false, numeric: true),
  data_table.column("digits", "Correct digits", sortable: false, numeric: true),
]

fn rows_of(problem: Problem, run: Run) -> List<Row> {
  shown = as_shown(problem, run)
  List.filled_by(shown.points.size, step => {
    tangent = problem.tangent(shown.point(step))
    Row {
      step,
      x: tangent.x,
      height: tangent.height,
      slope: tangent.slope,
      digits: problem.correct_digits(tangent.x),
    }
  })
}

// The table is only built while it's open, since it would slow a drag.
pub view StepTable(problem: Problem, run: Run) {
  var is_open = false

  <div class="numbers">
    <button class="link" aria-expanded={@is_open} on.click={@is_open = not @is_open}>
      if @is_open { "Hide the numbers" } else { "Show the numbers" }
    </button>
    if @is_open {
      <div class="sheet"><Rows problem={problem} run={run}/></div>
    }
  </div>
}

view Rows(problem: Problem, run: Run) {
  live table =
    data_table.table(rows_of(problem, run), row => "{row.step}", table_columns, is_paged: false)

  <data_table.Table table={@table} label="Every step" cards={false} style.max-height="24rem">
    view cell(row, field) {
      match field {
        "x" => <Digits problem={problem} x={row.x}/>
        "height" => "{rough(row.height)}"
        "slope" => "{rough(row.slope)}"
        else => "{@table.cell_text(row, field)}"
      }
    }
  </data_table.Table>
}
