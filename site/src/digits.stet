// Numbers written out in full, with their correct digits lit.
import ./newton { Run }
import ./notation { fixed, x_name }
import ./problem { Problem, most_digits }

pub view Digits(problem: Problem, x: F64) {
  live correct = problem.correct_digits(x)

  // A number that's far from every root doesn't need all those places.
  live text = fixed(x, if x.abs() < 100.0 { most_digits } else { 3 })
  live lit = if @correct == 0 { 0 } else { @text.size - most_digits + @correct }

  <span class="digits" class.unsigned={not @text.starts_with("−")}>
    if @lit > 0 { <mark>{@text[..@lit]}</mark> }
    {@text[@lit..]}
  </span>
}

const ledger_rows = 6

// The last few points up to `step`. Their lit digits make a staircase.
pub view Ledger(problem: Problem, run: Run, step: Size) {
  <ol class="ledger" aria-label="The latest steps">
    for i in max(0, step + 1 - ledger_rows)..=step {
      <li>
        <i>"{x_name(i)} "</i>
        <Digits problem={problem} x={run.points[i]}/>
        <small>" {problem.correct_digits(run.points[i])} correct"</small>
      </li>
    }
    for i in min(step + 1, ledger_rows)..ledger_rows {
      <li class="blank" aria-hidden="true">
        <i>{x_name(i)}</i><span class="digits unsigned">{"·".repeat(most_digits + 2)}</span>
      </li>
    }
  </ol>
}
