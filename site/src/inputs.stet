// The fields in which the reader types the curve and the guess that chapters 2 to 4 share.
import ./curve { Curve }
import ./entry
import ./fence
import ./lab
import ./notation
import ./start { Start }

table Subject | label: Str | prefix: Str | hint: Str {
  curve       | "Curve"    | "f(x) ="    | "Type your own curve as a sum of terms, such as x^3 - 2x + 2."
  guess       | "Guess"    | "x₀ ="      | "From −3 to 3, with up to five decimal places."
}

// Returns why the text is refused, if it is. Nothing changes until it has passed every check.
fn enter(subject: Subject, text: Str) -> Text? {
  match subject {
    :curve => {
      entered = entry.read_curve(text, lab.curve) catch refusal { return refusal.sentence() }
      if entered != lab.curve {
        lab.replace_curve(entered)
        fence.take_suggestion()
      }
    }
    :guess => lab.place(entry.read_guess(text) catch refusal { return refusal.sentence() })
  }

  none
}

pub view Inputs(chapter: Literal) {
  <div class="inputs">
    <Field id="{chapter}-curve" subject={:curve}/>
    <Field id="{chapter}-guess" subject={:guess}/>
  </div>
}

// What the reader has typed `over` the page's own text, until it's applied or the page moves on.
data Draft { text: Text, over: Text, refusal: Text? }

view Field(id: HtmlName, subject: Subject) {
  var typed: Draft? = none

  live shown = match subject {
    :curve => notation.sum_text(lab.curve.multiplied_out())
    :guess => notation.guess_text(lab.guess)
  }

  // A drag may yet be canceled, so it only hides her text until it has settled.
  live draft: Draft? = if @typed is some(own) and own.over == @shown { own } else { none }
  live settled_curve: Curve? = if subject == :curve { lab.settled_curve } else { none }
  live settled_guess: Start? = if subject == :guess { lab.settled_guess } else { none }
  live refusal = @draft?.refusal

  task follow_page {
    restart on @settled_curve, @settled_guess

    @typed = none
  }

  fn apply() {
    text = @draft?.text else @shown
    @typed = enter(subject, text).map(why => Draft { text, over: @shown, refusal: why })
  }

  <form class="entry entry-{subject.name}" on.submit={apply()}>
    <div class="input">
      <label for={id}>{subject.prefix}</label>
      <input
        id={id}
        aria-label={subject.label}
        aria-describedby="{id}-note"
        aria-invalid={@refusal is not none}
        autocomplete="off"
        autocapitalize="off"
        spellcheck="false"
        value={@draft?.text else @shown}
        on.input={@typed = Draft { text: value, over: @shown, refusal: @refusal }}
      />
    </div>
    <button aria-label="Use this {subject.name}">"Use"</button>
    <p id="{id}-note" class="hint" class.refused={@refusal is not none} aria-live="polite">
      {@refusal else subject.hint}
    </p>
  </form>
}
