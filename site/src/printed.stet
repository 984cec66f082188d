// Rounds a result so that it passes the tolerance just as it's printed.
import ./curve { Curve }
import ./exact_checks
import ./notation { fixed, most_places }
import ./numeral { Numeral }
import ./roots { Root }

pub fn passes_as_printed(curve: Curve, root: Root, digits: Size, text: Str) -> Bool {
  exact_checks.passes_exactly(curve, root, digits, Numeral.of_printed(text))
}

// x rounded to the fewest places at which it passes, and no fewer than the tolerance has.
pub fn passing_text(curve: Curve, root: Root, digits: Size, x: F64) -> Text? {
  claim if result is some(text) { passes_as_printed(curve, root, digits, text) }
  claim if result is some(text) {
    any places in digits..=most_places {
      text == fixed(x, places) and every fewer in digits..places {
        not passes_as_printed(curve, root, digits, fixed(x, fewer))
      }
    }
  }

  claim if result is none {
    every places in digits..=most_places {
      not passes_as_printed(curve, root, digits, fixed(x, places))
    }
  }

  for places in digits..=most_places {
    text = fixed(x, places)
    if passes_as_printed(curve, root, digits, text) { return text }
  }

  none
}
