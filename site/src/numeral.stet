// A number that's written in decimals, and means exactly what they say.
import big { Integer }
import ./start { Start }

// The number `units` / 10 to the power of `places`. It can be of any size.
pub data Numeral { units: Integer, places: Size = 0 }

pub fn ten_to(power: Size) -> Integer { Integer.from_int(10).pow(power) }

pub fn Numeral.new(units: Int, places: Size = 0) -> Numeral {
  Numeral { units: Integer.from_int(units), places }
}

pub fn Numeral.of_guess(guess: Start) -> Numeral { Numeral(guess, start.places) }

// From what's written on each side of the point. It's none if there are no digits.
pub fn Numeral.of_digits(whole: Str, decimals: Str) -> Numeral? {
  digits = whole + decimals
  Numeral {
    units: try Integer.parse_decimal(digits, max_digits: digits.size),
    places: decimals.size,
  }
}

// From a number that the page has printed.
pub fn Numeral.of_printed(text: Str) -> Numeral {
  (whole, some(decimals)) = text.replace("−", "-").cut('.') else panic("it's printed with a point")
  Numeral.of_digits(whole, decimals) else panic("it's printed in digits")
}

pub fn Numeral.plus(self, other: Numeral) -> Numeral {
  places = max(@places, other.places)
  Numeral { units: @units_at(places).add(other.units_at(places)), places }
}

fn Numeral.units_at(self, places: Size) -> Integer { @units.mul(ten_to(places - @places)) }

// It's none if there's a sixth decimal place, or if no Int is so large.
pub fn Numeral.hundred_thousandths(self) -> Int? {
  division = try @units.mul_int(100_000).div_rem_floor(ten_to(@places))
  if division.remainder.is_zero() { division.quotient.to_int() } else { none }
}

expect Numeral.of_printed("−2.0257") == Numeral(-20_257, 4)
expect Numeral.of_guess(-150_000).plus(Numeral(1, 7)) == Numeral(-14_999_999, 7)
expect [Numeral(120, 6), Numeral(123, 6)].map(each => each.hundred_thousandths()) == [12, none]
