// Reads the curve or the guess that the reader has typed, and says why if it's refused.
import big { Integer }
import unicode
import ./curve { Curve }
import ./notation { superscripts }
import ./numeral { Numeral, ten_to }
import ./polynomial { Coefficient, Polynomial, most_degree }
import ./start { Start }
import ./typed { Limit, Typed }

// `unreadable` has the text from the term that went wrong to the end.
pub type CurveRefusal = empty | unreadable(rest: Text) | broken(Limit)
pub type GuessRefusal = unreadable | too_far | too_fine

// What's still to be read, which never begins with a space.
type Reader { rest: Str }

fn Reader.new(text: Str) -> Reader { Reader { rest: unicode.trim(text) } }

fn Reader.advance(edit self, bytes: Size) { @rest = unicode.trim(@rest[bytes..]) }

fn Reader.accept(edit self, spellings: [Str]) -> Bool {
  found = spellings.first_where(each => @rest.starts_with(each)) else return false
  @advance(found.size)
  true
}

fn Reader.sign(edit self) -> Int? {
  if @accept(["-", "−", "–"]) { return -1 }
  if @accept(["+"]) { 1 } else { none }
}

const digits = ascii_set("0123456789")

fn Reader.number(edit self) -> Numeral? {
  point = @rest.bytes.skip(0, digits)
  after_point = if @rest[point..].starts_with(".") { point + 1 } else { point }
  end = @rest.bytes.skip(after_point, digits)
  number = try Numeral.of_digits(@rest[..point], @rest[after_point..end])
  @advance(end)
  number
}

// The power that follows an x, which is 1 if none is written.
fn Reader.power(edit self) -> Integer? {
  var written = "", end: Size = 0
  if @accept(["^"]) {
    end = @rest.bytes.skip(0, digits)
    written = @rest[..end]
  } else {
    while superscripts.find_where(small => @rest[end..].starts_with(small)) is some(digit) {
      written += "{digit}"
      end += superscripts[digit].size
    }

    if end == 0 { written = "1" }
  }

  @advance(end)
  Integer.parse_decimal(written, max_digits: written.size)
}

data Term { coefficient: Numeral, power: Integer }

// A term has to run up to the next one's sign, so "x2" and "1 2x" aren't taken for anything.
fn Reader.term(edit self) -> Term? {
  sign = @sign() else 1
  number = @number()
  has_star = number is not none and @accept(["*"])
  has_x = @accept(["x", "X"])
  if not has_x and (number is none or has_star) { return none }
  power = if has_x { try @power() } else { Integer.from_int(0) }

  var ahead = Reader { rest: @rest }
  if not @rest.is_empty() and ahead.sign() is none { return none }
  size = number else Numeral(1)
  Term { coefficient: Numeral { ..size, units: size.units.mul_int(sign) }, power }
}

// Adds like terms, and then checks the limits on the degree and the coefficients.
pub fn read_polynomial(text: Str) -> Polynomial fails CurveRefusal {
  var reader = Reader(text), sums = Map<Integer, Numeral>()
  if reader.rest.is_empty() { fail CurveRefusal.empty }
  while not reader.rest.is_empty() {
    before = reader.rest
    term = reader.term() else fail CurveRefusal.unreadable(before)
    edit sum = sums.get_or_insert(term.power, Numeral(0))
    sum = sum.plus(term.coefficient)
  }

  var degree = 0
  for power, sum in sums {
    if not sum.units.is_zero() {
      degree = max(degree, power.to_int() else fail CurveRefusal.broken(:degree))
    }
  }

  if not (1 <= degree <= most_degree) { fail CurveRefusal.broken(:degree) }
  var coefficients = List.filled(degree + 1, Coefficient(0))
  for power, edit coefficient in coefficients {
    sum = sums.get(Integer.from_int(power)) else continue
    units = sum.hundred_thousandths() else fail CurveRefusal.broken(:coefficient)
    coefficient = Coefficient.of(units) else fail CurveRefusal.broken(:coefficient)
  }

  Polynomial { coefficients }
}

// The curve in use is kept if it's the same polynomial, so that it doesn't lose its pegs.
fn curve_for(sum: Polynomial, current: Curve) -> Curve fails Limit {
  claim if succeeds { result.multiplied_out() == sum }
  claim if sum == current.multiplied_out() { succeeds and identical(result, current) }

  if sum == current.multiplied_out() { current } else { :typed(Typed(sum)) }
}

pub fn read_curve(text: Str, current: Curve) -> Curve fails CurveRefusal {
  sum = read_polynomial(text)
  curve_for(sum, current) catch limit { fail CurveRefusal.broken(limit) }
}

pub fn read_guess(text: Str) -> Start fails GuessRefusal {
  var reader = Reader(text)
  sign = reader.sign() else 1
  number = reader.number() else fail GuessRefusal.unreadable
  if not reader.rest.is_empty() { fail GuessRefusal.unreadable }
  if number.units.mul_int(start.per_unit).compare(ten_to(number.places).mul_int(start.limit)) > 0 {
    fail GuessRefusal.too_far
  }

  sign * (number.hundred_thousandths() else fail GuessRefusal.too_fine)
}

// Enough of a long text to find the place.
fn excerpt(text: Str) -> Text {
  start_of_text = text.first_bytes(14)
  if start_of_text == text { text } else { "{start_of_text.trim()}…" }
}

pub fn CurveRefusal.sentence(self) -> Text {
  match self {
    :empty => "There’s nothing to read. Type a sum of terms, such as x^3 - 2x + 2."
    :unreadable(rest) =>
      "“{excerpt(rest)}” couldn’t be read. Type a sum of terms, with no brackets or fractions."
    :broken(limit) => limit_sentence(limit)
  }
}

table limit_sentence(limit: Limit) -> Str {
  :degree      => "The degree must be 1 to 5, once like terms are added."
  :coefficient => "Each coefficient must be from −100 to 100, with at most five decimal places."
  :far_root    => "Every real root must be from −10 to 10."
  :steep_root  => "The slope at each root must be from −1,000 to 1,000."
  :close_roots => "Different real roots must be at least a millionth apart."
}

pub fn GuessRefusal.sentence(self) -> Str {
  match self {
    :unreadable => "That couldn’t be read. Type a number, such as -1.25."
    :too_far => "The guess must be from −3 to 3."
    :too_fine => "The guess can have at most five decimal places."
  }
}
