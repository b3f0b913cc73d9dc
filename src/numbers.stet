// Reads and writes integers, floats and exact decimals.

import ./cursor { Cursor }
import ./fault { Fault, Problem }

// These two limits on a numeric are the database's.
const max_whole_digits = 131_072
const max_places = 16_383

pub type Exponent = Int where -max_places <= it < max_whole_digits

// The number `digits` times ten to the power of `exponent`, so 1.50 is "150" and -2. The exponent
// is from -16,383 to 131,071.
pub data Decimal { is_negative: Bool, digits: Text, exponent: Exponent }

pub type Numeric = minus_infinity | finite(Decimal) | infinity | not_a_number

// The p and s of numeric(p,s), within the database's limits. Such a column rounds a number to s
// places, and then has room for p digits.
pub data Modifier { precision: Precision, scale: Scale }

pub const max_precision = 1000
pub const max_scale = 1000

pub type Precision = Int where 1 <= it <= max_precision
pub type Scale = Int where -max_scale <= it <= max_scale

pub fn read_integer(text: [u8], low: Int, high: Int) -> Int fails Fault {
  var input = Cursor(text)
  input.skip_spaces()
  number = input.expect_integer(low, high)
  input.expect_end()
  number
}

// The parts of a number such as -12.50e3, with the offset where it begins and its whole text.
data Notation {
  start: Size,
  text: [u8],
  is_negative: Bool,
  whole: [u8],
  fraction: [u8],
  power: i32,
}

type Spelling = minus_infinity | finite(Notation) | infinity | not_a_number

fn read_spelling(text: [u8]) -> Spelling fails Fault {
  var input = Cursor(text)
  input.skip_spaces()
  start = input.at
  is_negative = input.eat_sign()
  spelling: Spelling = if input.eat_word("infinity") or input.eat_word("inf") {
    if is_negative { :minus_infinity } else { :infinity }
  } else if input.eat_word("nan") {
    :not_a_number
  } else {
    whole = input.eat_digits()
    _ = input.eat('.')
    fraction = input.eat_digits()
    if whole.is_empty() and fraction.is_empty() { fail input.unexpected() }
    power = if input.eat_word("e") {
      input.expect_integer(i32.min_value(), i32.max_value())
    } else {
      0
    }

    :finite(Notation {
      start,
      text: text[start..input.at],
      is_negative,
      whole,
      fraction,
      power: i32(power),
    })
  }

  input.expect_end()
  spelling
}

fn Notation.is_zero(self) -> Bool {
  @whole.all(digit => digit == '0') and @fraction.all(digit => digit == '0')
}

fn Notation.out_of_range(self) -> Fault { Fault { problem: :out_of_range, offset: @start } }

pub fn read_float8(text: [u8]) -> F64 fails Fault { read_float(text, number => number.to_float()) }

pub fn read_float4(text: [u8]) -> F32 fails Fault {
  // Rounding to 64 bits and then to 32 could be one step off.
  F32(read_float(text, number => number.to_f32().map(rounded => F64(rounded))))
}

fn read_float(text: [u8], round: fn([u8]) -> F64?) -> F64 fails Fault {
  match read_spelling(text) {
    :minus_infinity => -F64.infinity()
    :infinity => F64.infinity()
    :not_a_number => F64.nan()
    :finite(notation) => {
      number = round(notation.text) else fail notation.out_of_range()
      if number == 0.0 and not notation.is_zero() { fail notation.out_of_range() }
      number
    }
  }
}

pub fn float8_text(number: F64) -> Text { special_float_text(number) else "{number}" }
pub fn float4_text(number: F32) -> Text { special_float_text(F64(number)) else "{number}" }

fn special_float_text(number: F64) -> Text? {
  if number.is_nan() { return "NaN" }
  if not number.is_finite() {
    return if number < 0.0 { "-Infinity" } else { "Infinity" }
  }

  if number == 0.0 and number.bits() != 0 { "-0" } else { none }
}

pub fn read_numeric(text: [u8]) -> Numeric fails Fault {
  match read_spelling(text) {
    :minus_infinity => :minus_infinity
    :infinity => :infinity
    :not_a_number => :not_a_number
    :finite(notation) => :finite(notation.decimal() else fail notation.out_of_range())
  }
}

// Returns none if the database couldn't hold the number.
fn Notation.decimal(self) -> Decimal? {
  exponent = Int(@power) - @fraction.size
  if @is_zero() {
    return Decimal { is_negative: false, digits: "0", exponent: try Exponent.of(min(exponent, 0)) }
  }

  digits = concat([@whole, @fraction]).trim_start_chars("0").utf8_lossy()
  if digits.size + exponent > max_whole_digits { return none }
  Decimal { is_negative: @is_negative, digits, exponent: try Exponent.of(exponent) }
}

pub fn Numeric.text(self) -> Text {
  match self {
    :minus_infinity => "-Infinity"
    :infinity => "Infinity"
    :not_a_number => "NaN"
    :finite(decimal) => decimal.text()
  }
}

fn Decimal.text(self) -> Text {
  sign = if @is_negative { "-" } else { "" }
  if @exponent >= 0 { return "{sign}{@digits}{"0".repeat(@exponent)}" }

  places = -@exponent
  padded = @digits.pad_start(places + 1, '0')
  fraction = padded.last_bytes(places)
  "{sign}{padded.trim_suffix(fraction)}.{fraction}"
}

// Orders numbers as the database does: 1.50 is neither less nor more than 1.5, and NaN is greatest.
pub fn Numeric.is_less(self, other: Numeric) -> Bool {
  if self is :finite(mine) and other is :finite(theirs) { return mine.is_less(theirs) }
  rank(self) < rank(other)
}

pub fn Numeric.equals(self, other: Numeric) -> Bool {
  claim result == are_equal(self, other)

  proof if self is :finite(mine) and other is :finite(theirs) { equal_by_magnitude(mine, theirs) }
  not @is_less(other) and not other.is_less(self)
}

// Two decimals are equal if they have the same digit in every place, and the same sign unless all
// of those are zeros. This shares nothing with the code that it checks.
pub spec fn are_equal(left: Numeric, right: Numeric) -> Bool {
  (:finite(a), :finite(b)) = (left, right) else return left == right
  every place: Int {
    digit_at(a, place) == digit_at(b, place)
      and (digit_at(a, place) == '0' or a.is_negative == b.is_negative)
  }
}

// Fails unless a column with this modifier would hold just this number.
pub fn Numeric.check_modifier(self, modifier: Modifier) fails Problem {
  claim (fails Problem.would_change) == not survives_rounding(self, modifier.scale)
  claim if survives_rounding(self, modifier.scale) {
    if is_below_power(self, modifier.precision - modifier.scale) {
      succeeds
    } else {
      fails Problem.out_of_range
    }
  }

  if self is :minus_infinity | :infinity { fail :out_of_range }
  :finite(decimal) = self else return
  if decimal.sign() == 0 { return }

  (whole_digits, digits) = decimal.magnitude()
  if digits.size - whole_digits > modifier.scale { fail :would_change }
  if whole_digits > modifier.precision - modifier.scale { fail :out_of_range }
}

// Whether rounding to `scale` places leaves a number as it is.
pub spec fn survives_rounding(number: Numeric, scale: Int) -> Bool {
  :finite(decimal) = number else return true
  every place: Int { place >= -scale or digit_at(decimal, place) == '0' }
}

// Whether a number is NaN, or else less than ten to this power in magnitude.
pub spec fn is_below_power(number: Numeric, power: Int) -> Bool {
  :finite(decimal) = number else return number is :not_a_number
  every place: Int { place < power or digit_at(decimal, place) == '0' }
}

// The units are in place 0, the tens in place 1 and the tenths in place -1.
spec fn digit_at(number: Decimal, place: Int) -> u8 {
  number.digits.bytes.get(number.digits.size - 1 - (place - number.exponent)) else '0'
}

pub proof fn equal_by_magnitude(a: Decimal, b: Decimal) {
  claim are_equal(:finite(a), :finite(b))
    == (a.sign() == b.sign() and (a.sign() == 0 or a.magnitude() == b.magnitude()))
}

table rank(number: Numeric) -> Int {
  :minus_infinity => 0
  :finite(_)      => 1
  :infinity       => 2
  :not_a_number   => 3
}

fn Decimal.is_less(self, other: Decimal) -> Bool {
  match (@sign(), other.sign()) {
    (1, 1) => @magnitude() < other.magnitude()
    (-1, -1) => other.magnitude() < @magnitude()
    (mine, theirs) => mine < theirs
  }
}

pub fn Decimal.sign(self) -> Int {
  if @digits.trim_chars("0").is_empty() { 0 } else if @is_negative { -1 } else { 1 }
}

// Returns the place of the first digit that isn't zero, and the digits from it to the last such
// one.
pub fn Decimal.magnitude(self) -> (Int, Str) {
  claim every place: Int {
    digit_at(self, place) == (result.1.bytes.get(result.0 - 1 - place) else '0')
  }

  claim result.1.bytes is not ['0', ..] | [.., '0']
  claim result.1 == @digits.trim_chars("0") and -max_places <= result.0 <= 1 << 49

  (@digits.trim_start_chars("0").size + @exponent, @digits.trim_chars("0"))
}
