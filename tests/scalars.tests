// Draws scalars of every type, and says what each one is and how it can be spelled. Nothing here
// shares code with the library.

import random { Rng }
import ../src/calendar { Time }
import ../src/numbers { Decimal, Numeric }
import ../src/values { Value }

const micros_per_day = 86_400_000_000

// The values that are drawn of each type are numbered from `low` to `high`. A float's number counts
// eighths, a numeric's hundredths, a date's days and a timestamp's microseconds.
pub table Kind | low: Int                    | high: Int                        | is_ordered: Bool {
  text         | 0                           | awkward_texts.size - 1           | false
  char         | 0                           | awkward_chars.size - 1           | false
  bytea        | 0                           | awkward_bytes.size - 1           | false
  bool         | 0                           | 1                                | false
  uuid         | 0                           | 255                              | false
  int2         | -32_768                     | 32_767                           | true
  int4         | -2_147_483_648              | 2_147_483_647                    | true
  int8         | Int.min_value()             | Int.max_value()                  | true
  float4       | -8000                       | 8000                             | true
  float8       | -8_000_000_000              | 8_000_000_000                    | true
  numeric      | -Int.max_value()            | Int.max_value()                  | true
  date         | -2_451_545                  | 2_145_031_948                    | true
  timestamp    | -2_451_545 * micros_per_day | 106_751_983 * micros_per_day - 1 | true
  timestamptz  | -2_451_545 * micros_per_day | 106_751_983 * micros_per_day - 1 | true
}

const awkward_texts: List<Text> = [
  "",
  "NULL",
  "null",
  `\N`,
  `\.`,
  "empty",
  " a ",
  " a",
  " ",
  "NULL ",
  `"`,
  `""`,
  `\`,
  `a,b`,
  `{}`,
  "()",
  "[",
  "]",
  "\t\n\r",
  "\u{8}\u{b}",
  "\u{c}",
  "é7",
]

// None ends in a space, so no two are equal, though most are close to the one before.
const awkward_chars: List<Text> = [
  "",
  "NULL",
  "\t",
  "a\t",
  "a \t",
  "a",
  " a",
  "a\u{a0}",
  "a b",
  "a  b",
  "ab",
  `"`,
  `\`,
  `\N`,
]

const awkward_bytes: List<List<u8>> = [[], [0], ['\\', 'x'], ['N', 'U', 'L', 'L'], [' ', 255, '"']]

pub type Rank = minus_infinity | finite(Int) | infinity | not_a_number

// Two scalars of a kind are equal just when their ranks are. `has_other_form` chooses a second way
// to hold the same value, if its type has one: a numeric with an extra place, a float's zero with a
// sign, or a char with spaces after it.
pub data Scalar { kind: Kind, rank: Rank, has_other_form: Bool = false }

pub fn pick<T: Copy>(edit rng: Rng, choices: [T]) -> T { choices[rng.below(choices.size)] }

pub fn text_scalar(text: Str) -> Scalar {
  number = awkward_texts.find_where(known => known == text) else panic("it's in the list")
  Scalar { kind: :text, rank: :finite(number) }
}

// Small numbers are common, so that two draws are often equal or next to one another.
pub fn random_scalar(edit rng: Rng, kind: Kind) -> Scalar {
  is_fraction = kind is :float4 | :float8 | :numeric
  has_infinities = is_fraction or kind is :date | :timestamp | :timestamptz
  rank: Rank = match rng.below(8) {
    _ if not kind.is_ordered => :finite(rng.between(kind.low, kind.high))
    0 if has_infinities => pick(edit rng, [Rank.minus_infinity, :infinity])
    1 if is_fraction => :not_a_number
    2 => :finite(pick(edit rng, [kind.low, kind.high]))
    3 => :finite(rng.between(kind.low + 1, -1))
    4 => :finite(rng.below(kind.high) >> rng.below(32))
    else => :finite(rng.between(-3, 3))
  }

  Scalar { kind, rank, has_other_form: (is_fraction or kind is :char) and rng.chance(0.5) }
}

// A key that puts scalars of an ordered kind in the database's order.
pub fn Scalar.position(self) -> (Int, Int) {
  match @rank {
    :minus_infinity => (0, 0)
    :finite(number) => (1, number)
    :infinity => (2, 0)
    :not_a_number => (3, 0)
  }
}

pub fn Scalar.value(self) -> Value {
  match @kind {
    :text => :text(copy awkward_texts[@number()].bytes)
    :char => :text(char_text(@number(), @has_other_form).into_bytes())
    :bytea => :bytea(awkward_bytes[@number()])
    :bool => :boolean(@number() == 1)
    :uuid => :uuid(uuid_bytes(@number()))
    :int2 | :int4 | :int8 => :integer(@number())
    :float4 => :float4(F32(@float()))
    :float8 => :float8(@float())
    :numeric => :numeric(@numeric())
    :date => :date(@time())
    :timestamp => :timestamp(@time())
    :timestamptz => :timestamptz(@time())
  }
}

fn Scalar.number(self) -> Int {
  :finite(number) = @rank else panic("its type has only finite values")
  number
}

fn char_text(number: Int, is_padded: Bool) -> Text {
  awkward_chars[number] + " ".repeat(if is_padded { 1 + number % 3 } else { 0 })
}

fn uuid_bytes(number: Int) -> [u8; 16] {
  var bytes = [u8(0); 16]
  for at in 0..16 { bytes[at] = u8.wrap(number + at * 37) }
  bytes
}

fn Scalar.float(self) -> F64 {
  match @rank {
    :minus_infinity => -F64.infinity()
    :finite(0) if @has_other_form => -0.0
    :finite(eighths) => F64(eighths) / 8.0
    :infinity => F64.infinity()
    :not_a_number => F64.nan()
  }
}

fn Scalar.numeric(self) -> Numeric {
  match @rank {
    :minus_infinity => :minus_infinity
    :finite(hundredths) => :finite(Decimal {
      is_negative: hundredths < 0,
      digits: "{hundredths.abs()}{if @has_other_form and hundredths != 0 { "0" } else { "" }}",
      exponent: if @has_other_form { -3 } else { -2 },
    })
    :infinity => :infinity
    :not_a_number => :not_a_number
  }
}

fn Scalar.time(self) -> Time {
  match @rank {
    :minus_infinity => :minus_infinity
    :infinity => :infinity
    else => :finite(@number())
  }
}

// Returns some ways to spell a scalar, of which the first is the one that the database exports.
pub fn Scalar.spellings(self) -> List<Text> {
  is_time = @kind is :date | :timestamp | :timestamptz
  match @rank {
    :minus_infinity => if is_time { ["-infinity", " -Infinity "] } else { ["-Infinity", " -inf "] }
    :finite(number) => finite_spellings(@kind, number, @has_other_form)
    :infinity => if is_time { ["infinity", "+INFINITY"] } else { ["Infinity", "+INF"] }
    :not_a_number => ["NaN", " nan "]
  }
}

fn finite_spellings(kind: Kind, number: Int, has_other_form: Bool) -> List<Text> {
  match kind {
    :text => [awkward_texts[number]]
    :char => [char_text(number, has_other_form)]
    :bytea => bytea_spellings(awkward_bytes[number])
    :bool if number == 1 => ["t", "tr", "Tru", " TRUE ", "y", "ye", "yes", "on", "1"]
    :bool => ["f", "fa", "fal", "Fals", " FALSE ", "n", "no", "of", "off", "0"]
    :uuid => uuid_spellings(hex(uuid_bytes(number), ""))
    :int2 | :int4 | :int8 => [
      "{number}",
      " {if number < 0 { "-" } else { "+" }}00{"{number}".trim_prefix("-")}\n",
    ]
    :float4 | :float8 => {
      sign = if number < 0 or (number == 0 and has_other_form) { "-" } else { "" }
      others = decimal_spellings(sign, number.abs() / 8, (number.abs() % 8 * 125).zero_pad(3))
      [Text(others[0].trim_end_chars("0").trim_suffix("."))] + others
    }
    :numeric => {
      fraction = (number.abs() % 100).zero_pad(2) + if has_other_form { "0" } else { "" }
      decimal_spellings(if number < 0 { "-" } else { "" }, number.abs() / 100, fraction)
    }
    :date => [day_text(number, ""), " {day_text(number, "").lower_ascii()}\t"]
    :timestamp => [time_text(number, " ", ""), time_text(number, "T", " ")]
    :timestamptz => [
      time_text(number, " ", "+00"),
      time_text(number, "T", "Z"),
      time_text(number + 3600 * 1_000_000, " ", "+01"),
      time_text(number - 19_800 * 1_000_000, " ", " -0530"),
      time_text(number + 57_599 * 1_000_000, " ", "+15:59:59"),
    ]
  }
}

fn hex(bytes: [u8], separator: Str) -> Text { bytes.map(byte => Int(byte).hex(2)).join(separator) }

fn bytea_spellings(bytes: [u8]) -> List<Text> {
  escaped = bytes.map(byte => match byte {
    '\\' => Text(`\\`)
    ' '..='~' => "{Char(byte)}"
    else => "\\{Int(byte).to_radix(8, 3)}"
  })

  ["\\x{hex(bytes, "")}", "\\x {hex(bytes, " ").upper_ascii()}", escaped.join("")]
}

fn uuid_spellings(digits: Str) -> List<Text> {
  [
    "{digits[..8]}-{digits[8..12]}-{digits[12..16]}-{digits[16..20]}-{digits[20..]}",
    "\{{digits.upper_ascii()}}",
    List.filled_by(8, group => digits[group * 4..group * 4 + 4]).join("-"),
  ]
}

fn decimal_spellings(sign: Str, whole: Int, fraction: Str) -> List<Text> {
  [
    "{sign}{whole}.{fraction}",
    " {if sign.is_empty() { "+" } else { sign }}00{whole}.{fraction} ",
    "{sign}{whole}{fraction}e-{fraction.size}",
    "{sign}.{whole}{fraction}E+{"{whole}".size}",
  ]
}

fn time_text(micros: Int, separator: Str, zone: Str) -> Text {
  seconds = micros.floor_mod(micros_per_day) / 1_000_000
  clock = [seconds / 3600, seconds / 60 % 60, seconds % 60].map(part => part.zero_pad(2)).join(":")
  fraction = ".{micros.floor_mod(1_000_000).zero_pad(6)}"
  rest = "{separator}{clock}{fraction.trim_end_chars("0").trim_suffix(".")}{zone}"
  day_text(micros.floor_div(micros_per_day), rest)
}

// Counts off years and months from 2000-01-01, or from a multiple of 400 years away from it.
fn day_text(days: Int, clock: Str) -> Text {
  var year = 2000 + days.floor_div(146_097) * 400, month = 1, left = days.floor_mod(146_097)
  while left >= 337 + days_in(year, 2) {
    left -= 337 + days_in(year, 2)
    year += 1
  }

  while left >= days_in(year, month) {
    left -= days_in(year, month)
    month += 1
  }

  (number, era) = if year > 0 { (year, "") } else { (1 - year, " BC") }
  "{number.zero_pad(4)}-{month.zero_pad(2)}-{(left + 1).zero_pad(2)}{clock}{era}"
}

fn days_in(year: Int, month: Int) -> Int {
  match month {
    2 => if year % 4 == 0 and (year % 100 != 0 or year % 400 == 0) { 29 } else { 28 }
    4 | 6 | 9 | 11 => 30
    else => 31
  }
}
