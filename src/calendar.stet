// Reads and writes dates and timestamps in the ISO style, such as 2027-01-08 09:30:00.25+01.

import time
import ./cursor { Cursor }
import ./fault { Fault, Problem }

// A date counts days and a timestamp counts microseconds, both from the start of the year 2000 as
// the database does. Its last timestamps wouldn't fit in 64 bits if they were counted from 1970.
pub type Time = minus_infinity | finite(Int) | infinity

// Whether a timestamp's text says how far it is from UTC.
pub type Zone = without_zone | with_zone

// The p of timestamp(p), which is how many places of a second its column keeps.
pub type Precision = Int where 0 <= it <= max_precision

pub const max_precision = 6

// The database's dates run from 4714-11-24 BC to 5874897-12-31, and its timestamps from the same
// day to 294276-12-31.
const first_day = -2_451_545
pub const last_day = 2_145_031_948
const last_timestamp_day = 106_751_982

const seconds_per_day = 86_400
const micros_per_second = 1_000_000

// The calendar repeats every 400 years, so each date has a twin in the years that `time` covers.
const years_per_cycle = 400
const days_per_cycle = 146_097
const epoch_year = 2000
const days_from_1970_to_epoch = 10_957

// A date as it's written, before a BC that may follow it is known.
data WrittenDate { start: Size, year: u32, month: Int, day: Int }

pub fn read_date(text: [u8]) -> Time fails Fault {
  read_time(text, (edit input) => {
    date = eat_date(edit input)
    days = date.day_number(eat_bc(edit input))
    if not first_day <= days <= last_day { fail date.out_of_range() }
    days
  })
}

// A timestamp with a zone is returned in UTC. The zone has to be there exactly when the type has
// one, since the database would otherwise guess it or drop it.
pub fn read_timestamp(text: [u8], zone: Zone) -> Time fails Fault {
  read_time(text, (edit input) => {
    date = eat_date(edit input)
    if not input.eat_word("T") { input.expect_byte(' ') }
    clock = eat_clock(edit input)
    micros = eat_fraction(edit input)
    offset = if zone is :with_zone { eat_zone(edit input) } else { 0 }
    seconds = date.day_number(eat_bc(edit input)) * seconds_per_day + clock - offset
    if not first_day * seconds_per_day <= seconds < (last_timestamp_day + 1) * seconds_per_day {
      fail date.out_of_range()
    }

    seconds * micros_per_second + micros
  })
}

fn read_time(text: [u8], eat_finite: fn(edit Cursor) -> Int fails Fault) -> Time fails Fault {
  var input = Cursor(text)
  input.skip_spaces()
  found: Time = if input.eat_word("-infinity") {
    :minus_infinity
  } else if input.eat_word("infinity") or input.eat_word("+infinity") {
    :infinity
  } else {
    :finite(eat_finite(edit input))
  }

  input.expect_end()
  found
}

fn eat_date(edit input: Cursor) -> WrittenDate fails Fault {
  start = input.at
  digits = input.eat_digits()
  if digits.size < 4 { fail input.unexpected() }  // Which part of 01-02-03 is the year?
  number = digits.to_int() else fail Fault { problem: :out_of_range, offset: start }
  year = u32.of(number) else fail Fault { problem: :out_of_range, offset: start }
  input.expect_byte('-')
  month = eat_two_digits(edit input, 12)
  input.expect_byte('-')
  WrittenDate { start, year, month, day: eat_two_digits(edit input, 31) }
}

fn eat_bc(edit input: Cursor) -> Bool {
  input.skip_spaces()
  input.eat_word("BC")
}

fn WrittenDate.day_number(self, is_bc: Bool) -> Int fails Fault {
  if @year == 0 { fail @out_of_range() }  // The year before 1 is 1 BC.

  years = (if is_bc { 1 - Int(@year) } else { Int(@year) }) - epoch_year
  twin = time.Date.of(epoch_year + years.floor_mod(years_per_cycle), @month, @day)
    else fail @out_of_range()
  twin.day_number() - days_from_1970_to_epoch + years.floor_div(years_per_cycle) * days_per_cycle
}

fn WrittenDate.out_of_range(self) -> Fault { Fault { problem: :out_of_range, offset: @start } }

// Returns the seconds since midnight.
fn eat_clock(edit input: Cursor) -> Int fails Fault {
  hour = eat_two_digits(edit input, 23)
  input.expect_byte(':')
  minute = eat_two_digits(edit input, 59)

  // The database would take 09:30.5 for minutes and seconds.
  if input.peek() == '.' { fail input.unexpected() }
  second = if input.eat(':') { eat_two_digits(edit input, 59) } else { 0 }
  hour * 3600 + minute * 60 + second
}

// Returns microseconds. Finer digits have to be zeros, since rounding could hide a difference.
fn eat_fraction(edit input: Cursor) -> Int fails Fault {
  claim if succeeds { 0 <= result < micros_per_second }

  if not input.eat('.') { return 0 }
  start = input.at
  digits = input.eat_digits().trim_end_chars("0")
  if digits.size > 6 { fail Fault { problem: :out_of_range, offset: start } }

  var micros = 0
  for place in 0..6 {
    micros = micros * 10 + Int((digits.get(place) else '0') - '0')
  }

  micros
}

// Returns the seconds east of UTC.
fn eat_zone(edit input: Cursor) -> Int fails Fault {
  input.skip_spaces()
  if input.eat_word("Z") { return 0 }
  is_west = input.eat('-')
  if not is_west { input.expect_byte('+') }

  var seconds: Int = eat_two_digits(edit input, 15) * 3600
  if input.eat(':') {
    seconds += eat_two_digits(edit input, 59) * 60
    if input.eat(':') { seconds += eat_two_digits(edit input, 59) }
  } else if input.peek() is some('0'..='9') {
    seconds += eat_two_digits(edit input, 59) * 60

    // The database would take +0005:30 for five and a half hours.
    if input.peek() == ':' { fail input.unexpected() }
  }

  if is_west { -seconds } else { seconds }
}

fn eat_two_digits(edit input: Cursor, highest: u8) -> Int fails Fault {
  claim if succeeds { 0 <= result <= highest }

  start = input.at
  tens = input.expect_digit(10)
  number = tens * 10 + input.expect_digit(10)
  if number > highest { fail Fault { problem: :out_of_range, offset: start } }
  number
}

pub fn date_text(date: Time) -> Text { date.text_with(days => day_text(days, "")) }

pub fn timestamp_text(timestamp: Time, zone: Zone) -> Text {
  timestamp.text_with(micros => {
    seconds = micros.floor_div(micros_per_second)
    clock = seconds.floor_mod(seconds_per_day)
    var text =
      " {(clock / 3600).zero_pad(2)}:{(clock / 60 % 60).zero_pad(2)}:{(clock % 60).zero_pad(2)}"
    fraction = micros.floor_mod(micros_per_second)
    if fraction != 0 { text.add(".{fraction.zero_pad(6).trim_end_chars("0")}") }
    if zone is :with_zone { text.add("+00") }
    day_text(seconds.floor_div(seconds_per_day), text)
  })
}

fn Time.text_with(self, finite_text: fn(Int) -> Text) -> Text {
  match self {
    :minus_infinity => "-infinity"
    :finite(count) => finite_text(count)
    :infinity => "infinity"
  }
}

// `clock` goes between the date and any BC.
fn day_text(days: Int, clock: Str) -> Text {
  twin = time.Date.from_day_number(days_from_1970_to_epoch + days.floor_mod(days_per_cycle))
  year = twin.year + days.floor_div(days_per_cycle) * years_per_cycle
  rest = "-{twin.month.zero_pad(2)}-{twin.day.zero_pad(2)}{clock}"
  if year >= 1 { "{year.zero_pad(4)}{rest}" } else { "{(1 - year).zero_pad(4)}{rest} BC" }
}

pub fn Time.is_less(self, other: Time) -> Bool {
  match (self, other) {
    (:finite(mine), :finite(theirs)) => mine < theirs
    (:infinity, _) | (_, :minus_infinity) => false
    else => true
  }
}

// Fails unless a column of this precision would hold just this timestamp.
pub fn Time.check_precision(self, precision: Precision) fails Problem {
  claim if survives_rounding(self, precision) { succeeds } else { fails Problem.would_change }

  if self is :finite(micros) and micros % 10.pow(max_precision - precision) != 0 {
    fail :would_change
  }
}

// Whether rounding to this many places of a second leaves a timestamp as it is.
pub spec fn survives_rounding(timestamp: Time, places: Precision) -> Bool {
  :finite(micros) = timestamp else return true
  micros % [1_000_000, 100_000, 10_000, 1000, 100, 10, 1][places] == 0
}
