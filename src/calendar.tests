test read_date {
  "2000-01-01"    => :finite(0)
  "1970-01-01"    => :finite(-10_957)
  " 2024-02-29 "  => :finite(8825)
  "0001-01-01"    => :finite(-730_119)
  "0001-12-31 BC" => :finite(-730_120)
  "4714-11-24 BC" => :finite(-2_451_545)
  "5874897-12-31" => :finite(2_145_031_948)
  "-Infinity"     => :minus_infinity
}

test "a date that doesn't exist is refused" {
  text = each(
    "2027-02-29",
    "2100-02-29",
    "0000-01-01",
    "2027-00-01",
    "4714-11-23 BC",
    "5874898-01-01",
    "99999999999999999999-01-01",
  )
  expect read_date(text) fails Fault { problem: :out_of_range, offset: 0 }
  expect read_date("2027-13-01") fails Fault { problem: :out_of_range, offset: 5 }
  expect read_date("01-02-03") fails Fault { problem: :unexpected_byte, offset: 2 }
}

fn in_utc(text: Str) -> Text { timestamp_text(read_timestamp(text, :with_zone), :with_zone) }

test in_utc {
  "2027-01-08 09:30:00+01"              => "2027-01-08 08:30:00+00"
  "2027-01-08T09:30Z"                   => "2027-01-08 09:30:00+00"
  "2027-01-08 09:30+0530"               => "2027-01-08 04:00:00+00"
  "2027-01-08 09:30+05:30"              => "2027-01-08 04:00:00+00"
  "2027-01-08 09:30+05:30:15"           => "2027-01-08 03:59:45+00"
  "2026-12-31 23:00:00.2500000 -0530"   => "2027-01-01 04:30:00.25+00"
  "1880-01-01 00:00:00.000001+00:53:28" => "1879-12-31 23:06:32.000001+00"
  "0001-01-01 00:00:00+01"              => "0001-12-31 23:00:00+00 BC"
  "4714-11-23 19:00:00-05 BC"           => "4714-11-24 00:00:00+00 BC"
  "294277-01-01 00:59:59.999999+01"     => "294276-12-31 23:59:59.999999+00"
  "infinity"                            => "infinity"
}

test "a timestamp is never guessed at or rounded" {
  expect read_timestamp("2027-01-08 09:30:00", :with_zone) fails Fault {
    problem: :unexpected_end,
    offset: 19,
  }

  expect read_timestamp("2027-01-08 09:30:00+01", :without_zone) fails Fault {
    problem: :unexpected_byte,
    offset: 19,
  }

  expect read_timestamp("2027-01-08 09:30:00.0000001", :without_zone) fails Fault {
    problem: :out_of_range,
    offset: 20,
  }

  expect read_timestamp(
    each("294277-01-01 00:00", "4714-11-23 23:59 BC"),
    :without_zone,
  ) fails Fault { problem: :out_of_range, offset: 0 }
}

// The microseconds since midnight that the database takes a clock's numbers for. Two of them are
// hours and minutes, unless a dot follows, which makes them minutes and seconds.
fn database_clock(numbers: [Int], fraction: Str) -> Int {
  units: List<Int> = if numbers.size == 2 and not fraction.is_empty() {
    [60, 1]
  } else {
    [3600, 60, 1]
  }

  var micros = fraction.trim_prefix(".").pad_end(6, '0').to_int() else panic("it has only digits")
  for at, number in numbers { micros += number * units[at] * 1_000_000 }
  micros
}

test "a clock of any form is read as the database reads it, or else refused at its dot" {
  numbers = each([0, 0, 0], [9, 30, 0], [23, 59, 59]).first_items(each(2, 3))
  fraction = each("", ".", ".0", ".5", ".000001")
  (date, era) = each(("2027-01-08", ""), ("0001-02-29", " BC"))
  (suffix, zone) = each(("", Zone.without_zone), ("Z", :with_zone), (" +00", :with_zone))
  start = date + each(" ", "T") + numbers.map(number => number.zero_pad(2)).join(":")
  found = read_timestamp("{start}{fraction}{suffix}{era}", zone) catch refusal {
    expect numbers.size == 2 and not fraction.is_empty()
    expect refusal == Fault { problem: :unexpected_byte, offset: start.size }
    return
  }

  expect read_date(date + era) is :finite(days)
    and found == :finite(days * 86_400_000_000 + database_clock(numbers, fraction))
}

test "a date that's written reads back, if the database could hold it" (days: Int) {
  text = date_text(:finite(days))
  if first_day <= days <= last_day {
    expect read_date(text) == :finite(days)
  } else {
    expect read_date(text) fails Fault { problem: :out_of_range, .. }
  }
}

type Micros = Int where -211_813_488_000_000_000 <= it < 9_223_371_331_200_000_000

test "a timestamp that's written reads back" (micros: Micros, zone: Zone) {
  expect read_timestamp(timestamp_text(:finite(micros), zone), zone) == :finite(micros)
}

test "the infinities come before and after every time" {
  rising: List<Time> = [:minus_infinity, :finite(-1), :finite(0), :infinity]
  (i, j) = (each(0..4), each(0..4))
  expect rising[i].is_less(rising[j]) == (i < j)
}
