test "an integer may have a sign, zeros and spaces, and has to be in range" {
  expect read_integer(each("7", " +007 "), 0, 9) == 7
  expect read_integer("-9223372036854775808", Int.min_value(), 0) == Int.min_value()
  expect read_integer(each(" 10", " -1", " 99999999999999999999"), 0, 9) fails Fault {
    problem: :out_of_range,
    offset: 1,
  }

  expect read_integer(each("12x4", "1 2", " +-1"), 0, 99) fails Fault {
    problem: :unexpected_byte,
    offset: 2,
  }

  expect read_integer("", 0, 9) fails Fault { problem: :unexpected_end, offset: 0 }
}

fn rewritten_numeric(text: Str) -> Text { read_numeric(text).text() }

test rewritten_numeric {
  "1.50"      => "1.50"
  " +001.50 " => "1.50"
  "-.5"       => "-0.5"
  "5."        => "5"
  "1.5e3"     => "1500"
  "15E-4"     => "0.0015"
  "-0.00"     => "0.00"
  "0e999999"  => "0"
  "nan"       => "NaN"
  "-inf"      => "-Infinity"
  "+Infinity" => "Infinity"
}

test "a numeric has the database's range" {
  expect rewritten_numeric("9e131071").size == 131_072
  expect rewritten_numeric("1e-16383").size == 16_385
  expect read_numeric(each("10e131071", "1e-16384", "0e-16384")) fails Fault {
    problem: :out_of_range,
    offset: 0,
  }

  expect read_numeric(each("1.2.3", "1e+x", "infx", " -.x")) fails Fault {
    problem: :unexpected_byte,
    offset: 3,
  }
}

type Places = Int where 0 <= it <= 4

test "decimals are ordered by their value" (a: i16, a_places: Places, b: i16, b_places: Places) {
  (left, right) = (read_numeric("{a}e-{a_places}"), read_numeric("{b}.00e-{b_places}"))
  (left_units, right_units) = (Int(a) * 10.pow(4 - a_places), Int(b) * 10.pow(4 - b_places))
  expect left.is_less(right) == (left_units < right_units)
  expect right.is_less(left) == (right_units < left_units)
}

test "infinities and NaN are ordered, and no digit is lost" {
  rising = ["-inf", "-1", "0", "1", "1.000000000000000000000000000001", "inf", "NaN"]
  (i, j) = (each(0..rising.size), each(0..rising.size))
  expect read_numeric(rising[i]).is_less(read_numeric(rising[j])) == (i < j)
}

test "a float that's written reads back bit for bit" (wide: F64, narrow: F32) {
  (wide_again, narrow_again) = (read_float8(float8_text(wide)), read_float4(float4_text(narrow)))
  expect if wide.is_nan() { wide_again.is_nan() } else { wide_again.bits() == wide.bits() }
  expect if narrow.is_nan() { narrow_again.is_nan() } else { narrow_again.bits() == narrow.bits() }
}

test "special floats keep their spelling" {
  text = each("NaN", "Infinity", "-Infinity", "-0", "0", "0.1")
  expect float8_text(read_float8(text)) == text and float4_text(read_float4(text)) == text
}

test "a float that would round to zero or infinity is refused" {
  expect read_float8(each("1e309", "1e-400")) fails Fault { problem: :out_of_range, offset: 0 }
  expect read_float4(each("1e39", "1e-50")) fails Fault { problem: :out_of_range, offset: 0 }
}
