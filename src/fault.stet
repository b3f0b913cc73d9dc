// What can be wrong with a row.

pub table Problem | message: Str {
  bad_escape      | "a backslash that doesn't begin a valid escape"
  line_break      | "a line break that isn't escaped"
  zero_byte       | "a zero byte, which no value's text can hold"
}

// A problem at an offset in the text that was being read.
pub data Fault { problem: Problem, offset: Size }
