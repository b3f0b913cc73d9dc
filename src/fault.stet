// What can be wrong with a row.

pub table Problem     | message: Str {
  bad_escape          | "a backslash that doesn't begin a valid escape"
  line_break          | "a line break that isn't escaped"
  zero_byte           | "a zero byte, which no value's text can hold"
  unclosed_quote      | "a quote that's never closed"
  unexpected_byte     | "a byte that doesn't belong here"
  unexpected_end      | "a value that ends too soon"
  too_few_fields      | "too few fields"
  too_many_fields     | "too many fields"
  out_of_range        | "a number that's out of range"
  ragged_array        | "an item that's shaped unlike the first one in its array"
  wrong_dimensions    | "subscripts that don't match the array's items"
  too_many_dimensions | "an array of more than six dimensions"
  not_a_boolean       | "a boolean that's neither true nor false"
  unknown_type        | "a type that isn't known, which can be declared as text"
  duplicate_name      | "a name that's used twice"
  too_deep            | "nesting that's too deep"
  reversed_range      | "a range whose lower bound is above its upper bound"
  too_large           | "a row that's too large for the database to load"
  would_change        | "a value that would reload as a different one"
  unknown_column      | "a name that isn't one of the columns"
  null_key            | "a key column that's null"
}

// A problem at an offset in the text that was being read.
pub data Fault { problem: Problem, offset: Size }

// Returns the same fault, as it's seen in a text that has `size` more bytes in front.
pub fn Fault.after(self, size: Size) -> Fault {
  proved require size + @offset <= Size.largest()

  Fault { ..self, offset: size + @offset }
}
