// Helpers that several files of tests share.

import ../rowlit { Schema }
import ../src/declarations
import ../src/decoder { RowError }
import ../src/encoder
import ../src/fault { Problem }
import ../src/values { Array, Value }

pub fn array(take items: List<Value>) -> Value { :array(Array { first_index: 1, items }) }

pub fn differing_paths(declaration: Str, left: Str, right: Str) -> List<Text> {
  Schema.parse(declaration).compare(left, right).map(difference => difference.path)
}

// A test writes a ^ just before the byte at which it expects an error. This returns the text
// without it, and that byte's offset.
pub fn remove_mark(marked: Str) -> (Text, Size) {
  offset = marked.find('^') else panic("it has a mark")
  (marked.replace("^", ""), offset)
}

// Returns the problem, offset and path of a call that reads a row, or none if it succeeds.
pub fn row_error<T>(call: fn() -> T fails RowError) -> (Problem, Int, Text)? {
  _ = call() catch error { return (error.problem, error.offset, error.path) }
  none
}

pub fn error_in(declaration: Str, row: Str) -> (Problem, Int, Text)? {
  schema = Schema.parse(declaration)
  row_error(() => schema.decode(row))
}

// Returns a row's problem and path, and expects its offset to be at the ^.
pub fn error_at_mark(declaration: Str, marked_row: Str) -> (Problem, Text)? {
  (row, mark) = remove_mark(marked_row)
  (problem, offset, path) = try error_in(declaration, row)
  expect offset == mark
  (problem, path)
}

// Returns the problem and path that `encode` refuses some values with, or none if it writes them.
// The usual limit on the row's size is small, so that a test can reach it quickly.
pub fn refusal(declaration: Str, fields: [Value], limit: u32 = 1000) -> (Problem, Text)? {
  columns = declarations.parse_columns(declaration)
  _ = encoder.encode(columns, fields, limit) catch error { return (error.problem, error.path) }
  none
}
