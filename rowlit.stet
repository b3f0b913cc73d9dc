// Reads, compares and writes the rows of a PostgreSQL text export.

must only panic explicitly

import ./src/decoder { RowError }
import ./src/fault { Fault, Problem }
import ./src/types { Field }
import ./src/values { Value }

// A table's columns. It never changes, so several threads can use one at once.
pub type Schema { columns: List<Field> }

// Reads a declaration such as "id int8, parts (code text, shelf_life daterange)[]".
export fn Schema.parse(declaration: Str) -> Schema fails Fault {
  Schema { columns: types.parse_columns(declaration) }
}

// Returns a value for each column. `row` is one line of an export, with or without its line ending.
export fn Schema.decode(self, row: [u8]) -> List<Value> fails RowError {
  decoder.decode(@columns, row)
}

// Returns a problem in words, such as "a quote that's never closed".
export fn describe(problem: Problem) -> Str { problem.message }
