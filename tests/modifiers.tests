// Tries `encode` under the modifiers of numerics and timestamps.

import ../rowlit { Schema }
import ../src/encoder { EncodeError }
import ../src/fault { Problem }

// Encodes a row's values. If they're written, it has to be just as `row` has them.
fn refusal(declaration: Str, row: Str) -> (Problem, Text)? {
  schema = Schema.parse(declaration)
  fields = schema.decode(row)
  written = schema.encode(fields) catch EncodeError(error) { return (error.problem, error.path) }
  expect written == "{row}\n".bytes
  none
}

const kits = "kits (doses numeric(5,2)[], checked timestamp(0))[]"

test refusal {
  "dose numeric(5,2)", "1.230"                  => none
  "dose numeric(5,2)", "1.5"                    => none
  "dose numeric(5,2)", "-999.990"               => none
  "dose numeric(5,2)", "NaN"                    => none
  "dose numeric(5,2)", "1.234"                  => some((:would_change, "dose"))
  "dose numeric(5,2)", "1000.001"               => some((:would_change, "dose"))
  "dose numeric(5,2)", "1000"                   => some((:out_of_range, "dose"))
  "dose numeric(5,2)", "Infinity"               => some((:out_of_range, "dose"))
  "a numeric(2,-2)", "1200"                     => none
  "a numeric(2,-2)", "0"                        => none
  "a numeric(2,-2)", "1250"                     => some((:would_change, "a"))
  "a numeric(2,-2)", "10000"                    => some((:out_of_range, "a"))
  "a numeric(2,4)", "0.0099"                    => none
  "a numeric(2,4)", "0"                         => none
  "a numeric(2,4)", "0.01"                      => some((:out_of_range, "a"))
  "a numeric(3)", "999.0"                       => none
  "a numeric(3)", "1.5"                         => some((:would_change, "a"))
  kits, `{"({1.5},\\"2027-01-08 09:30:00\\")"}` => none
  kits, `{"({1.5},infinity)"}`                  => none
  kits, `{"({1.5},2027-01-08 09:30:00.7)"}`     => some((:would_change, "kits[1].checked"))
  kits, `{"({1.234},2027-01-08 09:30:00.7)"}`   => some((:would_change, "kits[1].doses[1]"))
}

test "a time whose spare places are zeros is written" {
  schema = Schema.parse(kits)
  expect schema.encode(schema.decode(`{"({1.5},2027-01-08 09:30:00.000)"}`)).utf8_lossy()
    == `{"({1.5},\\"2027-01-08 09:30:00\\")"}` + "\n"
}

test "a comparison ignores modifiers" {
  expect Schema.parse("dose numeric(5,2)").compare("1.234", "1.23").map(found => found.path)
    == ["dose"]
}
