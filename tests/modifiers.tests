// Tries `encode` under the modifiers of numerics and timestamps.

import random
import ../rowlit { Schema }
import ../src/encoder { EncodeError }
import ../src/fault { Problem }
import ../src/numbers { Decimal }
import ../src/values { Value }
import ./helpers { refusal }
import ./scalars { Scalar, pick }
import ./speller {
  Node, field_list, printed, random_node, random_schema, row_of, step_name, value_of,
}

// Encodes a row's values. If they're written, it has to be just as `row` has them.
fn misfit_in(declaration: Str, row: Str) -> (Problem, Text)? {
  schema = Schema.parse(declaration)
  fields = schema.decode(row)
  found = refusal(declaration, fields, encoder.max_row_size)
  if found is none { expect schema.encode(fields) == "{row}\n".bytes }
  found
}

const kits = "kits (doses numeric(5,2)[], checked timestamp(0))[]"

test misfit_in {
  "dose numeric(5,2)", "1.230"                  => none
  "dose numeric(5,2)", "1.5"                    => none
  "dose numeric(5,2)", "-999.990"               => none
  "dose numeric(5,2)", "NaN"                    => none
  "dose numeric(5,2)", "1.234"                  => some((:would_change, "dose"))
  "dose numeric(5,2)", "1000.001"               => some((:would_change, "dose"))
  "dose numeric(5,2)", "1000"                   => some((:out_of_range, "dose"))
  "dose numeric(5,2)", "Infinity"               => some((:out_of_range, "dose"))
  "a numeric(2,-2)", "1200"                     => none
  "a numeric(2,-2)", "0"                        => none
  "a numeric(2,-2)", "1250"                     => some((:would_change, "a"))
  "a numeric(2,-2)", "10000"                    => some((:out_of_range, "a"))
  "a numeric(2,4)", "0.0099"                    => none
  "a numeric(2,4)", "0"                         => none
  "a numeric(2,4)", "0.01"                      => some((:out_of_range, "a"))
  "a numeric(3)", "999.0"                       => none
  "a numeric(3)", "1.5"                         => some((:would_change, "a"))
  kits, `{"({1.5},\\"2027-01-08 09:30:00\\")"}` => none
  kits, `{"({1.5},infinity)"}`                  => none
  kits, `{"({1.5},2027-01-08 09:30:00.7)"}`     => some((:would_change, "kits[1].checked"))
  kits, `{"({1.234},2027-01-08 09:30:00.7)"}`   => some((:would_change, "kits[1].doses[1]"))
}

test "the largest modifiers are applied to the last digit" {
  (nines, zeros) = ("9".repeat(1000), "0".repeat(1000))
  expect misfit_in("a numeric(1000,1000)", "-0.{nines}{zeros}") == none
  expect misfit_in("a numeric(1000,1000)", "0.{zeros}1") == (:would_change, "a")
  expect misfit_in("a numeric(1000,1000)", "1") == (:out_of_range, "a")
  expect misfit_in("a numeric(1000,-1000)", "{nines}{zeros}") == none
  expect misfit_in("a numeric(1000,-1000)", nines) == (:would_change, "a")
  expect misfit_in("a numeric(1000,-1000)", "1{zeros}{zeros}") == (:out_of_range, "a")
}

test "a timestamp may have as many places as its precision, before the year 2000 too" {
  (precision, places, year) = (each(0..=7), each(1..=6), each(1999, 2027))
  found = misfit_in("a timestamptz({precision})", "{year}-01-08 09:30:00.{"5".repeat(places)}+00")
  expect if places > precision { found == (:would_change, "a") } else { found is none }
}

test "a time whose spare places are zeros is written" {
  schema = Schema.parse(kits)
  expect schema.encode(schema.decode(`{"({1.5},2027-01-08 09:30:00.000)"}`)).utf8_lossy()
    == `{"({1.5},\\"2027-01-08 09:30:00\\")"}` + "\n"
}

test "a comparison ignores modifiers" {
  expect Schema.parse("dose numeric(5,2)").compare("1.234", "1.23").map(found => found.path)
    == ["dose"]
}

// What the database does to `units` times ten to the `power` in a numeric(precision,scale). It
// rounds first, and then counts digits.
fn numeric_harm(units: Int, power: Int, precision: Int, scale: Int) -> Problem? {
  exact = i128(units.abs()) * ten_to(max(power + scale, 0))
  step = ten_to(max(-power - scale, 0))
  stored = (exact + step / 2) / step
  if stored * step != exact { return :would_change }
  if stored >= ten_to(precision) { :out_of_range } else { none }
}

fn ten_to(power: Int) -> i128 {
  if power == 0 { 1 } else { 10 * ten_to(power - 1) }
}

// A row that's written has to be the one that's written without modifiers.
fn expect_outcome(schema: Schema, plain: Schema, fields: [Value], expected: EncodeError?) {
  if expected is some(error) {
    expect schema.encode(fields) fails error
  } else {
    expect schema.encode(fields) == plain.encode(fields)
  }
}

test "a numeric is written just if the database would keep it, however a caller built it" {
  plain = Schema.parse("a numeric")
  (precision, scale) = (each(1..=4), each(-3..=5))
  schema = Schema.parse("a numeric({precision},{scale})")
  for units in [0, 1, -5, 10, 99, -100, 101, 995, -9990, 9999] {
    for exponent in -7..=6 {
      number = Decimal { is_negative: units <= 0, digits: "00{units.abs()}", exponent }
      expected = numeric_harm(units, exponent, precision, scale)
        .map(problem => EncodeError { problem, path: "a" })
      expect_outcome(schema, plain, [:numeric(:finite(number))], expected)
    }
  }
}

// The modifiers that all of a table's numerics and timestamps have.
data Modifiers { precision: Int, scale: Int, time_places: Int }

fn Modifiers.added_to(self, declaration: Str) -> Text {
  declaration
    .replace("numrange", "range(numeric)")
    .replace("tsrange", "range(timestamp)")
    .replace("tstzrange", "range(timestamptz)")
    .replace("timestamptz", "timestamp with time zone")
    .replace("timestamp", "timestamp({@time_places})")
    .replace("numeric", "numeric({@precision},{@scale})")
}

fn Modifiers.harm_to(self, scalar: Scalar) -> Problem? {
  match (scalar.kind, scalar.rank) {
    (:numeric, :finite(hundredths)) => numeric_harm(hundredths, -2, @precision, @scale)
    (:numeric, :minus_infinity | :infinity) => :out_of_range
    // Every timestamp's seconds fit in 30 digits.
    (:timestamp | :timestamptz, :finite(micros)) => numeric_harm(micros, -6, 30, @time_places)
    else => none
  }
}

// Returns an error for each harmed scalar in the node at `path`, in the order of their text.
fn Modifiers.errors_in(self, node: Node, path: Str) -> List<EncodeError> {
  if node is :scalar(scalar) and @harm_to(scalar) is some(problem) {
    return [EncodeError { problem, path: path.trim_prefix(".") }]
  }

  (:array(_, parts) | :record(parts) | :range(_, parts)) = node else return []
  var errors = List<EncodeError>()
  for at, part in parts { errors += @errors_in(part, path + step_name(node, at)) }
  errors
}

test "a row is refused at the first value that a modifier would harm, at any depth" (seed: u64) {
  var rng = random.new(seed)
  for _ in 0..40 {
    (plain, shapes) = random_schema(edit rng)
    modifiers = Modifiers {
      precision: pick(edit rng, [1, 2, 15, 19, 22]),
      scale: rng.between(-1, 4),
      time_places: rng.between(0, 7),
    }

    schema = Schema.parse(modifiers.added_to(field_list(shapes)))
    columns = shapes.map(shape => random_node(edit rng, shape))
    fields = columns.map(value_of)
    expect_outcome(schema, plain, fields, modifiers.errors_in(:record(columns), "").first())
    expect printed(schema.decode(row_of(edit rng, columns))) == printed(fields)
  }
}
