// Tries each scalar just inside and just outside what its type accepts.

import ../rowlit { Schema, literal }
import ./helpers { error_at_mark, error_in }

fn rewritten(declared: Str, row: Str) -> Text? {
  literal(Schema.parse("a {declared}").decode(row)[0]).map(text => text.utf8_lossy())
}

test "an odd spelling gives the same value as the usual one" {
  (declared, row, usual) = each(
    ("int4", "-0", "0"),
    ("float8", "-nan", "NaN"),
    ("float8", "5.e0", "5"),
    ("numeric", "+nan", "NaN"),
    ("numeric", "0e2147483647", "0"),
    ("date", "0001-01-01", "0001-01-01"),
    ("date", "000002027-01-08", "2027-01-08"),
    ("date", "0001-02-29bc", "0001-02-29 BC"),
    ("timestamp", "2027-01-08t23:59:59.", "2027-01-08 23:59:59"),
    ("timestamp", "2027-01-08 09:30:00.0000010000", "2027-01-08 09:30:00.000001"),
    ("timestamptz", "2027-01-08 09:30 z", "2027-01-08 09:30:00+00"),
    ("timestamptz", "2027-01-08 00:00-15:59:59", "2027-01-08 15:59:59+00"),
    ("int4range", "[,]", "(,)"),
    ("int4range", "[2147483647,2147483647)", "empty"),
    ("daterange", "[infinity,infinity]", "[infinity,infinity]"),
  )

  expect rewritten(declared, row) == usual
}

test "a value that's one step beyond its type is refused" {
  (declared, row) = each(
    ("int2", " ^-32769"),
    ("int2", " ^32768"),
    ("int4", " ^-2147483649"),
    ("int4", " ^2147483648"),
    ("int8", " ^-9223372036854775809"),
    ("int8", " ^9223372036854775808"),
    ("numeric", "0e^2147483648"),
    ("numeric", "0e^-2147483649"),
    ("date", " ^4294967296-01-01"),
    ("date", "2027-01-^32"),
    ("timestamp", "2027-01-08 ^24:00:00"),
    ("timestamp", "2027-01-08 23:59:^60"),
    ("timestamptz", "2027-01-08 09:30+^16"),
    ("timestamptz", "2027-01-08 09:30+01:^60"),
    ("timestamptz", "2027-01-08 09:30+01:00:^60"),
    ("int4range", " ^(2147483647,)"),
    ("int8range", " ^(,9223372036854775807]"),
    ("daterange", " ^(,5874897-12-31]"),
  )

  expect error_at_mark("a {declared}", row) == (:out_of_range, "a")
}

test "a scalar with a byte missing, wrong or left over is refused" {
  (declared, row) = each(
    ("date", "202701-01^ "),
    ("date", "2027^/01/08"),
    ("date", "2027-01^08"),
    ("date", "2027-^a1-08"),
    ("date", "2027-0^a-08"),
    ("timestamp", "2027-01-08^09:30"),
    ("timestamp", "2027-01-08 09^30"),
    ("timestamp", "2027-01-08 09:30^.5"),
    ("timestamptz", "2027-01-08 09:30 ^01"),
    ("timestamptz", "2027-01-08 00:00-1559^:59"),
    ("uuid", "^-a0eebc999c0b4ef8bb6d6bb9bd380a11"),
    ("uuid", "a0eebc999c0b4ef8bb6d6bb9bd380a11^1"),
    ("uuid", `{a0eebc999c0b4ef8bb6d6bb9bd380a11^ `),
    ("bytea", `\\00^8`),
  )

  expect error_at_mark("a {declared}", row) == (:unexpected_byte, "a")
}

test "a dot straight after a time's minutes doesn't belong" {
  expect error_in("id int, at timestamp", "7\t2027-01-08 09:30.5") == (:unexpected_byte, 18, "at")
  expect error_in("id int, at timestamp", "7\t2027-01-08 " + each("09:30", "09:30:00.5")) == none
  expect error_in("id int, at timestamptz[]", "7\t" + `{"2027-01-08 09:30.+00"}`)
    == (:unexpected_byte, 20, "at[1]")
}

test "a colon after a zone's four digits doesn't belong" {
  zone = each("+0005:30", "+0530:15", "-1559:59", "+0000:00", "+0530:99", "+0530:")

  // The second day only exists in its era, which comes after the colon.
  row = each("2027-01-08 09:30{zone}", "0001-02-29 09:30{zone} BC")
  expect error_in("at timestamptz", row) == (:unexpected_byte, 21, "at")
}

test "each ordered type refuses a reversed range" {
  (declared, row) = each(
    ("range(int2)", "^[0,-1]"),
    ("range(float4)", "^[NaN,inf]"),
    ("range(float8)", "^[0,-1e-300]"),
    ("numrange", "^[1.01,1.001]"),
    ("daterange", "^[infinity,2027-01-08]"),
    ("tsrange", "^[2027-01-08 09:30,-infinity]"),
    ("tstzrange", "^[2027-01-08 09:30Z,2027-01-08 10:00+01]"),
  )

  expect error_at_mark("a {declared}", row) == (:reversed_range, "a")
}
