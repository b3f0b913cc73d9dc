// Declares keys, and checks which rows share one.

import random { Rng }
import ../rowlit { Key, Schema }
import ../src/decoder { RowError }
import ../src/fault { Fault, Problem }
import ./helpers { remove_mark, row_error }
import ./speller { Node, plain, printed, random_node, random_schema, row_of, value_of }

fn key_for(columns: Str, names: [u8]) -> Key { Key.parse(Schema.parse(columns), names) }

const odd_columns = `id int, site text, "a, ""b""" (c int)[], Größe numrange, "id" text`

fn names_in(declaration: Str) -> List<Text> { key_for(odd_columns, declaration).names() }

test names_in {
  "id"               => ["id"]
  "site,id"          => ["site", "id"]
  "  id  , Größe\n"  => ["id", "Größe"]
  `"a, ""b""", site` => [`"a, ""b"""`, "site"]
  `"id", id`         => [`"id"`, "id"]
}

test "a missing, unknown or repeated name is refused at the ^" {
  (marked, problem) = each(
    ("^", Problem.unexpected_end),
    ("  ^", :unexpected_end),
    ("id,^", :unexpected_end),
    ("^,id", :unexpected_byte),
    ("id, ^,site", :unexpected_byte),
    ("id ^site", :unexpected_byte),
    ("id^.c", :unexpected_byte),
    (`id, ^"site`, :unclosed_quote),
    ("id, ^nope", :unknown_column),
    ("^ID", :unknown_column),
    (`^"site"`, :unknown_column),
    ("^c", :unknown_column),
    ("id, ^id", :duplicate_name),
    ("id,site,^id,nope", :duplicate_name),
  )

  (names, offset) = remove_mark(marked)
  expect key_for(odd_columns, names) fails Fault { problem, offset }
}

test "a name that isn't UTF-8 is never taken for one that is" {
  expect key_for("a\u{fffd} int", ['a', 0xf6]) fails Fault { problem: :unexpected_byte, offset: 1 }
}

test "equal values have the same key, however they're spelled" {
  (declared, left, right) = each(
    ("numeric", "1.50", "15e-1"),
    ("numeric", "100", "1e2"),
    ("numeric", "0", "-0.00"),
    ("float8", "0", "-0"),
    ("float8", "NaN", "nan"),
    ("float4[]", `{0,NaN}`, `{-0,-nan}`),
    ("timestamptz", "2027-01-08 10:30+01", "2027-01-08 09:30:00Z"),
    ("int4range", "[1,3]", "[1,4)"),
    ("(dose numeric)[]", `{(1.50)}`, `{"(1.5)"}`),
    ("numeric(5,2)", "1.234\n", "1.2340\r\n"),
    ("char(6)", "E1    ", `E1\040`),
    ("bpchar", "  ", ""),
    ("(n int, code char(3))[]", `{{"(1,A  )"}}`, `{{"(1,A)"}}`),
    ("range(char(3))", `["A  ","M  "]`, "[A,M]"),
  )

  key = key_for("a {declared}", "a")
  expect key.bytes(left) == key.bytes(right)
}

fn have_different_keys(key: Key, rows: [Str]) -> Bool {
  Set.of(rows.map(row => key.bytes(row))).size == rows.size
}

test "values that only look alike have different keys" {
  (declared, rows) = each(
    ("text[]", `{} {NULL} {""} {"NULL"} {a} [0:0]={a} {{a}} {a,b} {"a,b"} {{a,b}} {{a},{b}}`),
    ("numeric", "0 1 -1 10 0.1 11 101 1.1 1e131071 1e-16383 NaN inf -inf"),
    ("float8", "0 5e-324 -5e-324 1 1.0000000000000002 NaN inf -inf"),
    ("int8", "0 1 -1 127 128 129 16384 4294967296 9223372036854775807 -9223372036854775808"),
    ("date", "2000-01-01 1999-12-31 infinity -infinity"),
    ("numrange", "empty (,) [1,) (1,) (,1) (,1] [1,1] [1,2) [1,2] (1,2) (1,2] (,inf) (-inf,)"),
    ("(a int[], b int[])", `(,) ({},) (,{}) ({},{}) ({1},{}) ({},{1}) ({NULL},)`),
  )

  expect have_different_keys(key_for("a {declared}", "a"), rows.words().list())
}

test "any space but a char's padding makes another key" {
  expect have_different_keys(key_for("a char(3)", "a"), ["AB", " AB", "A B", `AB\t`, `AB \t`, ""])
  expect have_different_keys(key_for("a char[]", "a"), [`{" "}`, `{NULL}`, `{"NULL "}`])

  key = key_for("n int, code char(3), note text", "note, code")
  expect key.bytes("1\tA \tx") == key.bytes("2\tA\tx")
  expect key.bytes("1\tA\tx ") != key.bytes("1\tA\tx")
}

test "a key keeps its columns apart" {
  expect have_different_keys(key_for("a text, b text", "a, b"), ["ab\tc", "a\tbc", "c\tab"])
}

test "a key has a numeric's exponent, and not the zeros that it stands for" {
  key = key_for("a numeric", "a")
  expect key.bytes("1e131071").size == key.bytes("1").size + 2
}

fn why_no_key(row: Str) -> (Problem, Int, Text)? {
  key = key_for("id int, site text, n int", "site, id")
  row_error(() => key.bytes(row))
}

test why_no_key {
  "7\tNULL\t\\N"    => none
  "7\t\t1"          => none
  "7\t\\N\t1"       => some((:null_key, 2, "site"))
  "\\067\t\\N\t1\n" => some((:null_key, 5, "site"))
  "\\N\t\\N\t1"     => some((:null_key, 0, "id"))
  "\\N\tNorth\tx"   => some((:unexpected_byte, 9, "n"))
  "\\N\tNorth"      => some((:too_few_fields, 8, ""))
}

// Returns some of a table's columns, in any order.
fn random_key(edit rng: Rng, schema: Schema, column_count: Size) -> (Key, List<Int>) {
  var indexes = List.filled_by(column_count, index => index)
  rng.shuffle(edit indexes)
  indexes.truncate(rng.between(1, column_count))
  (Key.parse(schema, indexes.map(index => "f{index}").join(", ")), indexes)
}

test "rows have the same key just when their key columns hold equal values" (seed: u64) {
  var rng = random.new(seed)
  (schema, shapes) = random_schema(edit rng)
  (key, indexes) = random_key(edit rng, schema, shapes.size)
  var columns = shapes.map(shape => random_node(edit rng, shape))
  var seen = List<(List<Node>, List<u8>)>()
  for _ in 0..12 {
    changed = rng.below(shapes.size)
    columns[changed] = random_node(edit rng, shapes[changed])
    fields = columns.map(column => row_of(edit rng, [column]))
    row = fields.join(['\t'])
    if indexes.filter(index => columns[index] is :null).min() is some(first) {
      offset = fields[..first].sum(field => field.size + 1)
      expect key.bytes(row) fails RowError { problem: :null_key, offset, path: "f{first}" }
      continue
    }

    expect printed(key.decode(row)) == printed(indexes.map(index => value_of(columns[index])))
    reloaded = key.schema().decode(key.schema().encode(key.decode(row)))
    expect printed(reloaded) == printed(key.decode(row))

    (nodes, bytes) = (indexes.map(index => plain(columns[index])), key.bytes(row))
    expect key.bytes(row_of(edit rng, columns.map(plain))) == bytes
    for earlier in seen { expect (earlier.0 == nodes) == (earlier.1 == bytes) }
    seen.push((nodes, bytes))
  }
}
