import ../rowlit { CompareError, Schema }
import ../tests/helpers { array, error_at_mark, error_in }
import ./declarations

fn decoded(declaration: Str, row: Str) -> List<Value> {
  decode(declarations.parse_columns(declaration), row)
}

fn text(content: Str) -> Value { :text(copy content.bytes) }

test "a row may have any line ending" {
  expect decoded("a int, b text", "1\tx" + each("", "\n", "\r\n", "\r")) == [:integer(1), text("x")]
}

test "a null, an empty string and the word NULL are distinct in each layer" {
  three: List<Value> = [:null, text(""), text("NULL")]
  expect decoded("a text, b text, c text", "\\N\t\tNULL") == three
  expect decoded("a text[]", `{NULL,"","NULL"}`) == [array(three)]
  expect decoded("a (x text, y text, z text)", `(,"",NULL)`) == [:record(three)]
  expect decoded("a (x text[])[]", `{"(\\"{NULL,\\"\\"\\"\\",\\"\\"NULL\\"\\"}\\")","()",NULL}`)
    == [array([:record([array(three)]), :record([:null]), :null])]
  expect decoded("a range(text), b range(text)", "[,\"\"]\t[NULL,]") == [
    :range(Range { lower: :unbounded, upper: :inclusive(text("")) }),
    :range(Range { lower: :inclusive(text("NULL")), upper: :unbounded }),
  ]
}

test "an array keeps its dimensions and subscripts" {
  rows: List<Value> = [array([:integer(1), :null]), array([:integer(3), :integer(4)])]
  expect decoded("a int[]", `[0:1][1:2]={{1,NULL},{3,4}}`)
    == [:array(Array { first_index: 0, items: rows })]
  expect decoded("a int[]", `{}`) == [array([])]
}

test "every type can be spelled in more than one way" {
  (name, usual, other) = each(
    ("bool", "t", "yes"),
    ("int2", "-32768", "-032768"),
    ("float4", "0.1", "0.100000001"),
    ("float8", "0.1", "1e-1"),
    ("numeric", "0.10", "10e-2"),
    ("bytea", `\\x4100`, `A\\000`),
    ("uuid", "a0eebc99-9c0b-4ef8-bb6d-6bb9bd380a11", "A0EEBC999C0B4EF8BB6D6BB9BD380A11"),
    ("timestamp", "2027-01-08 09:30:00", "2027-01-08T09:30"),
    ("int8range", "[1,4)", `("0",3]`),
    ("numrange", "empty", "[1.5,1.50)"),
    ("daterange", "[2027-02-01,2027-03-01)", "(2027-01-31,2027-02-28]"),
    ("tstzrange", `["2027-01-08 08:30:00+00",)`, "[2027-01-08 09:30+01,]"),
  )

  expect decoded("a {name}", usual) == decoded("a {name}", other)
}

test error_at_mark {
  "a int, b int", "1^\n"                        => some((:too_few_fields, ""))
  "a int, b int", "1\t2^\t3"                    => some((:too_many_fields, ""))
  "a int, b int", "1\t^"                        => some((:unexpected_end, "b"))
  "a int, b text", "1\tx^\\\n"                  => some((:bad_escape, "b"))
  "a text", "x^\ny\n"                           => some((:line_break, "a"))
  "a text, b int", "\\t\\303\\251\t\\061^\\170" => some((:unexpected_byte, "b"))
  "a int[]", `[5:6][0:1]={{1,2},{^x,4}}`        => some((:unexpected_byte, "a[6][0]"))
  "a int[]", `{1,^""}`                          => some((:unexpected_end, "a[2]"))
  "a (b int, c int)[]", `{"(1,2)","(1,2^"}`     => some((:unexpected_end, "a[2]"))
  "a (b int4range)", `("^[2,1]")`               => some((:reversed_range, "a.b"))
  "a range((b int))", `["(1)","(^x)")`          => some((:unexpected_byte, "a.upper.b"))
}

const kits_columns = "id int, kits (code text, lots text[])[]"

// A row that has `damage` at offset 22, inside the name of a lot.
fn kits_row(damage: Str) -> Text { "7\t" + `{"(\\"EPI 1\\",\\"{A` + damage + `1,B2}\\")"}` }

test error_in {
  kits_columns, kits_row("")          => none
  kits_columns, kits_row("\u{0}")     => some((:zero_byte, 22, "kits"))
  kits_columns, kits_row("\r")        => some((:line_break, 22, "kits"))
  "note text", `a\tb\tc\000defgh`     => some((:zero_byte, 7, "note"))
  "note text", `\101\102\400CDEFGHIJ` => some((:bad_escape, 8, "note"))
  "a int[]", `{\061,\062x}`           => some((:unexpected_byte, 10, "a[2]"))
}

test "a comparison locates a zero byte in either row" {
  schema = Schema.parse(kits_columns)
  error = RowError { problem: :zero_byte, offset: 22, path: "kits" }
  expect schema.compare(kits_row(""), kits_row("\u{0}")) fails CompareError.right(error)
  expect schema.compare(kits_row("\u{0}"), kits_row("")) fails CompareError.left(error)
}

test "a zero byte is reported before a wrong number of fields, if it's in a column" {
  (row, problem, path) = each(
    ("1^\u{0}Saline\t3", Problem.zero_byte, "id"),
    ("1\tSa^\u{0}\u{0}\u{0}", :zero_byte, "name"),
    ("1\tSaline^", :too_few_fields, ""),
    ("1\tSaline\t3^\tx\u{0}", :too_many_fields, ""),
    ("1\tS^\u{0}line\t3\tx", :zero_byte, "name"),
  )

  expect error_at_mark("id int, name text, n int", row) == (problem, path)
}

const deep_columns = "kits (name text, lots (counts int2[], dates daterange)[])[]"

test "an error five layers down is located in the original row" {
  before = `{NULL,"(\\"a\tb\\",\\"{\\"\\"(\\\\\\\\\\"\\"{1,`
  after = `}\\\\\\\\\\"\\",)\\"\\"}\\")"}`
  expect error_in(deep_columns, "{before}32767{after}") == none
  expect error_at_mark(deep_columns, "{before}^32768{after}")
    == (:out_of_range, "kits[2].lots[1].counts[2]")
  expect error_at_mark(deep_columns, before + `^\\\\\\\\\\"\\"\\\\\\\\\\"\\"2` + after)
    == (:unclosed_quote, "kits[2].lots[1].counts")
}
