import ./tests/helpers { error_in }

fn differing_paths(declaration: Str, left: Str, right: Str) -> List<Text> {
  Schema.parse(declaration).compare(left, right).map(difference => difference.path)
}

test "rows that are only spelled differently are equal" {
  (declaration, left, right) = each(
    ("a text", `a\tb`, "\\141\\x09b\r\n"),
    ("a text[]", `{a b,"c,d"}`, `[1:2]={ "a b" , c\\,d }`),
    ("a (b text, c int)", `("x""y",1)`, `(x\\"y,"1")`),
    ("a numeric[]", `{1.50,0,NaN}`, `{15e-1,-0.00,nan}`),
    ("a float8[]", `{NaN,0}`, `{nan,-0}`),
    ("a float4[]", `{NaN,0}`, `{nan,-0}`),
    ("a int4range[]", `{"[1,3]",empty}`, `{"(0,4)","(1,2)"}`),
    ("a timestamptz", "2027-01-08 00:30:00+01", "2027-01-07 18:30:00-05"),
  )

  expect differing_paths(declaration, left, right).is_empty()
}

test differing_paths {
  "a int, b int, c int", "1\t2\t3", "0\t2\t4"               => ["a", "c"]
  "a text", "x", "x "                                       => ["a"]
  "a text[]", `{NULL,"","NULL"}`, `{"","NULL",NULL}`        => ["a[1]", "a[2]", "a[3]"]
  "a int[]", `[0:1][1:2]={{1,2},{3,4}}`, `[0:1][1:2]={{1,5},{3,4}}` => ["a[0][2]"]
  "a int[]", `{1,2}`, `{1,2,3}`                             => ["a"]
  "a int[]", `{1,2}`, `[0:1]={1,2}`                         => ["a"]
  "a int[]", `{1}`, `{{1}}`                                 => ["a"]
  "a int[]", `{{1,2},{3,4}}`, `{{1,2,0},{3,4,0}}`           => ["a"]
  "a int[]", `{{1,2},{3,4}}`, `[1:2][0:1]={{1,2},{3,4}}`    => ["a"]
  "a int[]", `{{1,2},{3,4}}`, `{{1,2},{3,5}}`               => ["a[2][2]"]
  "a text[]", `{"{a}"}`, `{{a}}`                            => ["a"]
  "p (t int[], n int)[]", `{"({NULL},1)"}`, `{"({{7}},2)"}` => ["p[1].t", "p[1].n"]
  "a int[]", `{}`, `\N`                                     => ["a"]
  "a (b int)", `()`, `\N`                                   => ["a"]
  `a ("b.c" int, d (e int))[]`, `{"(1,\\"(2)\\")"}`, `{"(,\\"(3)\\")"}` => [`a[1]."b.c"`, "a[1].d.e"]
  "a numrange", "[1,2)", "[0,3)"                            => ["a.lower", "a.upper"]
  "a numrange", "[1,2)", "[1,2]"                            => ["a"]
  "a numrange", "(,)", "empty"                              => ["a"]
  "a daterange", "(,)", "(,infinity)"                       => ["a"]
}

test "only the spaces after a char's last other byte are ignored" {
  other = each(" E1", "E 1", `E1\t`, `E1\t `, `E1\302\240`, `E1\n`, `E1\r`, `E1\f`, "E", "E11")
  expect differing_paths("code char(6)", "E1", other) == ["code"]
  expect differing_paths("code char(6)", other, "E1  ") == ["code"]
  expect differing_paths("code char(6)", `E1\t `, `E1\t`).is_empty()
  expect differing_paths("code char(6)", `E1 \t`, `E1\t`) == ["code"]
}

test "a char of only spaces is an empty string, and never a null" {
  expect differing_paths("a char(3)", "   ", `\N`) == ["a"]
  expect differing_paths("a (b char, c char)", "( , )", `("",)`) == ["a.c"]
  expect differing_paths("a char[]", `{" "," ","NULL ","NULL "}`, `{"",NULL,"NULL",NULL }`)
    == ["a[2]", "a[4]"]
  expect differing_paths("a range(char)", "( ,A)", "(,A)") == ["a"]
}

test "a range's bounds meet when they differ only in a char's padding" {
  (declaration, padded, bare) = each(
    ("a range(char(3))", `["A  ",A)`, "[A,A)"),
    ("a range(char(3))", `("",  ]`, `("",""]`),
    ("a range(char(3)[])", `[{A},{\\"A \\"})`, `[{A},{A})`),
    ("a range((b char, c int))", `("(A ,1)","(A,1)")`, `("(A,1)","(A,1)")`),
  )

  expect Schema.parse(declaration).decode(padded) == [:empty_range]
  expect differing_paths(declaration, padded, bare).is_empty()
  expect Schema.parse(declaration.replace("char", "varchar")).decode(padded) is [:range(_)]
}

test "a range of one char keeps its padding, and isn't written if it would load as empty" {
  schema = Schema.parse("a range(char(3))")
  expect schema.encode(schema.decode(`["A ",A]`)) == "[\"A \",A]\n".bytes
  expect schema.encode(Schema.parse("a range(text)").decode(`["A ",A)`)) fails EncodeError {
    problem: :would_change,
    path: "a",
  }
}

test "a difference has both values" {
  expect Schema.parse("a text[]").compare(`{x,NULL}`, `{x,""}`)
    == [Difference { path: "a[2]", left: :null, right: :text([]) }]
}

test "a comparison says which row is damaged, even if they're the same bytes" {
  schema = Schema.parse("a int")
  error = RowError { problem: :unexpected_byte, offset: 1, path: "a" }
  expect schema.compare("1", "1x") fails CompareError.right(error)
  expect schema.compare("1x", "1x") fails CompareError.left(error)
}

test "a value's literal has no row's escapes, and a null has none" {
  fields = Schema.parse("a text[], b text").decode("\{\"x\\ty\"}\t\\N")
  expect literal(fields[0]) == "\{\"x\ty\"}".bytes
  expect literal(fields[1]) == none
}

const kits_columns = "id int, kits (code text, lots text[])[]"

// A row that has `damage` at offset 22, inside the name of a lot.
fn kits_row(damage: Str) -> Text { "7\t" + `{"(\\"EPI 1\\",\\"{A` + damage + `1,B2}\\")"}` }

test error_in {
  kits_columns, kits_row("")          => none
  kits_columns, kits_row("\u{0}")     => some((:zero_byte, 22, "kits"))
  kits_columns, kits_row("\r")        => some((:line_break, 22, "kits"))
  "note text", `a\tb\tc\000defgh`     => some((:zero_byte, 7, "note"))
  "note text", `\101\102\400CDEFGHIJ` => some((:bad_escape, 8, "note"))
  "a int[]", `{\061,\062x}`           => some((:unexpected_byte, 10, "a[2]"))
}

test "a dot straight after a time's minutes doesn't belong" {
  expect error_in("id int, at timestamp", "7\t2027-01-08 09:30.5") == (:unexpected_byte, 18, "at")
  expect error_in("id int, at timestamp", "7\t2027-01-08 " + each("09:30", "09:30:00.5")) == none
  expect error_in("id int, at timestamptz[]", "7\t" + `{"2027-01-08 09:30.+00"}`)
    == (:unexpected_byte, 20, "at[1]")
}

test "a colon after a zone's four digits doesn't belong" {
  zone = each("+0005:30", "+0530:15", "-1559:59", "+0000:00", "+0530:99", "+0530:")

  // The second day only exists in its era, which comes after the colon.
  row = each("2027-01-08 09:30{zone}", "0001-02-29 09:30{zone} BC")
  expect error_in("at timestamptz", row) == (:unexpected_byte, 21, "at")
}

test "a comparison locates a zero byte in either row" {
  schema = Schema.parse(kits_columns)
  error = RowError { problem: :zero_byte, offset: 22, path: "kits" }
  expect schema.compare(kits_row(""), kits_row("\u{0}")) fails CompareError.right(error)
  expect schema.compare(kits_row("\u{0}"), kits_row("")) fails CompareError.left(error)
}
