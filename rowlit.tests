import ./tests/helpers { differing_paths }

test "rows that are only spelled differently are equal" {
  (declaration, left, right) = each(
    ("a text", `a\tb`, "\\141\\x09b\r\n"),
    ("a text[]", `{a b,"c,d"}`, `[1:2]={ "a b" , c\\,d }`),
    ("a (b text, c int)", `("x""y",1)`, `(x\\"y,"1")`),
    ("a numeric[]", `{1.50,0,NaN}`, `{15e-1,-0.00,nan}`),
    ("a float8[]", `{NaN,0}`, `{nan,-0}`),
    ("a float4[]", `{NaN,0}`, `{nan,-0}`),
    ("a int4range[]", `{"[1,3]",empty}`, `{"(0,4)","(1,2)"}`),
    ("a timestamptz", "2027-01-08 00:30:00+01", "2027-01-07 18:30:00-05"),
  )

  expect differing_paths(declaration, left, right).is_empty()
}

test differing_paths {
  "a int, b int, c int", "1\t2\t3", "0\t2\t4"               => ["a", "c"]
  "a text", "x", "x "                                       => ["a"]
  "a text[]", `{NULL,"","NULL"}`, `{"","NULL",NULL}`        => ["a[1]", "a[2]", "a[3]"]
  "a int[]", `[0:1][1:2]={{1,2},{3,4}}`, `[0:1][1:2]={{1,5},{3,4}}` => ["a[0][2]"]
  "a int[]", `{1,2}`, `{1,2,3}`                             => ["a"]
  "a int[]", `{1,2}`, `[0:1]={1,2}`                         => ["a"]
  "a int[]", `{1}`, `{{1}}`                                 => ["a"]
  "a int[]", `{{1,2},{3,4}}`, `{{1,2,0},{3,4,0}}`           => ["a"]
  "a int[]", `{{1,2},{3,4}}`, `[1:2][0:1]={{1,2},{3,4}}`    => ["a"]
  "a int[]", `{{1,2},{3,4}}`, `{{1,2},{3,5}}`               => ["a[2][2]"]
  "a text[]", `{"{a}"}`, `{{a}}`                            => ["a"]
  "p (t int[], n int)[]", `{"({NULL},1)"}`, `{"({{7}},2)"}` => ["p[1].t", "p[1].n"]
  "a int[]", `{}`, `\N`                                     => ["a"]
  "a (b int)", `()`, `\N`                                   => ["a"]
  `a ("b.c" int, d (e int))[]`, `{"(1,\\"(2)\\")"}`, `{"(,\\"(3)\\")"}` => [`a[1]."b.c"`, "a[1].d.e"]
  "a numrange", "[1,2)", "[0,3)"                            => ["a.lower", "a.upper"]
  "a numrange", "[1,2)", "[1,2]"                            => ["a"]
  "a numrange", "(,)", "empty"                              => ["a"]
  "a daterange", "(,)", "(,infinity)"                       => ["a"]
}

test "a difference has both values" {
  expect Schema.parse("a text[]").compare(`{x,NULL}`, `{x,""}`)
    == [Difference { path: "a[2]", left: :null, right: :text([]) }]
}

test "a comparison says which row is damaged, even if they're the same bytes" {
  schema = Schema.parse("a int")
  error = RowError { problem: :unexpected_byte, offset: 1, path: "a" }
  expect schema.compare("1", "1x") fails CompareError.right(error)
  expect schema.compare("1x", "1x") fails CompareError.left(error)
}

test "a value's literal has no row's escapes, and a null has none" {
  fields = Schema.parse("a text[], b text").decode("\{\"x\\ty\"}\t\\N")
  expect literal(fields[0]) == "\{\"x\ty\"}".bytes
  expect literal(fields[1]) == none
}
