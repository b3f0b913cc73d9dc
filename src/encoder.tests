fn encoded(declaration: Str, fields: [Value], limit: u32 = max_row_size) -> Text {
  encode(types.parse_columns(declaration), fields, limit).utf8_lossy()
}

fn array(take items: List<Value>) -> Value { :array(Array { first_index: 1, items }) }

test "a row in the database's own spelling is written back unchanged" {
  (declaration, row) = each(
    ("a text, b text, c text, d text, e text", "\\N\t\tNULL\t\\\\N\t\\\\."),
    ("a bool[], b int8, c float4, d float8", "\{t,f}\t-9223372036854775808\t0.1\t-0"),
    ("a numeric[], b uuid", "\{1.50,NaN}\ta0eebc99-9c0b-4ef8-bb6d-6bb9bd380a11"),
    ("a bytea[]", `{"\\\\x00ff"}`),
    ("a text[]", `{NULL,"","null","a b","\\"","\n",(x)}`),
    ("a int[]", `[1:2][-1:-1]={{1},{NULL}}`),
    ("a int[]", `{}`),
    ("a tsrange, b range(float4)", "[-infinity,)\t(-Infinity,NaN]"),
    ("a (b text, c text, d text)", `(,"",NULL)`),
    ("a (b text[])[]", `{"(\\"{NULL,\\"\\"\\"\\",\\"\\"NULL\\"\\"}\\")",(),NULL}`),
    ("a daterange[]", `{empty,"(,)","[\\"0044-03-15 BC\\",infinity]"}`),
    ("a (b tsrange, c timestamptz)", `("(""2027-01-08 09:30:00.5"",)","2027-01-08 09:30:00+00")`),
  )

  fields = decoder.decode(types.parse_columns(declaration), row)
  expect encoded(declaration, fields) == "{row}\n"
}

fn refusal(declaration: Str, fields: [Value]) -> (Problem, Text)? {
  _ = encoded(declaration, fields, 1000) catch EncodeError(error) {
    return (error.problem, error.path)
  }

  none
}

test "values that wouldn't reload as they are aren't written" {
  expect refusal("a text", []) == (:too_few_fields, "")
  expect refusal("a text", [:null, :null]) == (:too_many_fields, "")
  expect refusal("a text[]", [array([:null, :text(['a', 0])])]) == (:zero_byte, "a")
  expect refusal("a int2[]", [array([:null, :integer(40_000)])]) == (:out_of_range, "a[2]")
  expect refusal("a (b text)", [:record([:integer(5)])]) == (:would_change, "a.b")
  expect refusal("a (b text)", [:record([])]) == (:would_change, "a")
  expect refusal("a int[]", [array([array([:null]), :null])]) == (:ragged_array, "a")
  expect refusal("a numrange", [:range(Range { lower: :inclusive(:null), upper: :unbounded })])
    == (:would_change, "a")
}

test "a row may be just as large as the limit" {
  expect encoded("a text[]", [array([:text(['"'])])], 8) == `{"\\""}` + "\n"
  expect encoded("a text[]", [array([:text(['"'])])], u32(each(0..8))) fails EncodeError {
    problem: :too_large,
    ..,
  }
}

test "a small value whose quotes would fill the memory is refused" {
  var value = Value.null
  for _ in 0..60 { value = :record([value]) }
  expect refusal("a text", [value]) == (:too_large, "")
}

test "a value that's deeper than any type is refused" {
  is_array = each(true, false)
  var value = Value.null
  for _ in 0..1000 {
    value = if is_array { array([value]) } else { :record([value]) }
  }

  expect refusal("a text", [value]) == (:too_deep, "")
}
