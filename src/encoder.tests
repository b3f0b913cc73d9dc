import ../tests/helpers { array, refusal }
import ./declarations

fn encoded(declaration: Str, fields: [Value], limit: u32 = max_row_size) -> Text {
  encode(declarations.parse_columns(declaration), fields, limit).utf8_lossy()
}

test "a row in the database's own spelling is written back unchanged" {
  (declaration, row) = each(
    ("a text, b text, c text, d text, e text", "\\N\t\tNULL\t\\\\N\t\\\\."),
    ("a char(6), b char(3)[], c (d char(1))", "E1  \t\{\"A \",B}\t(\"   \")"),
    ("a bool[], b int8, c float4, d float8", "\{t,f}\t-9223372036854775808\t0.1\t-0"),
    ("a numeric[], b uuid", "\{1.50,NaN}\ta0eebc99-9c0b-4ef8-bb6d-6bb9bd380a11"),
    ("a bytea[]", `{"\\\\x00ff"}`),
    ("a text[]", `{NULL,"","null","a b","\\"","\n",(x)}`),
    ("a int[]", `[1:2][-1:-1]={{1},{NULL}}`),
    ("a int[]", `{}`),
    ("a tsrange, b range(float4)", "[-infinity,)\t(-Infinity,NaN]"),
    ("a (b text, c text, d text)", `(,"",NULL)`),
    ("a (b text[])[]", `{"(\\"{NULL,\\"\\"\\"\\",\\"\\"NULL\\"\\"}\\")",(),NULL}`),
    ("a daterange[]", `{empty,"(,)","[\\"0044-03-15 BC\\",infinity]"}`),
    ("a (b tsrange, c timestamptz)", `("(""2027-01-08 09:30:00.5"",)","2027-01-08 09:30:00+00")`),
  )

  fields = decoder.decode(declarations.parse_columns(declaration), row)
  expect encoded(declaration, fields) == "{row}\n"
}

test "values that wouldn't reload as they are aren't written" {
  expect refusal("a text", []) == (:too_few_fields, "")
  expect refusal("a text", [:null, :null]) == (:too_many_fields, "")
  expect refusal("a text[]", [array([:null, :text(['a', 0])])]) == (:zero_byte, "a")
  expect refusal("a int2[]", [array([:null, :integer(40_000)])]) == (:out_of_range, "a[2]")
  expect refusal("a (b text)", [:record([:integer(5)])]) == (:would_change, "a.b")
  expect refusal("a (b text)", [:record([])]) == (:would_change, "a")
  expect refusal("a int[]", [array([array([:null]), :null])]) == (:ragged_array, "a")
  expect refusal("a numrange", [:range(Range { lower: :inclusive(:null), upper: :unbounded })])
    == (:would_change, "a")
}

test "a row may be just as large as the limit" {
  expect encoded("a text[]", [array([:text(['"'])])], 8) == `{"\\""}` + "\n"
  expect encoded("a text[]", [array([:text(['"'])])], u32(each(0..8))) fails EncodeError {
    problem: :too_large,
    ..,
  }
}

test "a small value whose quotes would fill the memory is refused" {
  var value = Value.null
  for _ in 0..60 { value = :record([value]) }
  expect refusal("a text", [value]) == (:too_large, "")
}

test "a value that's deeper than any type is refused" {
  is_array = each(true, false)
  var value = Value.null
  for _ in 0..1000 {
    value = if is_array { array([value]) } else { :record([value]) }
  }

  expect refusal("a text", [value]) == (:too_deep, "")
}

test "a value that's as deep as any type can be is only refused for its size" {
  var value = Value.integer(1)
  for level in 0..32 {
    if level > 0 { value = :record([value]) }
    for _ in 0..6 { value = array([value]) }
  }

  declaration = "a " + "(a ".repeat(31) + "int[]" + ")[]".repeat(31)
  expect refusal(declaration, [value]) == (:too_large, "")
}

// A value that has every level that its type allows.
fn deepest_value(value_type: types.Type) -> Value {
  match value_type {
    :scalar(_) => :integer(1)
    :array(element) => {
      var value = deepest_value(element)
      for _ in 0..6 { value = array([value]) }
      value
    }
    :record(fields) => :record(fields.map(field => deepest_value(field.field_type)))
    :range(bound, _) => :range(Range { lower: :inclusive(deepest_value(bound)), upper: :unbounded })
  }
}

test "no type that can be declared has a value that's too deep" {
  (open, close) = each(("(a ", ")"), ("range(", ")"), ("(a ", ")[]"), ("range(", ")[]"))
  innermost = each("int", "int4range", "int8range", "daterange", "numrange", "tsrange", "tstzrange")
  var declared = innermost + each("", "[]")
  loop {
    columns = declarations.parse_columns("a {declared}") catch found {
      expect found.problem == :too_deep
      return
    }

    value = deepest_value(columns[0].field_type)
    expect refusal("a {declared}", [value]) is not some((:too_deep, _))
    declared = "{open}{declared}{close}"
  }
}

type Power = Int where -20 <= it <= 20

test "a numeric that a caller built with spare zeros or a large exponent is written" (
  digits: u16,
  exponent: Power,
  is_negative: Bool,
) {
  number = numbers.Decimal { is_negative, digits: "00{digits}00", exponent }
  sign = if is_negative { "-" } else { "" }
  text = encoded("a numeric", [:numeric(:finite(number))]).trim()
  expect text.to_float() is some(loaded) and loaded == "{sign}{digits}00e{exponent}".to_float()
}

test "a numeric whose digits aren't digits is refused" {
  number = numbers.Decimal {
    is_negative: false,
    digits: each("", "1.5", "-1", "1e1", " 1", "NaN"),
    exponent: 0,
  }

  expect refusal("a numeric", [:numeric(:finite(number))]) is some((_, "a"))
}
