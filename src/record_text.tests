fn fields_of(text: Str, count: Size) -> List<Text?> {
  split(text, count).map(token => read_field(token.text).map(bytes => bytes.utf8_lossy()))
}

test "only a field with nothing in it is a null" {
  expect fields_of(`(,"",NULL, )`, 4) == [none, some(""), some("NULL"), some(" ")]
  expect fields_of("()", 1) == [none]
}

test "commas and parentheses can be quoted or escaped" {
  expect fields_of(` ("a,b",c\),(d],e")"f) `, 4)
    == [some("a,b"), some("c)"), some("(d]"), some("e)f")]
}

test "a malformed record is refused where it goes wrong" {
  expect split("a,b", 2) fails Fault { problem: :unexpected_byte, offset: 0 }
  expect split("(a,b)c", 2) fails Fault { problem: :unexpected_byte, offset: 5 }
  expect split(each("(a,b", `(a,\`, "(abc"), 2) fails Fault { problem: :unexpected_end, offset: 4 }
  expect split("(a)", 2) fails Fault { problem: :too_few_fields, offset: 2 }
  expect split("(a,b,c)", 2) fails Fault { problem: :too_many_fields, offset: 4 }
  expect split(`(a,"b""c)`, 2) fails Fault { problem: :unclosed_quote, offset: 3 }
}

fn written(content: Str, closer: Closer) -> Text {
  var out = List<u8>()
  add_field(edit out, content.bytes, closer)
  out.utf8_lossy()
}

test written {
  "", :parenthesis              => `""`
  "NULL", :parenthesis          => "NULL"
  `a"b\`, :parenthesis          => `"a""b\\"`
  "a b", :parenthesis           => `"a b"`
  "a]", :parenthesis            => "a]"
  "a]", :parenthesis_or_bracket => `"a]"`
}
