fn unescaped_text(field: Str) -> Text? { unescape(field).map(bytes => bytes.utf8_lossy()) }

test unescaped_text {
  `\N`            => none
  ""              => some("")
  `NULL`          => some("NULL")
  `\\N`           => some(`\N`)
  `\Nx`           => some("Nx")
  `a\tb\nc\rd`    => some("a\tb\nc\rd")
  `\b\v\f`        => some("\u{8}\u{b}\u{c}")
  `\101\1011\418` => some("AA1!8")
  `\x41\x411\x9g` => some("AA1\tg")
  `\xg\q\"`       => some(`xgq"`)
  `\303\251`      => some("é")
  "a\\\tb\\\nc"   => some("a\tb\nc")
}

test "a field that the database would refuse is refused where it goes wrong" {
  expect unescape(each(`ab\`, `ab\.`, `ab\400`)) fails Fault { problem: :bad_escape, offset: 2 }
  expect unescape(each("ab\nc", "ab\r")) fails Fault { problem: :line_break, offset: 2 }
  expect unescape(each(`\t\0`, `\t\x00`, "ab\u{0}")) fails Fault { problem: :zero_byte, offset: 2 }
}

test field_size {
  "ab\tc"     => 2
  "\tc"       => 0
  "a\\\tb\tc" => 4
  "a\\\\\tb"  => 3
  "a\\"       => 2
}

test "each byte is located at the start of its escape" {
  expect [0, 1, 2, 3, 4, 5].map(offset => locate(`a\t\101\x4z`, offset)) == [0, 1, 3, 7, 10, 11]
}

test "a field that's written reads back" (content: List<u8>?) {
  var field = List<u8>()
  add_field(edit field, content)
  expect field_size(field + ['\t', 'x']) == field.size
  if content is some(bytes) and bytes.has(0) {
    expect unescape(field) fails Fault { problem: :zero_byte, .. }
  } else {
    expect unescape(field) == content
  }
}
