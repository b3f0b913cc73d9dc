fn unquoted_text(token: Str) -> Text { unquote(token).utf8_lossy() }

test unquoted_text {
  `abc`       => "abc"
  `""`        => ""
  `""""`      => `"`
  `"a""b"`    => `a"b`
  `"a\"b\\"`  => `a"b\`
  `a""b`      => "ab"
  ` a", "b\,` => " a, b,"
}

test "each byte is located at its spelling, and the end at the closing quote" {
  expect [0, 1, 2, 3, 4].map(offset => locate(`"a""\\b"`, offset)) == [1, 2, 4, 6, 7]
  expect locate(`""`, 0) == 0
  expect locate(`ab`, 2) == 2
}

test "what's quoted reads back" (content: List<u8>, escape: QuoteEscape) {
  var token = List<u8>()
  add_quoted(edit token, content, escape)
  expect unquote(token) == content
}
