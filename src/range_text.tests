fn sides_of(text: Str) -> (Bool, Text, Text, Bool)? {
  (lower, upper) = try split(text)
  (
    lower.is_inclusive,
    lower.token.text.utf8_lossy(),
    upper.token.text.utf8_lossy(),
    upper.is_inclusive,
  )
}

test sides_of {
  ` EMPTY `    => none
  `[1,5)`      => some((true, "1", "5", false))
  ` (,] `      => some((false, "", "", true))
  `["a]",\) )` => some((true, `"a]"`, `\) `, false))
}

test "a malformed range is refused where it goes wrong" {
  expect split("1,2") fails Fault { problem: :unexpected_byte, offset: 0 }
  expect split("[1]") fails Fault { problem: :unexpected_byte, offset: 2 }
  expect split("[1,2,3]") fails Fault { problem: :unexpected_byte, offset: 4 }
  expect split(each("emptyx", "[1,2]]")) fails Fault { problem: :unexpected_byte, offset: 5 }
  expect split("[1,2") fails Fault { problem: :unexpected_end, offset: 4 }
  expect split(`[1,"2]`) fails Fault { problem: :unclosed_quote, offset: 3 }
}
