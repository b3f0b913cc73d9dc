// Checks which spaces of a `char` count, in a comparison and in a range's bounds.

import ../rowlit { Schema }
import ../src/encoder { EncodeError }
import ./helpers { differing_paths }

test "only the spaces after a char's last other byte are ignored" {
  other = each(" E1", "E 1", `E1\t`, `E1\t `, `E1\302\240`, `E1\n`, `E1\r`, `E1\f`, "E", "E11")
  expect differing_paths("code char(6)", "E1", other) == ["code"]
  expect differing_paths("code char(6)", other, "E1  ") == ["code"]
  expect differing_paths("code char(6)", `E1\t `, `E1\t`).is_empty()
  expect differing_paths("code char(6)", `E1 \t`, `E1\t`) == ["code"]
}

test "a char of only spaces is an empty string, and never a null" {
  expect differing_paths("a char(3)", "   ", `\N`) == ["a"]
  expect differing_paths("a (b char, c char)", "( , )", `("",)`) == ["a.c"]
  expect differing_paths("a char[]", `{" "," ","NULL ","NULL "}`, `{"",NULL,"NULL",NULL }`)
    == ["a[2]", "a[4]"]
  expect differing_paths("a range(char)", "( ,A)", "(,A)") == ["a"]
}

test "a range's bounds meet when they differ only in a char's padding" {
  (declaration, padded, bare) = each(
    ("a range(char(3))", `["A  ",A)`, "[A,A)"),
    ("a range(char(3))", `("",  ]`, `("",""]`),
    ("a range(char(3)[])", `[{A},{\\"A \\"})`, `[{A},{A})`),
    ("a range((b char, c int))", `("(A ,1)","(A,1)")`, `("(A,1)","(A,1)")`),
  )

  expect Schema.parse(declaration).decode(padded) == [:empty_range]
  expect differing_paths(declaration, padded, bare).is_empty()
  expect Schema.parse(declaration.replace("char", "varchar")).decode(padded) is [:range(_)]
}

test "a range of one char keeps its padding, and isn't written if it would load as empty" {
  schema = Schema.parse("a range(char(3))")
  expect schema.encode(schema.decode(`["A ",A]`)) == "[\"A \",A]\n".bytes
  expect schema.encode(Schema.parse("a range(text)").decode(`["A ",A)`)) fails EncodeError {
    problem: :would_change,
    path: "a",
  }
}
