test "booleans" {
  expect read_boolean(each("t", " TRUE ", "yes", "on", "1"))
  expect not read_boolean(each("f", "False", "n", "off", "0"))
  expect read_boolean(each(" ", " o", " truer")) fails Fault { problem: :not_a_boolean, offset: 1 }
}

test "both forms of a byte string give the same bytes" {
  expect read_bytea(each(`\x41005cFF`, `\x 41 00 5c ff `, `A\000\\\377`)) == [65, 0, 92, 255]
  expect read_bytea(each("", `\x`)).is_empty()
  expect bytea_text([65, 0, 255]) == `\x4100ff`
}

test "a bad byte string is refused at its bad digit" {
  expect read_bytea(each(`\x4g`, `ab\400`, `a\08`)) fails Fault {
    problem: :unexpected_byte,
    offset: 3,
  }

  expect read_bytea(each(`\x4`, `ab\`)) fails Fault { problem: :unexpected_end, offset: 3 }
}

test "each spelling of a UUID gives the same bytes" {
  text = each(
    "a0eebc99-9c0b-4ef8-bb6d-6bb9bd380a11",
    `{A0EEBC999C0B4EF8BB6D6BB9BD380A11}`,
    "a0ee-bc99-9c0b-4ef8-bb6d-6bb9-bd38-0a11",
  )
  expect codec.hex(read_uuid(text)) == "a0eebc999c0b4ef8bb6d6bb9bd380a11"
  expect read_uuid("a0-eebc99") fails Fault { problem: :unexpected_byte, offset: 2 }
}
