// Reads booleans, byte strings and UUIDs, in each spelling that the database accepts.

import codec
import ./cursor { Cursor }
import ./fault { Fault }

pub fn read_boolean(text: [u8]) -> Bool fails Fault {
  match text.trim_chars(cursor.spaces).lower_ascii().utf8_lossy() {
    "t" | "tr" | "tru" | "true" | "y" | "ye" | "yes" | "on" | "1" => true
    "f" | "fa" | "fal" | "fals" | "false" | "n" | "no" | "of" | "off" | "0" => false
    else => fail Fault { problem: :not_a_boolean, offset: text.skip(0, cursor.spaces) }
  }
}

// Reads the hex form, \x4100, or the older escape form, A\000.
pub fn read_bytea(text: [u8]) -> List<u8> fails Fault {
  var input = Cursor(text), bytes = List<u8>()
  if text.starts_with(`\x`) {
    _ = input.eat_token(2)
    input.skip_spaces()
    while input.peek() is not none {
      bytes.push(eat_hex_byte(edit input))
      input.skip_spaces()
    }
  } else {
    while input.peek() is some(byte) {
      _ = input.eat_token(1)
      bytes.push(if byte != '\\' or input.eat('\\') { byte } else { eat_octal_byte(edit input) })
    }
  }

  bytes
}

pub fn bytea_text(bytes: [u8]) -> Text { `\x` + codec.hex(bytes) }

// A UUID may be in braces, and may have a hyphen between any two groups of four digits.
pub fn read_uuid(text: [u8]) -> [u8; 16] fails Fault {
  var input = Cursor(text), bytes = [u8(0); 16]
  has_braces = input.eat('{')
  for index in 0..16 {
    if index > 0 and index % 2 == 0 { _ = input.eat('-') }
    bytes[index] = eat_hex_byte(edit input)
  }

  if has_braces { input.expect_byte('}') }
  input.expect_end()
  bytes
}

fn eat_hex_byte(edit input: Cursor) -> u8 fails Fault {
  high = input.expect_digit(16)
  u8(high * 16 + input.expect_digit(16))
}

fn eat_octal_byte(edit input: Cursor) -> u8 fails Fault {
  high = input.expect_digit(4)  // The largest byte is \377.
  middle = input.expect_digit(8)
  u8(high * 64 + middle * 8 + input.expect_digit(8))
}
