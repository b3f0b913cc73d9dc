// The outermost layer of a row. Tabs separate its fields, a backslash begins an escape, and \N
// alone is a null.

import ./cursor { Cursor, Token }
import ./fault { Fault }
import ./grammar

// Splits a row that should have `count` fields into their tokens, which are still escaped. The row
// may have its line ending.
pub fn split(row: [u8], count: Size) -> List<Token> fails Fault {
  spec all = grammar.line_fields(grammar.line_of(row))

  claim if succeeds {
    result.size == count and are_first_fields(result, grammar.line_of(row))
  }

  claim succeeds == (all.size == count)
  claim if succeeds { cursor.texts(result) == all }

  var input = Cursor(without_ending(row)), fields = List<Token>()
  fields.push(input.eat_token(field_size(input.rest())))
  while fields.size < count and input.eat('\t') {
    invariant are_first_fields(fields, grammar.line_of(row))
    invariant fields.last() is some(last) and last.end() == input.at
    invariant input.text == grammar.line_of(row) and input.rest() is [] | ['\t', ..]
    invariant all
      == cursor.texts(fields)
        + if input.rest().is_empty() { [] } else { grammar.line_fields(input.rest()[1..]) }

    fields.push(input.eat_token(field_size(input.rest())))
  }

  if fields.size < count { fail Fault { problem: :too_few_fields, offset: input.at } }
  if fields.size > count or input.peek() is not none {
    fail Fault { problem: :too_many_fields, offset: input.at }
  }

  fields
}

fn without_ending(row: [u8]) -> [u8] {
  claim result == grammar.line_of(row)

  line = row.strip_suffix("\n") else row
  line.strip_suffix("\r") else line
}

// Returns the first zero byte, bad escape or line break in a row's first `count` fields, with the
// index of its field. The row may have any number of fields.
pub fn first_flaw(row: [u8], count: Size) -> (Fault, Size)? {
  spec line = grammar.line_of(row)

  claim (result is not none) == grammar.has_flaw_in_fields(line, count)
  claim if result is some((flaw, index)) {
    index < count and grammar.is_first_flaw(line, flaw.problem, flaw.offset)
  }

  var input = Cursor(without_ending(row))
  for index in 0..count {
    invariant grammar.size_to_flaw(line) == input.at + grammar.size_to_flaw(input.rest())
    invariant grammar.has_flaw_in_fields(line, count)
      == grammar.has_flaw_in_fields(input.rest(), count - index)

    proof grammar.flaws_by_field(input.rest())
    field = input.eat_token(field_size(input.rest()))
    _ = unescape(field.text) catch flaw { return (flaw.after(field.start), index) }
    if not input.eat('\t') { return none }
  }

  none
}

// Whether `tokens` are the fields that `line` begins with, each at its own offset.
pub spec fn are_first_fields(tokens: [Token], line: [u8]) -> Bool {
  every index, token in tokens {
    token.start == (if index == 0 { 0 } else { tokens[index - 1].end() + 1 })
      and token.end() <= line.size
      and token.text == line[token.start..token.end()]
      and token.text.size == grammar.size_to_tab(line[token.start..])
  }
}

// Returns the size of the field that `text` begins with, which runs up to a tab that isn't escaped.
pub fn field_size(text: [u8]) -> Size {
  claim result <= text.size
  claim result == grammar.size_to_tab(text)

  var at = 0
  while at < text.size and text[at] != '\t' {
    at += if text[at] == '\\' and at + 1 < text.size { 2 } else { 1 }
  }

  at
}

// Returns the bytes that a field spells, or none if it's a null.
pub fn unescape(field: [u8]) -> List<u8>? fails Fault {
  spec is_null = field == ['\\', 'N']

  claim succeeds == (is_null or grammar.unescaped(field) is not none)
  claim if succeeds {
    result == if is_null { none } else { grammar.unescaped(field) }
  }

  claim if succeeds { grammar.size_to_flaw(field) == field.size }
  claim if fails Fault(found) { grammar.is_first_flaw(field, found.problem, found.offset) }

  if field == ['\\', 'N'] { return none }

  var content = List<u8>(), at = 0
  content.reserve(field.size)
  while at < field.size {
    invariant match grammar.unescaped(field[at..]) {
      some(rest) => grammar.unescaped(field) == some(content + rest)
      none => grammar.unescaped(field) is none
    }

    invariant grammar.size_to_flaw(field) == at + grammar.size_to_flaw(field[at..])

    (code, size) = first_code(field[at..]) else fail Fault {
      problem: if field[at] == '\\' { :bad_escape } else { :line_break },
      offset: at,
    }

    if code == 0 { fail Fault { problem: :zero_byte, offset: at } }
    content.push(u8.of(code) else fail Fault { problem: :bad_escape, offset: at })
    at += size
  }

  content
}

// Turns an offset in what `unescape` returned into the offset in `field` where that byte is
// spelled.
pub fn locate(field: [u8], offset: Size) -> Size {
  claim result <= field.size
  claim if grammar.unescaped(field) is some(content) and offset <= content.size {
    grammar.unescaped(field[result..]) == some(content[offset..])
  }

  var at = 0, count = 0
  while count < offset and first_code(field[at..]) is some((_, size)) {
    at += size
    count += 1
  }

  at
}

// Returns the code of the first byte that `text` spells, and the size of its spelling.
inline fn first_code(text: [u8]) -> (Int, Size)? {
  claim if result is some((_, size)) { 1 <= size <= text.size }
  claim result == grammar.first_spelling(text)

  first = try text.first()
  if first is '\n' | '\r' { return none }
  if first == '\\' { read_escape(text) } else { (Int(first), 1) }
}

fn read_escape(text: [u8]) -> (Int, Size)? {
  claim if result is some((_, size)) { 2 <= size <= text.size }

  letter = try text.get(1)
  if letter == '.' { return none }  // The database would take it for the end of the data.

  if digit_at(text, 1, 8) is some(first) {
    second = digit_at(text, 2, 8) else return (first, 2)
    third = digit_at(text, 3, 8) else return (first * 8 + second, 3)
    return (first * 64 + second * 8 + third, 4)
  }

  if letter == 'x' and digit_at(text, 2, 16) is some(first) {
    second = digit_at(text, 3, 16) else return (first, 3)
    return (first * 16 + second, 4)
  }

  (Int(escaped_byte(letter)), 2)
}

fn digit_at(text: [u8], at: Size, radix: Int) -> Int? {
  require radix is 8 | 16

  Int(try (try text.get(at)).to_digit(radix))
}

table escaped_byte(letter: u8) -> u8 {
  'b'  => 8
  't'  => 9
  'n'  => 10
  'v'  => 11
  'f'  => 12
  'r'  => 13
  else => letter
}

table escape_letter(byte: u8) -> u8? {
  8    => 'b'
  9    => 't'
  10   => 'n'
  11   => 'v'
  12   => 'f'
  13   => 'r'
  '\\' => '\\'
  else => none
}

// Appends the field that spells `content`, where none is a null.
pub fn add_field(edit row: List<u8>, content: [u8]?) {
  claim row == old row + if content is some(given) { grammar.escaped(given) } else { ['\\', 'N'] }

  bytes = content else return row.extend(`\N`)
  for byte in bytes {
    if escape_letter(byte) is some(letter) {
      row.push('\\')
      row.push(letter)
    } else {
      row.push(byte)
    }
  }
}
