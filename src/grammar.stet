// What each layer's text means, in slow and obvious terms. Only claims use these definitions, and
// they share nothing with the code that they check.

import ./fault { Problem }

// ---- A row's fields ----

// The bytes that a field spells, or none if it's invalid.
pub spec fn unescaped(field: [u8]) -> [u8]? {
  if field.is_empty() { return some([]) }
  (code, size) = try first_spelling(field)
  if not 1 <= code <= 255 { return none }
  some([u8(code)] + try unescaped(field[size..]))
}

// The code of the first byte that `text` spells, and the size of its spelling.
pub spec fn first_spelling(text: [u8]) -> (Int, Int)? {
  claim if result is some((_, size)) { 1 <= size <= text.size }

  match text {
    [] | ['\n' | '\r', ..] | ['\\'] | ['\\', '.', ..] => none
    ['\\', a, b, c, ..] if digit(a) < 8 and digit(b) < 8 and digit(c) < 8 =>
      (digit(a) * 64 + digit(b) * 8 + digit(c), 4)
    ['\\', a, b, ..] if digit(a) < 8 and digit(b) < 8 => (digit(a) * 8 + digit(b), 3)
    ['\\', a, ..] if digit(a) < 8 => (digit(a), 2)
    ['\\', 'x', a, b, ..] if digit(a) < 16 and digit(b) < 16 => (digit(a) * 16 + digit(b), 4)
    ['\\', 'x', a, ..] if digit(a) < 16 => (digit(a), 3)
    ['\\', 'b', ..] => (8, 2)
    ['\\', 't', ..] => (9, 2)
    ['\\', 'n', ..] => (10, 2)
    ['\\', 'v', ..] => (11, 2)
    ['\\', 'f', ..] => (12, 2)
    ['\\', 'r', ..] => (13, 2)
    ['\\', byte, ..] => (Int(byte), 2)
    [byte, ..] => (Int(byte), 1)
  }
}

// A hex digit's value, or 16 for any other byte.
spec fn digit(byte: u8) -> Int {
  match byte {
    '0'..='9' => Int(byte) - 48
    'A'..='F' => Int(byte) - 55
    'a'..='f' => Int(byte) - 87
    else => 16
  }
}

pub spec fn escaped(content: [u8]) -> [u8] {
  claim result.size >= content.size

  byte = content.first() else return []
  escape_of(byte) + escaped(content[1..])
}

pub spec fn escape_of(byte: u8) -> [u8] {
  match byte {
    8 => ['\\', 'b']
    9 => ['\\', 't']
    10 => ['\\', 'n']
    11 => ['\\', 'v']
    12 => ['\\', 'f']
    13 => ['\\', 'r']
    '\\' => ['\\', '\\']
    else => [byte]
  }
}

// The number of bytes before the first tab that isn't escaped.
pub spec fn size_to_tab(text: [u8]) -> Int {
  claim 0 <= result <= text.size

  match text {
    [] | ['\t', ..] => 0
    ['\\', _, ..] => 2 + size_to_tab(text[2..])
    else => 1 + size_to_tab(text[1..])
  }
}

// A line's fields, still escaped.
pub spec fn line_fields(line: [u8]) -> [[u8]] {
  claim not result.is_empty()

  size = size_to_tab(line)
  if size == line.size { [line] } else { [line[..size]] + line_fields(line[size + 1..]) }
}

// The size of a line's first `count` fields and the tabs between them, or of all that it has.
pub spec fn size_of_fields(line: [u8], count: Int) -> Int {
  claim 0 <= result <= line.size

  if count <= 0 { return 0 }
  size = size_to_tab(line)
  if count == 1 or size == line.size { return size }
  size + 1 + size_of_fields(line[size + 1..], count - 1)
}

// The offset at which a line's field begins, if it has one with this index.
pub spec fn start_of_field(line: [u8], index: Int) -> Int {
  if index <= 0 { return 0 }
  previous = start_of_field(line, index - 1)
  if 0 <= previous <= line.size { previous + size_to_tab(line[previous..]) + 1 } else { previous }
}

// ---- Flaws: a row's zero bytes, bad escapes and line breaks ----

pub spec fn is_flaw(problem: Problem) -> Bool { problem is :zero_byte | :bad_escape | :line_break }

// Whether the first flaw in `text` is this problem, and begins at this offset.
pub spec fn is_first_flaw(text: [u8], problem: Problem, offset: Int) -> Bool {
  offset == size_to_flaw(text) and leading_flaw(text[offset..]) == some(problem)
}

// Whether a flaw begins in any of a line's first `count` fields.
pub spec fn has_flaw_in_fields(line: [u8], count: Int) -> Bool {
  size_to_flaw(line) < size_of_fields(line, count)
}

// The number of bytes before the first flaw, which is all of them if there's none.
pub spec fn size_to_flaw(text: [u8]) -> Int {
  claim 0 <= result <= text.size

  match first_spelling(text) {
    some((1..=255, size)) => size + size_to_flaw(text[size..])
    else => 0
  }
}

// The flaw that `text` begins with.
pub spec fn leading_flaw(text: [u8]) -> Problem? {
  match (text, first_spelling(text)) {
    ([], _) | (_, some((1..=255, _))) => none
    (['\n' | '\r', ..], _) => :line_break
    (_, some((0, _))) => :zero_byte
    else => :bad_escape
  }
}

// A row without its line ending.
pub spec fn line_of(row: [u8]) -> [u8] {
  match row {
    [.., '\r', '\n'] => row[..row.size - 2]
    [.., '\r' | '\n'] => row[..row.size - 1]
    else => row
  }
}

// A line's first flaw is its first field's, or else it's after that field's tab.
pub proof fn flaws_by_field(line: [u8]) {
  spec field = line[..size_to_tab(line)]
  spec offset = size_to_flaw(field)

  claim if offset < field.size {
    size_to_flaw(line) == offset and leading_flaw(line[offset..]) == leading_flaw(field[offset..])
  } else if field.size < line.size {
    size_to_flaw(line) == field.size + 1 + size_to_flaw(line[field.size + 1..])
  }

  if not field.is_empty() {
    spelling_is_in_field(line)
    if first_spelling(line) is some((1..=255, size)) { flaws_by_field(line[size..]) }
  }
}

proof fn spelling_is_in_field(line: [u8]) {
  require size_to_tab(line) > 0
  claim if first_spelling(line) is some((_, size)) {
    size_to_tab(line) == size + size_to_tab(line[size..])
  }

  claim first_spelling(line[..size_to_tab(line)]) == first_spelling(line)
}

// ---- Quotes ----

// The bytes that a token spells. `is_quoted` says whether a quote was opened before it.
pub spec fn unquoted(token: [u8], is_quoted: Bool) -> [u8] {
  match token {
    [] => []
    ['\\', byte, ..] => [byte] + unquoted(token[2..], is_quoted)
    ['"', '"', ..] if is_quoted => ['"'] + unquoted(token[2..], true)
    ['"', ..] => unquoted(token[1..], not is_quoted)
    [byte, ..] => [byte] + unquoted(token[1..], is_quoted)
  }
}

// What's written after an opening quote, where `escape` is the byte that goes before a quote.
pub spec fn quoted_rest(content: [u8], escape: u8) -> [u8] {
  claim result.size > content.size

  match content {
    [] => ['"']
    ['"', ..] => [escape, '"'] + quoted_rest(content[1..], escape)
    ['\\', ..] => ['\\', '\\'] + quoted_rest(content[1..], escape)
    [byte, ..] => [byte] + quoted_rest(content[1..], escape)
  }
}

// ---- Punctuation ----

pub spec fn after_spaces(text: [u8]) -> [u8] {
  claim result.size <= text.size

  if text is [' ' | '\t'..='\r', ..] { after_spaces(text[1..]) } else { text }
}

// The rest of a text that has to begin with `byte`.
pub spec fn after_byte(text: [u8], byte: u8) -> [u8]? {
  if text.first() == byte { text[1..] } else { none }
}

// ---- A record's fields and a range's bounds ----

// The number of bytes before the first delimiter that isn't quoted or escaped, or none if a quote
// isn't closed.
pub spec fn size_to_delimiter(text: [u8], is_quoted: Bool, is_bound: Bool) -> Int? {
  claim if result is some(size) { 0 <= size <= text.size }

  match text {
    [] => if is_quoted { none } else { 0 }
    [byte, ..] if is_delimiter(byte, is_bound) and not is_quoted => 0
    ['\\', _, ..] => 2 + try size_to_delimiter(text[2..], is_quoted, is_bound)
    ['"', ..] => 1 + try size_to_delimiter(text[1..], not is_quoted, is_bound)
    else => 1 + try size_to_delimiter(text[1..], is_quoted, is_bound)
  }
}

pub spec fn is_delimiter(byte: u8, is_bound: Bool) -> Bool {
  byte is ',' | ')' or (is_bound and byte == ']')
}

// A record's fields, still quoted, or none if the text isn't a record.
pub spec fn record_fields(text: [u8]) -> [[u8]]? {
  remaining_fields(try after_byte(after_spaces(text), '('))
}

pub spec fn remaining_fields(text: [u8]) -> [[u8]]? {
  claim if result is some(fields) { not fields.is_empty() }

  size = try size_to_delimiter(text, false, false)
  match text[size..] {
    [',', ..] => [text[..size]] + try remaining_fields(text[size + 1..])
    [')', ..] if after_spaces(text[size + 1..]).is_empty() => [text[..size]]
    else => none
  }
}

// A range's bound, still quoted.
pub spec data Side { token: List<u8>, is_inclusive: Bool }

pub spec fn is_empty_word(text: [u8]) -> Bool {
  word = after_spaces(text)
  word is ['e' | 'E', 'm' | 'M', 'p' | 'P', 't' | 'T', 'y' | 'Y', ..]
    and after_spaces(word[5..]).is_empty()
}

// A range's lower and upper sides, or none if the text isn't a range in brackets.
pub spec fn range_sides(text: [u8]) -> (Side, Side)? {
  opening = after_spaces(text)
  if opening is not ['[' | '(', ..] { return none }
  lower = opening[1..]
  lower_size = try size_to_delimiter(lower, false, true)
  upper = try after_byte(lower[lower_size..], ',')
  upper_size = try size_to_delimiter(upper, false, true)
  closing = upper[upper_size..]
  if closing is not [']' | ')', ..] or not after_spaces(closing[1..]).is_empty() { return none }

  (
    Side { token: lower[..lower_size], is_inclusive: opening[0] == '[' },
    Side { token: upper[..upper_size], is_inclusive: closing[0] == ']' },
  )
}

// ---- An array's elements ----

// The number of bytes up to and including the first quote that isn't escaped.
pub spec fn size_through_quote(text: [u8]) -> Int? {
  claim if result is some(size) { 1 <= size <= text.size }

  match text {
    [] => none
    ['"', ..] => 1
    ['\\', _, ..] => 2 + try size_through_quote(text[2..])
    else => 1 + try size_through_quote(text[1..])
  }
}

// The size of an element that has no quotes, without the whitespace after it.
pub spec fn bare_element_size(text: [u8]) -> Int {
  claim 0 <= result <= text.size

  match text {
    [] | [',' | '{' | '}' | '"', ..] => 0
    ['\\', _, ..] => 2 + bare_element_size(text[2..])
    [' ' | '\t'..='\r', ..] if bare_element_size(text[1..]) == 0 => 0
    else => 1 + bare_element_size(text[1..])
  }
}

// ---- A whole array ----

// An element or a pair of braces that a text begins with. It has its size in each dimension, its
// elements, still quoted, and the text that comes after it.
pub spec data Block { sizes: List<Int>, elements: List<List<u8>>, rest: List<u8> }

// `depth` is how deep its braces may nest.
pub spec fn block(text: [u8], depth: Int) -> Block? {
  decreases (text.size, 0)
  claim if result is some(found) { found.rest.size < text.size }

  if text is ['{', ..] {
    if depth <= 0 { return none }
    inside = after_spaces(text[1..])
    if inside is ['}', ..] { return Block { sizes: [0], elements: [], rest: inside[1..] } }
    return remaining_blocks(inside, depth - 1)
  }

  size = if text is ['"', ..] {
    1 + try size_through_quote(text[1..])
  } else {
    bare_element_size(text)
  }

  if size == 0 {
    none
  } else {
    Block { sizes: [], elements: [text[..size]], rest: text[size..] }
  }
}

// The blocks up to a closing brace, which all have to have the same sizes.
pub spec fn remaining_blocks(text: [u8], depth: Int) -> Block? {
  decreases (text.size, 1)
  claim if result is some(found) { found.rest.size < text.size and not found.sizes.is_empty() }

  first = try block(text, depth)
  next = after_spaces(first.rest)
  if next is ['}', ..] {
    return Block { ..first, sizes: [1] + first.sizes, rest: next[1..] }
  }

  later = try remaining_blocks(after_spaces(try after_byte(next, ',')), depth)
  if later.sizes[1..] != first.sizes { return none }
  Block {
    sizes: [1 + later.sizes[0]] + first.sizes,
    elements: first.elements + later.elements,
    rest: later.rest,
  }
}

pub spec data Extent { first_index: Int, size: Int }

// The subscript that `text` begins with, and the text after it.
pub spec fn subscript(text: [u8]) -> (Int, [u8])? {
  claim if result is some((_, rest)) { rest.size <= text.size }

  size = text.skip(if text is ['+' | '-', ..] { 1 } else { 0 }, ascii_set("0123456789"))
  number = try parsed_int(text[..size])
  if -(1 << 31) <= number < (1 << 31) - 1 { (number, text[size..]) } else { none }
}

// Each [0:1] or [3] that `text` begins with, and the text after them.
pub spec fn extents(text: [u8]) -> ([Extent], [u8])? {
  decreases text.size

  inside = after_byte(text, '[') else return some(([], text))
  (number, next) = try subscript(inside)
  (last, closing) = if next is [':', ..] { try subscript(next[1..]) } else { (number, next) }
  first_index = if next is [':', ..] { number } else { 1 }
  if last < first_index { return none }

  (later, rest) = try extents(after_spaces(try after_byte(closing, ']')))
  ([Extent { first_index, size: last - first_index + 1 }] + later, rest)
}

// An array's extent in each of up to six dimensions, and its elements, still quoted.
pub spec fn array_parts(text: [u8]) -> ([Extent], [[u8]])? {
  (declared, next) = try extents(after_spaces(text))
  braces = after_spaces(if declared.is_empty() { next } else { try after_byte(next, '=') })
  found = try block(braces, 6)
  if braces is not ['{', ..] or not after_spaces(found.rest).is_empty() { return none }

  if not declared.is_empty() {
    if declared.map(extent => extent.size) == found.sizes {
      (declared, found.elements)
    } else {
      none
    }
  } else if found.elements.is_empty() {
    some(([], []))
  } else {
    (found.sizes.map(size => Extent { first_index: 1, size }), found.elements)
  }
}
