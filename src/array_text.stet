// The layer of an array, such as {1,NULL,"a b"}, {{1,2},{3,4}} or [0:1]={1,2}. The word NULL is a
// null, in either case, unless it has a quote or a backslash.

import ./cursor { Cursor, Token }
import ./fault { Fault }
import ./grammar
import ./quoting
import ./written

// These three limits are the database's.
pub const max_dimensions = 6
const min_subscript = -2_147_483_648
const max_subscript = 2_147_483_646

pub const default_first_index = 1

pub data Dimension { first_index: i32, size: Size }

// An array's elements, still quoted, in the order that they're written. An array with no elements
// has no dimensions.
pub data Layout { dimensions: List<Dimension>, elements: List<Token> }

// Whether an array of these dimensions has just `count` elements, and at least one.
pub spec fn fills(count: Int, dimensions: [Dimension]) -> Bool {
  count > 0 and count == product(dimensions.map(dimension => Int(dimension.size)))
}

pub spec fn product(sizes: [Int]) -> Int {
  claim result >= 0
  claim if every size in sizes { size > 0 } { result > 0 }

  if sizes is [first, ..] { max(first, 0) * product(sizes[1..]) } else { 1 }
}

pub proof fn divides_evenly(count: Int, dimensions: [Dimension]) {
  require not dimensions.is_empty(), fills(count, dimensions)

  spec size = dimensions[0].size
  claim size > 0 and count == size * (count / size) and fills(count / size, dimensions[1..])

  inner = dimensions[1..].map(dimension => Int(dimension.size))
  prove dimensions.map(dimension => Int(dimension.size))[1..] == inner
}

pub spec fn extents_of(dimensions: [Dimension]) -> [grammar.Extent] {
  dimensions.map(each => grammar.Extent { first_index: each.first_index, size: each.size })
}

pub fn split(text: [u8]) -> Layout fails Fault {
  claim match grammar.array_parts(text) {
    some((extents, elements)) => succeeds
      and extents_of(result.dimensions) == extents
      and cursor.texts(result.elements) == elements
    none => fails
  }

  claim if fails Fault(found) { not grammar.is_flaw(found.problem) }
  claim if succeeds {
    every token in result.elements { token.end() <= text.size }
  }

  claim if succeeds {
    result.dimensions.is_empty() or fills(result.elements.size, result.dimensions)
  }

  var input = Cursor(text), elements = List<Token>()
  input.skip_spaces()
  start = input.at
  declared = eat_subscripts(edit input)
  if not declared.is_empty() { input.expect_byte('=') }
  input.skip_spaces()
  sizes = eat_braces(edit input, edit elements, max_dimensions)
  input.expect_end()

  if not declared.is_empty() {
    if declared.map(dimension => dimension.size) != sizes {
      fail Fault { problem: :wrong_dimensions, offset: start }
    }

    return Layout { dimensions: declared, elements }
  }

  if elements.is_empty() { return Layout { dimensions: [], elements } }
  dimensions = sizes.map(size => Dimension { first_index: default_first_index, size })
  Layout { dimensions, elements }
}

// Reads the [0:1][3] that an array may begin with.
fn eat_subscripts(edit input: Cursor) -> List<Dimension> fails Fault {
  spec whole = grammar.extents((old input).rest())

  claim input.text == old input.text
  claim if fails Fault(found) { not grammar.is_flaw(found.problem) }
  claim if succeeds { whole == some((extents_of(result), input.rest())) } else { whole is none }
  claim if succeeds {
    every dimension in result { dimension.size > 0 }
  }

  var dimensions = List<Dimension>()
  while input.eat('[') {
    invariant match grammar.extents(input.rest()) {
      some((later, rest)) => whole == some((extents_of(dimensions) + later, rest))
      none => whole is none
    }

    start = input.at
    var first = default_first_index, last = eat_subscript(edit input)
    if input.eat(':') { (first, last) = (last, eat_subscript(edit input)) }
    if last < first { fail Fault { problem: :wrong_dimensions, offset: start } }
    input.expect_byte(']')
    input.skip_spaces()
    dimensions.push(Dimension { first_index: i32(first), size: last - first + 1 })
  }

  dimensions
}

fn eat_subscript(edit input: Cursor) -> Int fails Fault {
  spec whole = grammar.subscript((old input).rest())

  claim input.text == old input.text and input.at >= old input.at
  claim if fails Fault(found) { not grammar.is_flaw(found.problem) }
  claim if succeeds { min_subscript <= result <= max_subscript }
  claim if succeeds { whole == some((result, input.rest())) } else { whole is none }

  input.expect_integer(min_subscript, max_subscript)
}

// Reads a pair of braces, adds their elements to `elements`, and returns their size in each
// dimension. They may nest `depth` deep.
fn eat_braces(edit input: Cursor, edit elements: List<Token>, depth: Size) -> List<Size>
    fails Fault {
  spec text = (old input).rest()
  spec whole = if text is ['{', ..] { grammar.block(text, depth) } else { none }

  require depth <= max_dimensions
  decreases depth
  proved require every token in elements { token.end() <= input.text.size }
  claim input.at >= old input.at and input.text == old input.text
  claim match whole {
    some(block) => succeeds
      and result == block.sizes
      and input.rest() == block.rest
      and cursor.texts(elements) == cursor.texts(old elements) + block.elements
    none => fails
  }

  claim every token in elements { token.end() <= input.text.size }
  claim if succeeds { elements.size == old elements.size + product(result) }
  claim if fails Fault(found) { not grammar.is_flaw(found.problem) }

  if depth == 0 {
    fail Fault { problem: :too_many_dimensions, offset: input.at }
  }

  input.expect_byte('{')
  input.skip_spaces()
  if input.eat('}') { return [0] }

  var count = 0, item_sizes = List<Size>()
  loop {
    invariant 0 <= count <= input.at
    invariant elements.size == old elements.size + count * product(item_sizes)
    invariant match grammar.remaining_blocks(input.rest(), depth - 1) {
      some(later) if count == 0 or later.sizes[1..] == item_sizes => whole is some(block)
        and block.sizes == [count + later.sizes[0]] + later.sizes[1..]
        and block.rest == later.rest
        and cursor.texts(old elements) + block.elements == cursor.texts(elements) + later.elements
      else => whole is none
    }

    start = input.at
    var sizes = List<Size>()
    if input.peek() == '{' {
      sizes = eat_braces(edit input, edit elements, depth - 1)
    } else {
      elements.push(eat_element(edit input))
    }

    if count > 0 and sizes != item_sizes { fail Fault { problem: :ragged_array, offset: start } }
    item_sizes = sizes
    count += 1

    input.skip_spaces()
    if input.eat('}') { return [count] + item_sizes }
    input.expect_byte(',')
    input.skip_spaces()
  }
}

fn eat_element(edit input: Cursor) -> Token fails Fault {
  size = element_size(input.rest()) else fail Fault { problem: :unclosed_quote, offset: input.at }
  if size == 0 { fail input.unexpected() }
  input.eat_token(size)
}

// Returns the size of the element that `text` begins with, or none if its quote isn't closed.
// Unlike a record's field, an element is quoted whole or not at all.
pub fn element_size(text: [u8]) -> Size? {
  claim if result is some(size) { size <= text.size }

  if text.first() == '"' { quoted_size(text) } else { bare_size(text) }
}

fn quoted_size(text: [u8]) -> Size? {
  require not text.is_empty()
  spec whole = grammar.size_through_quote(text[1..])

  claim if result is some(size) { whole == some(size - 1) } else { whole is none }

  var at = 1
  while at < text.size {
    invariant match grammar.size_through_quote(text[at..]) {
      some(rest) => whole == some(at - 1 + rest)
      none => whole is none
    }

    if text[at] == '"' { return at + 1 }
    at += if text[at] == '\\' and at + 1 < text.size { 2 } else { 1 }
  }

  none
}

// Whitespace at the end isn't part of the element, unless it's escaped.
fn bare_size(text: [u8]) -> Size {
  claim result == grammar.bare_element_size(text)

  var at = 0, size = 0
  while at < text.size and text[at] is not ',' | '{' | '}' | '"' {
    spec rest = grammar.bare_element_size(text[at..])

    invariant grammar.bare_element_size(text) == if rest == 0 { size } else { at + rest }

    byte = text[at]
    at += if byte == '\\' and at + 1 < text.size { 2 } else { 1 }
    if not cursor.spaces.has(byte) { size = at }
  }

  size
}

// Returns the bytes that an element spells, or none if it's a null.
pub fn read_element(token: [u8]) -> List<u8>? {
  if is_null_word(token) { none } else { quoting.unquote(token) }
}

fn is_null_word(text: [u8]) -> Bool { text is ['N' | 'n', 'U' | 'u', 'L' | 'l', 'L' | 'l'] }

// Appends the element that spells `content`, where none is a null.
pub fn add_element(edit out: List<u8>, content: [u8]?) {
  claim out == old out + written.element(content)

  bytes = content else return out.extend("NULL")
  if bytes.is_empty() or is_null_word(bytes) or bytes.any(needs_quotes) {
    quoting.add_quoted(edit out, bytes, :backslash)
  } else {
    out.extend(bytes)
  }
}

fn needs_quotes(byte: u8) -> Bool {
  byte is '"' | '\\' | '{' | '}' | ',' or cursor.spaces.has(byte)
}
