// The layer of a record, such as (7,"a b",). A field with nothing in it is a null.

import ./cursor { Cursor, Token }
import ./fault { Fault }
import ./grammar
import ./quoting
import ./written

// What closes a list of fields. A range's bounds are spelled as a record's fields are.
pub type Closer = parenthesis | parenthesis_or_bracket

// Splits a record that should have `count` fields into their tokens, which are still quoted.
pub fn split(text: [u8], count: Size) -> List<Token> fails Fault {
  spec all = grammar.record_fields(text)

  claim succeeds == (all is some(found) and found.size == count)
  claim if succeeds { all == some(cursor.texts(result)) }
  claim if succeeds {
    result.size == count and every token in result { token.end() <= text.size }
  }

  claim if fails Fault(found) { not grammar.is_flaw(found.problem) }

  var input = Cursor(text), fields = List<Token>()
  input.skip_spaces()
  input.expect_byte('(')
  fields.push(eat_field(edit input, :parenthesis))
  while fields.size < count and input.eat(',') {
    invariant all == with_later_fields(cursor.texts(fields), input.rest())

    fields.push(eat_field(edit input, :parenthesis))
  }

  if input.peek() is none { fail input.unexpected() }
  if fields.size < count { fail Fault { problem: :too_few_fields, offset: input.at } }
  if fields.size > count or not input.eat(')') {
    fail Fault { problem: :too_many_fields, offset: input.at }
  }

  input.expect_end()
  fields
}

// All of a record's fields, if `rest` is what comes after the first few.
spec fn with_later_fields(first: [[u8]], rest: [u8]) -> [[u8]]? {
  match rest {
    [',', ..] => first + try grammar.remaining_fields(rest[1..])
    [')', ..] if grammar.after_spaces(rest[1..]).is_empty() => first
    else => none
  }
}

pub fn eat_field(edit input: Cursor, closer: Closer) -> Token fails Fault {
  size = field_size(input.rest(), closer) catch inner { fail inner.after(input.at) }
  input.eat_token(size)
}

// Returns the size of the field that `text` begins with, which runs up to a comma or a closer that
// isn't quoted or escaped.
pub fn field_size(text: [u8], closer: Closer) -> Size fails Fault {
  spec is_bound = closer is :parenthesis_or_bracket
  spec size = grammar.size_to_delimiter(text, false, is_bound)

  claim if succeeds { result <= text.size and size == some(result) } else { size is none }
  claim if fails Fault(found) {
    found.problem is :unclosed_quote and found.offset <= text.size
  }

  var at = 0, is_quoted = false, quote_start = 0
  while at < text.size and (is_quoted or not ends_field(text[at], closer)) {
    invariant match grammar.size_to_delimiter(text[at..], is_quoted, is_bound) {
      some(rest) => size == some(at + rest)
      none => size is none
    }

    if quoting.begins_pair(text[at..], is_quoted) {
      at += 2
    } else {
      if text[at] == '"' { (is_quoted, quote_start) = (not is_quoted, at) }
      at += 1
    }
  }

  if is_quoted { fail Fault { problem: :unclosed_quote, offset: quote_start } }
  at
}

fn ends_field(byte: u8, closer: Closer) -> Bool {
  byte is ',' | ')' or (byte == ']' and closer is :parenthesis_or_bracket)
}

// Returns the bytes that a field spells, or none if it's a null.
pub fn read_field(token: [u8]) -> List<u8>? {
  if token.is_empty() { none } else { quoting.unquote(token) }
}

// Appends the field that spells `content`, where none is a null.
pub fn add_field(edit out: List<u8>, content: [u8]?, closer: Closer) {
  claim out == old out + written.field(content, closer is :parenthesis_or_bracket)

  bytes = content else return
  if bytes.is_empty() or bytes.any(byte => needs_quotes(byte, closer)) {
    quoting.add_quoted(edit out, bytes, :doubled)
  } else {
    out.extend(bytes)
  }
}

// These are the bytes that the database quotes, so that a row is written as it would export it.
fn needs_quotes(byte: u8, closer: Closer) -> Bool {
  byte is '"' | '\\' | '(' | ')' | ','
    or cursor.spaces.has(byte)
    or (byte is '[' | ']' and closer is :parenthesis_or_bracket)
}
