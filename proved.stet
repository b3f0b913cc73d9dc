// Laws that involve both a layer's writer and its reader. Each calls the real functions. In each,
// `content` is none for a null, so no text is ever mistaken for one.

import ./src/array_text
import ./src/copy_text
import ./src/grammar
import ./src/record_text { Closer }

// A row's field ends where it was meant to, and reads back as what was written. It also has no line
// break.
pub fn column_reads_back(content: [u8]?, later: [u8]) -> Bool {
  require content is not some(bytes) or not bytes.has(0)
  require later is [] | ['\t', ..]
  claim succeeds and result

  var field = List<u8>()
  copy_text.add_field(edit field, content)
  if content is some(bytes) {
    proof escaped_reads_back(bytes)
    proof escaped_is_one_field(bytes, later)
  }

  not field.has('\n')
    and not field.has('\r')
    and copy_text.field_size(field + later) == field.size
    and copy_text.unescape(field) == content
}

// So does a record's field or a range's bound.
pub fn field_reads_back(content: [u8]?, closer: Closer, later: [u8]) -> Bool {
  require later is [',' | ')', ..] or (later is [']', ..] and closer is :parenthesis_or_bracket)
  claim succeeds and result

  var field = List<u8>()
  record_text.add_field(edit field, content, closer)
  if content is some(bytes) {
    proof unquotes(bytes, '"')
    proof ends_at_delimiter(bytes, later, closer is :parenthesis_or_bracket)
  }

  record_text.field_size(field + later, closer) == field.size
    and record_text.read_field(field) == content
}

// So does an array's element.
pub fn element_reads_back(content: [u8]?, later: [u8]) -> Bool {
  require later is [',' | '}', ..]
  claim result

  var element = List<u8>()
  array_text.add_element(edit element, content)
  if content is some(bytes) {
    proof unquotes(bytes, '\\')
    proof is_one_element(bytes, later)
  }

  array_text.element_size(element + later) == element.size
    and array_text.read_element(element) == content
}

proof fn escaped_reads_back(content: [u8]) {
  require not content.has(0)
  claim grammar.unescaped(grammar.escaped(content)) == some(content)
  claim grammar.escaped(content) != ['\\', 'N']

  if content.first() is some(byte) {
    escaped_reads_back(content[1..])
    prove grammar.first_spelling(grammar.escaped(content))
      == some((Int(byte), grammar.escape_of(byte).size))
  }
}

proof fn escaped_is_one_field(content: [u8], later: [u8]) {
  require later is [] | ['\t', ..]
  claim grammar.size_to_tab(grammar.escaped(content) + later) == grammar.escaped(content).size
  claim every byte in grammar.escaped(content) { byte is not '\n' | '\r' }

  if not content.is_empty() { escaped_is_one_field(content[1..], later) }
}

proof fn unquotes(content: [u8], escape: u8) {
  require escape is '"' | '\\'
  claim grammar.unquoted(grammar.quoted_rest(content, escape), true) == content
  claim if content.all(byte => byte is not '"' | '\\') {
    grammar.unquoted(content, false) == content
  }

  if not content.is_empty() { unquotes(content[1..], escape) }
}

proof fn ends_at_delimiter(content: [u8], later: [u8], is_bound: Bool) {
  require later is [next, ..] and grammar.is_delimiter(next, is_bound)

  spec rest = grammar.quoted_rest(content, '"')
  claim grammar.size_to_delimiter(rest + later, true, is_bound) == some(rest.size)
  claim if content.all(
    byte => byte is not '"' | '\\' and not grammar.is_delimiter(byte, is_bound)
  ) {
    grammar.size_to_delimiter(content + later, false, is_bound) == some(content.size)
  }

  if not content.is_empty() { ends_at_delimiter(content[1..], later, is_bound) }
}

proof fn is_one_element(content: [u8], later: [u8]) {
  require later is [',' | '}', ..]

  spec rest = grammar.quoted_rest(content, '\\')
  claim grammar.size_through_quote(rest + later) == some(rest.size)
  claim if content.all(byte => byte is not '"' | '\\' | '{' | '}' | ',' | ' ' | '\t'..='\r') {
    grammar.bare_element_size(content + later) == content.size
  }

  if not content.is_empty() { is_one_element(content[1..], later) }
}
