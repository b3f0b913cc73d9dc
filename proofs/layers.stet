// Lemmas that each layer's text, as written.stet has it, comes apart again as grammar.stet says.

import ../src/grammar { Side }
import ../src/values { Value }
import ../src/written

// ---- One part ----

pub proof fn escaped_reads_back(content: [u8]) {
  require not content.has(0)
  claim grammar.unescaped(grammar.escaped(content)) == some(content)
  claim grammar.escaped(content) != ['\\', 'N']

  if content.first() is some(byte) {
    escaped_reads_back(content[1..])
    prove grammar.first_spelling(grammar.escaped(content))
      == some((Int(byte), grammar.escape_of(byte).size))
  }
}

pub proof fn escaped_is_one_field(content: [u8], later: [u8]) {
  require later is [] | ['\t', ..]
  claim grammar.size_to_tab(grammar.escaped(content) + later) == grammar.escaped(content).size
  claim every byte in grammar.escaped(content) { byte is not '\n' | '\r' }

  if not content.is_empty() { escaped_is_one_field(content[1..], later) }
}

pub proof fn unquotes(content: [u8], escape: u8) {
  require escape is '"' | '\\'
  claim grammar.unquoted(grammar.quoted_rest(content, escape), true) == content
  claim if content.all(byte => byte is not '"' | '\\') {
    grammar.unquoted(content, false) == content
  }

  if not content.is_empty() { unquotes(content[1..], escape) }
}

pub proof fn ends_at_delimiter(content: [u8], later: [u8], is_bound: Bool) {
  require later is [next, ..] and grammar.is_delimiter(next, is_bound)

  spec rest = grammar.quoted_rest(content, '"')
  claim grammar.size_to_delimiter(rest + later, true, is_bound) == some(rest.size)
  claim if content.all(
    byte => byte is not '"' | '\\' and not grammar.is_delimiter(byte, is_bound)
  ) {
    grammar.size_to_delimiter(content + later, false, is_bound) == some(content.size)
  }

  if not content.is_empty() { ends_at_delimiter(content[1..], later, is_bound) }
}

pub proof fn is_one_element(content: [u8], later: [u8]) {
  require later is [',' | '}', ..]

  spec rest = grammar.quoted_rest(content, '\\')
  claim grammar.size_through_quote(rest + later) == some(rest.size)
  claim if content.all(byte => byte is not '"' | '\\' | '{' | '}' | ',' | ' ' | '\t'..='\r') {
    grammar.bare_element_size(content + later) == content.size
  }

  if not content.is_empty() { is_one_element(content[1..], later) }
}

// ---- A row ----

pub proof fn line_splits(fields: [Value], from: Int) {
  require 0 <= from < fields.size
  decreases fields.size - from

  spec parts = written.columns(fields)
  spec later = written.joined(parts, '\t', from + 1)
  claim grammar.line_fields(parts[from] + later) == parts[from..]

  if written.text_of(fields[from]) is some(content) { escaped_is_one_field(content, later) }
  if from + 1 < fields.size { line_splits(fields, from + 1) }
}

// ---- A record or a range ----

pub proof fn field_ends(content: [u8]?, is_bound: Bool, later: [u8]) {
  require later is [next, ..] and grammar.is_delimiter(next, is_bound)

  spec field = written.field(content, is_bound)
  claim grammar.size_to_delimiter(field + later, false, is_bound) == some(field.size)

  if content is some(text) { ends_at_delimiter(text, later, is_bound) }
}

pub proof fn field_unquotes(content: [u8], is_bound: Bool) {
  spec field = written.field(content, is_bound)
  claim field.size >= max(content.size, 1) and grammar.unquoted(field, false) == content

  unquotes(content, '"')
}

pub proof fn record_splits(fields: [Value], from: Int) {
  require 0 <= from < fields.size
  decreases fields.size - from

  spec parts = written.field_texts(fields)
  spec later = written.joined(parts, ',', from + 1) + [')']
  claim grammar.remaining_fields(parts[from] + later) == some(parts[from..])

  field_ends(written.text_of(fields[from]), false, later)
  if from + 1 < fields.size { record_splits(fields, from + 1) }
}

pub proof fn range_splits(open: u8, lower: [u8]?, upper: [u8]?, close: u8) {
  require open is '[' | '(', close is ']' | ')'

  spec first = written.field(lower, true)
  spec second = written.field(upper, true)
  claim grammar.range_sides([open] + first + [','] + second + [close]) == some(
    (
      Side { token: first, is_inclusive: open == '[' },
      Side { token: second, is_inclusive: close == ']' },
    )
  )

  field_ends(lower, true, [','] + second + [close])
  field_ends(upper, true, [close])
}
