// The text that's written for a whole row, in slow and obvious terms. Only claims use these
// definitions. Writing a scalar other than text is left to the real code.

import ./encoder
import ./grammar
import ./values { Array, Bound, Value }

// A row without its line feed.
pub spec fn line(fields: [Value]) -> [u8] { joined(columns(fields), '\t', 0) }

pub spec fn columns(fields: [Value]) -> [[u8]] { fields.map(value => column(text_of(value))) }

// The parts from index `from` on, with a separator before each one but part 0.
pub spec fn joined(parts: [[u8]], separator: u8, from: Int) -> [u8] {
  decreases parts.size - from

  part = parts.get(from) else return []
  (if from > 0 { [separator] } else { [] }) + part + joined(parts, separator, from + 1)
}

// ---- One part of each layer, where none is a null ----

pub spec fn column(content: [u8]?) -> [u8] {
  if content is some(text) { grammar.escaped(text) } else { ['\\', 'N'] }
}

pub spec fn element(content: [u8]?) -> [u8] {
  text = content else return ['N', 'U', 'L', 'L']
  is_bare = text is not [] | ['N' | 'n', 'U' | 'u', 'L' | 'l', 'L' | 'l']
    and text.all(byte => byte is not '"' | '\\' | '{' | '}' | ',' | ' ' | '\t'..='\r')
  if is_bare { text } else { ['"'] + grammar.quoted_rest(text, '\\') }
}

pub spec fn field(content: [u8]?, is_bound: Bool) -> [u8] {
  text = content else return []
  is_bare = not text.is_empty() and text.all(byte => {
    byte is not '"' | '\\' | '(' | ')' | ',' | ' ' | '\t'..='\r'
      and not (is_bound and byte is '[' | ']')
  })

  if is_bare { text } else { ['"'] + grammar.quoted_rest(text, '"') }
}

// ---- Whole values ----

pub spec fn text_of(value: Value) -> [u8]? {
  decreases (values.weight(value), 0)
  claim (result is none) == (value is :null)

  match value {
    :null => none
    :text(bytes) => bytes
    :array(array) => (if starts_at_one(array) { [] } else { subscripts(array) + ['='] })
      + ['{']
      + joined(item_texts(array.items), ',', 0)
      + ['}']
    :record(fields) => ['('] + joined(field_texts(fields), ',', 0) + [')']
    :empty_range => ['e', 'm', 'p', 't', 'y']
    :range(range) => {
      lower = if range.lower is :inclusive(bound) | :exclusive(bound) {
        text_of(bound)
      } else {
        none
      }

      upper = if range.upper is :inclusive(bound) | :exclusive(bound) {
        text_of(bound)
      } else {
        none
      }

      open: u8 = if range.lower is :inclusive(_) { '[' } else { '(' }
      close: u8 = if range.upper is :inclusive(_) { ']' } else { ')' }
      [open] + field(lower, true) + [','] + field(upper, true) + [close]
    }
    else => scalar_text(value)
  }
}

pub spec fn scalar_text(value: Value) -> [u8] {
  if encoder.scalar_text(value) returns some(text) { return text.bytes }
  []
}

pub spec fn field_texts(fields: [Value]) -> [[u8]] {
  decreases (fields.sum(value => values.weight(value)), 2)
  claim result.size == fields.size
  claim every at, text in result { text == field(text_of(fields[at]), false) }

  first = fields.first() else return []
  [field(text_of(first), false)] + field_texts(fields[1..])
}

// An item that's an array itself is another dimension, and so isn't quoted.
pub spec fn item_text(item: Value) -> [u8] {
  decreases (values.weight(item), 1)

  if item is :array(array) {
    ['{'] + joined(item_texts(array.items), ',', 0) + ['}']
  } else {
    element(text_of(item))
  }
}

pub spec fn item_texts(items: [Value]) -> [[u8]] {
  decreases (items.sum(item => values.weight(item)), 2)
  claim result.size == items.size
  claim every at, text in result { text == item_text(items[at]) }

  first = items.first() else return []
  [item_text(first)] + item_texts(items[1..])
}

pub spec fn starts_at_one(array: Array) -> Bool {
  array.first_index == 1 and (array.items is not [:array(inner), ..] or starts_at_one(inner))
}

pub spec fn subscripts(array: Array) -> [u8] {
  last = array.first_index + array.items.size - 1
  ['[']
    + signed_decimal(array.first_index)
    + [':']
    + signed_decimal(last)
    + [']']
    + if array.items is [:array(inner), ..] { subscripts(inner) } else { [] }
}

// ---- Lemmas ----

pub proof fn is_one_line(fields: [Value], from: Int) {
  require 0 <= from <= fields.size
  decreases fields.size - from

  spec text = joined(columns(fields), '\t', from)
  claim every byte in text { byte is not '\n' | '\r' }
  claim text.count_of('\t') == max(fields.size - max(from, 1), 0)

  value = fields.get(from) else return
  if text_of(value) is some(content) { has_no_separator(content) }
  is_one_line(fields, from + 1)
}

proof fn has_no_separator(content: [u8]) {
  claim every byte in grammar.escaped(content) { byte is not '\t' | '\n' | '\r' }

  if not content.is_empty() { has_no_separator(content[1..]) }
}
