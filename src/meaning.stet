// The values that a whole row stands for, by putting together the layers in grammar.stet. Only
// claims use these definitions. Each is none for a text that isn't valid.
//
// Two jobs are left to the real code, so nothing here checks them: reading a scalar other than text
// once all of its quoting is off, and putting a range in its stored form.

import ./decoder
import ./grammar { Extent, Side }
import ./ranges
import ./types { Field, Scalar, Spacing, Type }
import ./values { Array, Bound, Range, Value }

pub spec fn of_row(row: [u8], columns: [Field]) -> [Value]? {
  fields = grammar.line_fields(grammar.line_of(row))
  if fields.size == columns.size { all_of(each_column(fields, columns)) } else { none }
}

pub spec fn each_column(fields: [[u8]], columns: [Field]) -> [Value?] {
  opaque

  require fields.size == columns.size
  claim result.size == fields.size
  claim every at, value in result {
    identical(value, of_column(fields[at], columns[at].field_type))
  }

  range_list(0, fields.size).map(at => of_column(fields[at], columns[at].field_type))
}

// ---- Each layer's own way to spell a null ----

pub spec fn of_column(field: [u8], value_type: Type) -> Value? {
  if field == ['\\', 'N'] { :null } else { of_text(try grammar.unescaped(field), value_type) }
}

pub spec fn of_element(token: [u8], value_type: Type) -> Value? {
  decreases (types.weight(value_type), 1, 0)

  if token is ['N' | 'n', 'U' | 'u', 'L' | 'l', 'L' | 'l'] { return :null }
  of_text(grammar.unquoted(token, false), value_type)
}

pub spec fn of_field(token: [u8], value_type: Type) -> Value? {
  decreases (types.weight(value_type), 1, 0)

  if token.is_empty() { :null } else { of_text(grammar.unquoted(token, false), value_type) }
}

pub spec fn of_bound(side: Side, bound_type: Type) -> Bound? {
  decreases (types.weight(bound_type), 1, 0)

  if side.token.is_empty() { return :unbounded }
  value = try of_text(grammar.unquoted(side.token, false), bound_type)
  if side.is_inclusive { :inclusive(value) } else { :exclusive(value) }
}

// ---- Values that aren't null ----

pub spec fn of_text(text: [u8], value_type: Type) -> Value? {
  decreases (types.weight(value_type), 0, 0)

  if text.size > Size.max_items() { return none }  // No program could hold it.
  match value_type {
    :scalar(:text | :char) => :text(text)
    :scalar(scalar) => of_scalar(text, scalar)
    :array(element_type) => {
      (extents, elements) = try grammar.array_parts(text)
      of_array(extents, elements, element_type)
    }
    :record(fields) => of_record(try grammar.record_fields(text), fields)
    :range(bound_type, spacing) => of_range(text, bound_type, spacing)
  }
}

pub spec fn of_scalar(text: [u8], scalar: Scalar) -> Value? {
  require text.size <= Size.max_items()

  if decoder.read_scalar(text, scalar) returns value { return value }
  none
}

pub spec fn of_array(extents: [Extent], elements: [[u8]], element_type: Type) -> Value? {
  decreases (types.weight(element_type), 2 * extents.size + 2, 0)

  outer = extents.first() else return :array(Array { first_index: 1, items: [] })
  items = try all_of(
    if extents.size == 1 {
      each_element(elements, element_type)
    } else {
      each_row(extents, elements, element_type, max(outer.size, 0))
    }
  )

  if items.size > Size.max_items() or not -(1 << 31) <= outer.first_index < 1 << 31 { return none }
  :array(Array { first_index: i32(outer.first_index), items })
}

pub spec fn each_element(tokens: [[u8]], element_type: Type) -> [Value?] {
  decreases (types.weight(element_type), 2, tokens.size)
  claim result.size == tokens.size
  claim every at, value in result { identical(value, of_element(tokens[at], element_type)) }

  first = tokens.first() else return []
  [of_element(first, element_type)] + each_element(tokens[1..], element_type)
}

// The first `count` items of an array of several dimensions. Each has a share of the elements.
pub spec fn each_row(
  extents: [Extent],
  elements: [[u8]],
  element_type: Type,
  count: Int,
) -> [Value?] {
  require not extents.is_empty(), 0 <= count <= max(extents[0].size, 0)
  decreases (types.weight(element_type), 2 * extents.size + 1, count)
  claim result.size == count
  claim every at, row in result {
    identical(row, of_array(extents[1..], share(elements, at, extents[0].size), element_type))
  }

  if count == 0 { return [] }
  each_row(extents, elements, element_type, count - 1)
    + [of_array(extents[1..], share(elements, count - 1, extents[0].size), element_type)]
}

// The share at this index, of `count` equal ones.
pub spec fn share(elements: [[u8]], index: Int, count: Int) -> [[u8]] {
  require 0 <= index < count

  width = elements.size / count
  elements[index * width..(index + 1) * width]
}

pub spec fn of_record(tokens: [[u8]], fields: [Field]) -> Value? {
  require fields.size <= Size.max_items()
  decreases (fields.sum(field => types.weight(field.field_type)), 3, 0)

  if tokens.size == fields.size { :record(try all_of(each_field(tokens, fields))) } else { none }
}

pub spec fn each_field(tokens: [[u8]], fields: [Field]) -> [Value?] {
  require tokens.size == fields.size
  decreases (fields.sum(field => types.weight(field.field_type)), 2, 0)
  claim result.size == tokens.size
  claim every at, value in result {
    identical(value, of_field(tokens[at], fields[at].field_type))
  }

  first = tokens.first() else return []
  [of_field(first, fields[0].field_type)] + each_field(tokens[1..], fields[1..])
}

pub spec fn of_range(text: [u8], bound_type: Type, spacing: Spacing) -> Value? {
  decreases (types.weight(bound_type), 2, 0)

  if grammar.is_empty_word(text) { return :empty_range }
  (lower, upper) = try grammar.range_sides(text)
  range = Range { lower: try of_bound(lower, bound_type), upper: try of_bound(upper, bound_type) }
  stored_form(range, bound_type, spacing)
}

pub spec fn stored_form(range: Range, bound_type: Type, spacing: Spacing) -> Value? {
  if ranges.normalize(range, bound_type, spacing) returns value { return value }
  none
}

// Each part's value, or none if any of them has none.
pub spec fn all_of(parts: [Value?]) -> [Value]? {
  opaque

  claim match result {
    some(found) => found.size == parts.size
      and every at in 0..parts.size { identical(parts[at], some(found[at])) }
    none => any part in parts { part is none }
  }

  if parts.any(part => part is none) { none } else { parts.map(part => part else :null) }
}
