// Puts the layers together, to show that the text that's written for values stands for just them.

import ../src/grammar { Extent }
import ../src/loadable
import ../src/meaning
import ../src/types { Field, Spacing, Type }
import ../src/values { Array, Range, Value }
import ../src/written
import ./layers
import ./whole_arrays

pub proof fn row_reads_back(fields: [Value], columns: [Field]) {
  require loadable.all_fit(fields, columns), written.line(fields).size <= Size.max_items()
  claim identical(meaning.of_row(written.line(fields) + ['\n'], columns), some(fields))

  (line, parts) = (written.line(fields), written.columns(fields))
  written.is_one_line(fields, 0)
  layers.line_splits(fields, 0)

  // The row splits into the fields that were written, so what's left is that each one reads back.
  prove grammar.line_fields(line) == parts
  prove every at in 0..fields.size {
    identical(meaning.of_column(parts[at], columns[at].field_type), some(fields[at]))
  } by {
    column_reads_back(fields[at], columns[at].field_type)
  }
}

proof fn column_reads_back(value: Value, value_type: Type) {
  spec field = written.column(written.text_of(value))

  require loadable.fits(value, value_type), field.size <= Size.max_items()

  claim identical(meaning.of_column(field, value_type), some(value))

  text = written.text_of(value) else return
  has_no_zero(value, value_type)
  layers.escaped_reads_back(text)
  value_reads_back(value, value_type)
}

// Whether a value's text stands for it, if it has a text that a program could hold.
spec fn reads_back(value: Value, value_type: Type) -> Bool {
  text = written.text_of(value) else return true
  text.size > Size.max_items() or identical(meaning.of_text(text, value_type), some(value))
}

proof fn value_reads_back(value: Value, value_type: Type) {
  require loadable.fits(value, value_type)
  decreases (types.weight(value_type), 0)
  claim reads_back(value, value_type)

  text = written.text_of(value) else return
  if text.size > Size.max_items() { return }

  if value is :array(array) and value_type is :array(element_type) {
    if array.items.is_empty() {
      prove text == ['{', '}']
    } else {
      whole_arrays.array_splits(array, values.shape_of(value), element_type)
      array_reads_back(array, values.shape_of(value), element_type)
    }
  }

  if value is :record(parts) and value_type is :record(fields) {
    layers.record_splits(parts, 0)
    record_reads_back(parts, fields)
  }

  if value is :range(range) and value_type is :range(bound_type, spacing) {
    if range.lower is :inclusive(bound) | :exclusive(bound) { value_reads_back(bound, bound_type) }
    if range.upper is :inclusive(bound) | :exclusive(bound) { value_reads_back(bound, bound_type) }
    range_reads_back(range, bound_type, spacing)
  }
}

proof fn array_reads_back(array: Array, extents: [Extent], element_type: Type) {
  spec value = Value.array(array)
  spec elements = whole_arrays.elements(value)

  require loadable.fits_in_shape(value, extents, element_type)
  require written.item_text(value).size <= Size.max_items()
  decreases (types.weight(element_type), extents.size + 1)

  claim identical(meaning.of_array(extents, elements, element_type), some(value))

  items = array.items
  parts_are_inside(written.item_texts(items), ',', 0)
  prove every at in 0..items.size { written.item_text(items[at]).size <= Size.max_items() } by {
    prove written.item_texts(items)[at] == written.item_text(items[at])
  }

  if extents.size == 1 {
    whole_arrays.share_is_item(array, extents, element_type, 0)
    prove every at in 0..items.size {
      identical(meaning.of_element(elements[at], element_type), some(items[at]))
    } by {
      prove loadable.fits_in_shape(items[at], extents[1..], element_type)
      whole_arrays.share_is_item(array, extents, element_type, at)
      value_reads_back(items[at], element_type)
      if written.text_of(items[at]) is some(text) { layers.unquotes(text, '\\') }
    }

    all_read_back(meaning.each_element(elements, element_type), items)
  } else {
    prove every at in 0..items.size {
      identical(
        meaning.of_array(extents[1..], meaning.share(elements, at, items.size), element_type),
        some(items[at]),
      )
    } by {
      prove loadable.fits_in_shape(items[at], extents[1..], element_type)
      whole_arrays.share_is_item(array, extents, element_type, at)
      if items[at] is :array(inner) { array_reads_back(inner, extents[1..], element_type) }
    }

    all_read_back(meaning.each_row(extents, elements, element_type, items.size), items)
  }
}

proof fn record_reads_back(parts: [Value], fields: [Field]) {
  spec tokens = written.field_texts(parts)

  require loadable.all_fit(parts, fields), fields.size <= Size.max_items()
  require written.joined(tokens, ',', 0).size <= Size.max_items()
  decreases (fields.sum(field => types.weight(field.field_type)), 1)

  claim meaning.of_record(tokens, fields) is some(:record(found)) and identical(found, parts)

  parts_are_inside(tokens, ',', 0)
  prove every at in 0..parts.size {
    identical(meaning.of_field(tokens[at], fields[at].field_type), some(parts[at]))
  } by {
    value_reads_back(parts[at], fields[at].field_type)
    if written.text_of(parts[at]) is some(text) { layers.field_unquotes(text, false) }
  }
}

proof fn range_reads_back(range: Range, bound_type: Type, spacing: Spacing) {
  require loadable.fits(:range(range), :range(bound_type, spacing))
  require range.lower is not :inclusive(low) | :exclusive(low) or reads_back(low, bound_type)
  require range.upper is not :inclusive(high) | :exclusive(high) or reads_back(high, bound_type)
  claim reads_back(:range(range), :range(bound_type, spacing))

  lower = if range.lower is :inclusive(bound) | :exclusive(bound) {
    written.text_of(bound)
  } else {
    none
  }

  upper = if range.upper is :inclusive(bound) | :exclusive(bound) {
    written.text_of(bound)
  } else {
    none
  }

  open = if range.lower is :inclusive(_) { u8('[') } else { u8('(') }
  close = if range.upper is :inclusive(_) { u8(']') } else { u8(')') }
  layers.range_splits(open, lower, upper, close)
  if lower is some(text) { layers.field_unquotes(text, true) }
  if upper is some(text) { layers.field_unquotes(text, true) }
}

proof fn all_read_back(found: [Value?], parts: [Value]) {
  require found.size == parts.size
  require every at in 0..parts.size { identical(found[at], some(parts[at])) }
  claim identical(meaning.all_of(found), some(parts))
}

proof fn parts_are_inside(parts: [[u8]], separator: u8, from: Int) {
  require 0 <= from <= parts.size, separator != 0
  decreases parts.size - from

  spec text = written.joined(parts, separator, from)
  claim every at in from..parts.size { parts[at].size <= text.size }
  claim if every part in parts { not part.has(0) } { not text.has(0) }

  if from < parts.size { parts_are_inside(parts, separator, from + 1) }
}

// ---- No layer adds a zero byte, which a row couldn't hold ----

proof fn has_no_zero(value: Value, value_type: Type) {
  require loadable.fits(value, value_type)
  decreases (types.weight(value_type), 0)
  claim if written.text_of(value) is some(text) { not text.has(0) }

  if value is :array(array) and value_type is :array(element_type) and not array.items.is_empty() {
    item_has_no_zero(value, values.shape_of(value), element_type)
    subscripts_have_no_zero(array)
  }

  if value is :record(parts) and value_type is :record(fields) {
    prove every at in 0..parts.size { not written.field_texts(parts)[at].has(0) } by {
      has_no_zero(parts[at], fields[at].field_type)
      quotes_add_no_zero(written.text_of(parts[at]) else [], '"')
    }

    parts_are_inside(written.field_texts(parts), ',', 0)
  }

  if value is :range(range) and value_type is :range(bound_type, _) {
    if range.lower is :inclusive(bound) | :exclusive(bound) { has_no_zero(bound, bound_type) }

    if range.upper is :inclusive(bound) | :exclusive(bound) { has_no_zero(bound, bound_type) }
  }
}

proof fn item_has_no_zero(item: Value, extents: [Extent], element_type: Type) {
  require loadable.fits_in_shape(item, extents, element_type)
  decreases (types.weight(element_type), extents.size + 1)
  claim not written.item_text(item).has(0)

  if item is :array(array) {
    prove every at in 0..array.items.size { not written.item_texts(array.items)[at].has(0) } by {
      item_has_no_zero(array.items[at], extents[1..], element_type)
    }
  } else {
    has_no_zero(item, element_type)
    quotes_add_no_zero(written.text_of(item) else [], '\\')
  }
}

proof fn subscripts_have_no_zero(array: Array) {
  claim not written.subscripts(array).has(0)

  if array.items is [:array(inner), ..] { subscripts_have_no_zero(inner) }
}

proof fn quotes_add_no_zero(content: [u8], escape: u8) {
  require not content.has(0), escape != 0
  claim not grammar.quoted_rest(content, escape).has(0)

  if not content.is_empty() { quotes_add_no_zero(content[1..], escape) }
}
