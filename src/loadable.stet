// Which values a column can hold, and so which ones `encode` has to accept. Only claims use these
// definitions.

import ./calendar
import ./grammar { Extent }
import ./meaning
import ./numbers
import ./types { Field, Type }
import ./values { Value }
import ./written

pub spec fn all_fit(parts: [Value], fields: [Field]) -> Bool {
  decreases (parts.sum(part => values.weight(part)), 2)

  1 <= parts.size
    and parts.size == fields.size
    and every at in 0..parts.size { fits(parts[at], fields[at].field_type) }
}

// Any text fits, unless it has a zero byte. Another scalar fits if its own text, with no layer
// around it, reads back as just that scalar, and it survives its type's modifier. A range has to be
// in its stored form.
pub spec fn fits(value: Value, value_type: Type) -> Bool {
  decreases (values.weight(value), if value is :array(_) { 1 } else { 0 })

  match value {
    :null => true
    :text(bytes) => value_type is :scalar(:text | :char) and not bytes.has(0)
    :array(array) => value_type is :array(element_type)
      and if array.items.is_empty() {
        array.first_index == 1
      } else {
        values.shape_of(value).size <= 6
          and fits_in_shape(value, values.shape_of(value), element_type)
      }
    :record(parts) => value_type is :record(fields) and all_fit(parts, fields)
    :empty_range => value_type is :range(_, _)
    :range(range) => value_type is :range(inner, spacing)
      and (range.lower is not :inclusive(lower) | :exclusive(lower)
        or (lower is not :null and fits(lower, inner)))
      and (range.upper is not :inclusive(upper) | :exclusive(upper)
        or (upper is not :null and fits(upper, inner)))
      and identical(meaning.stored_form(range, inner, spacing), some(value))
    else => {
      text = written.scalar_text(value)
      value_type is :scalar(_)
        and not text.has(0)
        and identical(meaning.of_text(text, value_type), some(value))
        and survives_modifiers(value, value_type)
    }
  }
}

// Whether no modifier makes the database round or refuse a number or a time, anywhere in a value.
pub spec fn survives_modifiers(value: Value, value_type: Type) -> Bool {
  decreases values.weight(value)

  match (value, types.element_of(value_type)) {
    (:numeric(number), :scalar(:numeric(some(modifier)))) => numbers.survives_rounding(
      number, modifier.scale,
    ) and numbers.is_below_power(number, modifier.precision - modifier.scale)
    (:timestamp(time) | :timestamptz(time), :scalar(:timestamp(_, precision))) =>
      calendar.survives_rounding(time, precision)
    (:array(array), element_type) => every item in array.items {
      survives_modifiers(item, element_type)
    }
    (:record(parts), :record(fields)) if parts.size == fields.size => every at in 0..parts.size {
      survives_modifiers(parts[at], fields[at].field_type)
    }
    (:range(range), :range(inner, _)) => (range.lower is not :inclusive(lower) | :exclusive(lower)
        or survives_modifiers(lower, inner))
      and (range.upper is not :inclusive(upper) | :exclusive(upper)
        or survives_modifiers(upper, inner))
    else => true
  }
}

// Whether a value is an array of just these extents whose elements fit, or such an element if there
// are no extents.
pub spec fn fits_in_shape(value: Value, extents: [Extent], element_type: Type) -> Bool {
  decreases (values.weight(value), if value is :array(_) { 0 } else { 1 })

  :array(array) = value else return extents.is_empty() and fits(value, element_type)
  extents is [outer, ..]
    and outer.first_index == array.first_index
    and outer.size == array.items.size
    and is_valid(outer)
    and every item in array.items { fits_in_shape(item, extents[1..], element_type) }
}

pub spec fn is_valid(extent: Extent) -> Bool {
  extent.size >= 1
    and -(1 << 31) <= extent.first_index
    and extent.first_index + extent.size < 1 << 31
}

// ---- Lemmas ----

pub proof fn what_fits_survives(value: Value, value_type: Type) {
  require fits(value, value_type)
  decreases (types.weight(value_type), 0)
  claim survives_modifiers(value, value_type)

  if value is :array(array) and value_type is :array(element_type) and not array.items.is_empty() {
    what_fits_in_shape_survives(value, values.shape_of(value), element_type)
  }

  if value is :record(parts) and value_type is :record(fields) {
    prove every at in 0..parts.size { survives_modifiers(parts[at], fields[at].field_type) } by {
      what_fits_survives(parts[at], fields[at].field_type)
    }
  }

  if value is :range(range) and value_type is :range(inner, _) {
    if range.lower is :inclusive(bound) | :exclusive(bound) { what_fits_survives(bound, inner) }
    if range.upper is :inclusive(bound) | :exclusive(bound) { what_fits_survives(bound, inner) }
  }
}

proof fn what_fits_in_shape_survives(value: Value, extents: [Extent], element_type: Type) {
  require fits_in_shape(value, extents, element_type)
  decreases (types.weight(element_type), extents.size + 1)
  claim survives_modifiers(value, element_type)

  if value is :array(array) {
    prove every item in array.items {
      survives_modifiers(item, types.element_of(element_type))
    } by {
      what_fits_in_shape_survives(item, extents[1..], element_type)
    }
  } else {
    what_fits_survives(value, element_type)
  }
}
