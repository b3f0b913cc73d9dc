// Writes a key's values as bytes that are the same just when the values are equal.
//
// Their text wouldn't do, since equal numbers can have different text, and a short numeric such as
// 1e131071 has a very long one. So each value is written as its outline, and then its parts.

import ./calendar { Time }
import ./numbers { Numeric }
import ./types { Field, Type }
import ./values { Bound, Value }

pub fn of(fields: [Value], columns: [Field]) -> List<u8> {
  claim result == fields_bytes(fields, columns, 0)

  var out = List<u8>()
  add_fields(edit out, fields, columns)
  out
}

fn add_fields(edit out: List<u8>, parts: [Value], fields: [Field]) {
  decreases (parts.sum(part => values.weight(part)), 1)
  claim out == old out + fields_bytes(parts, fields, 0)

  for index, part in parts {
    out.push(',')
    add_value(edit out, part, types.type_at(fields, index))
  }

  out.push(')')
}

fn add_items(edit out: List<u8>, items: [Value], array_type: Type) {
  decreases (items.sum(item => values.weight(item)), 1)
  claim out == old out + items_bytes(items, array_type)

  for item in items {
    out.push(',')
    add_value(edit out, item, array_type)
  }

  out.push(')')
}

fn add_value(edit out: List<u8>, value: Value, value_type: Type) {
  decreases (values.weight(value), 0)
  claim out == old out + value_bytes(value, value_type)

  add_outline(edit out, outline_of(value, value_type))
  match value {
    :array(array) => add_items(edit out, array.items, value_type)
    :record(parts) => add_fields(edit out, parts, value_type.fields())
    :range(range) => {
      add_bound(edit out, range.lower, value_type.bound())
      add_bound(edit out, range.upper, value_type.bound())
    }
    else => {}
  }
}

fn add_bound(edit out: List<u8>, bound: Bound, bound_type: Type) {
  decreases (bound_weight(bound), 1)
  claim out == old out + bound_bytes(bound, bound_type)

  value = bound.value() else return out.push('-')
  out.push(if bound is :inclusive(_) { '[' } else { '(' })
  add_value(edit out, value, bound_type)
}

fn add_outline(edit out: List<u8>, outline: Outline) {
  claim out == old out + outline_bytes(outline)

  out.push(outline.tag)
  add_number(edit out, outline.number)
  add_number(edit out, u64(outline.text.size))
  out.extend(outline.text)
}

// Writes seven bits to a byte, since a caller keeps every row's key and most numbers are small.
fn add_number(edit out: List<u8>, number: u64) {
  claim out == old out + number_bytes(number)

  var left = number
  while left >= 128 {
    out.push(u8(128 + left % 128))
    left /= 128
  }

  out.push(u8(left))
}

// All that a comparison sees of a value, other than its parts. Each kind of value has its own tag.
pub data Outline { tag: u8, number: u64 = 0, text: [u8] = [] }

pub fn outline_of(value: Value, value_type: Type) -> Outline {
  match value {
    :null => Outline { tag: 'N' }
    :boolean(is_true) => Outline { tag: if is_true { 't' } else { 'f' } }
    :integer(number) => Outline { tag: 'i', number: u64.wrap(number) }
    // Zero and minus zero are equal. Every NaN already has the same bits.
    :float4(number) => Outline { tag: '4', number: if number == 0.0 { 0 } else { number.bits() } }
    :float8(number) => Outline { tag: '8', number: if number == 0.0 { 0 } else { number.bits() } }
    :numeric(number) => numeric_outline(number)
    :text(text) => Outline { tag: 'x', text: values.unpadded(text, value_type) }
    :bytea(text) => Outline { tag: 'b', text }
    :uuid(text) => Outline { tag: 'u', text }
    :date(time) => time_outline('d', time)
    :timestamp(time) => time_outline('s', time)
    :timestamptz(time) => time_outline('z', time)
    :array(array) => Outline { tag: 'a', number: u64.wrap(Int(array.first_index)) }
    :record(_) => Outline { tag: 'r' }
    :empty_range => Outline { tag: 'e' }
    :range(_) => Outline { tag: 'g' }
  }
}

fn numeric_outline(number: Numeric) -> Outline {
  match number {
    :minus_infinity => Outline { tag: '<' }
    :infinity => Outline { tag: '>' }
    :not_a_number => Outline { tag: '?' }
    :finite(decimal) if decimal.sign() == 0 => Outline { tag: '0' }
    :finite(decimal) => {
      (place, digits) = decimal.magnitude()
      tag: u8 = if decimal.is_negative { '-' } else { '+' }
      Outline { tag, number: u64.wrap(place), text: digits }
    }
  }
}

fn time_outline(tag: u8, time: Time) -> Outline {
  match time {
    :minus_infinity => Outline { tag, text: "-" }
    :finite(count) => Outline { tag, number: u64.wrap(count) }
    :infinity => Outline { tag, text: "+" }
  }
}

// ---- The same bytes, for claims. proofs/keys.stet shows that they keep unequal values apart. ----

// `parts` are a record's fields from index `from` on.
pub spec fn fields_bytes(parts: [Value], fields: [Field], from: Int) -> [u8] {
  decreases (parts.sum(part => values.weight(part)), 2)

  first = parts.first() else return [')']
  [',']
    + value_bytes(first, types.field_of(:record(fields), from))
    + fields_bytes(parts[1..], fields, from + 1)
}

pub spec fn items_bytes(items: [Value], array_type: Type) -> [u8] {
  decreases (items.sum(item => values.weight(item)), 2)

  first = items.first() else return [')']
  [','] + value_bytes(first, array_type) + items_bytes(items[1..], array_type)
}

pub spec fn value_bytes(value: Value, value_type: Type) -> [u8] {
  decreases (values.weight(value), 1)

  outline_bytes(outline_of(value, value_type)) + inner_bytes(value, value_type)
}

pub spec fn inner_bytes(value: Value, value_type: Type) -> [u8] {
  decreases (values.weight(value), 0)

  match value {
    :array(array) => items_bytes(array.items, value_type)
    :record(parts) => fields_bytes(parts, value_type.fields(), 0)
    :range(range) => bound_bytes(range.lower, types.bound_of(value_type))
      + bound_bytes(range.upper, types.bound_of(value_type))
    else => []
  }
}

pub spec fn bound_bytes(bound: Bound, bound_type: Type) -> [u8] {
  decreases (bound_weight(bound), 2)

  match bound {
    :unbounded => ['-']
    :inclusive(value) => ['['] + value_bytes(value, bound_type)
    :exclusive(value) => ['('] + value_bytes(value, bound_type)
  }
}

pub spec fn bound_weight(bound: Bound) -> Int {
  if bound is :inclusive(value) | :exclusive(value) { values.weight(value) } else { 0 }
}

pub spec fn outline_bytes(outline: Outline) -> [u8] {
  [outline.tag] + number_bytes(outline.number) + number_bytes(outline.text.size) + outline.text
}

pub spec fn number_bytes(number: Int) -> [u8] {
  require number >= 0

  if number < 128 { [u8(number)] } else { [u8(128 + number % 128)] + number_bytes(number / 128) }
}
