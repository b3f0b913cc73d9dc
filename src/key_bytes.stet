// Writes a key's values as bytes that are the same just when the values are equal.
//
// Their text wouldn't do, since equal numbers can have different text, and a short numeric such as
// 1e131071 has a very long one. So each value is written as its outline, and then its parts.

import ./calendar { Time }
import ./numbers { Numeric }
import ./values { Array, Bound, Value }

pub fn of(fields: [Value]) -> List<u8> {
  claim result == parts_bytes(fields)

  var out = List<u8>()
  add_parts(edit out, fields)
  out
}

fn add_parts(edit out: List<u8>, parts: [Value]) {
  decreases (parts.sum(part => values.weight(part)), 1)
  claim out == old out + parts_bytes(parts)

  for part in parts {
    out.push(',')
    add_value(edit out, part)
  }

  out.push(')')
}

fn add_value(edit out: List<u8>, value: Value) {
  decreases (values.weight(value), 0)
  claim out == old out + value_bytes(value)

  add_outline(edit out, outline_of(value))
  match value {
    :array(Array { items: parts, .. }) | :record(parts) => add_parts(edit out, parts)
    :range(range) => {
      add_bound(edit out, range.lower)
      add_bound(edit out, range.upper)
    }
    else => {}
  }
}

fn add_bound(edit out: List<u8>, bound: Bound) {
  decreases (bound_weight(bound), 1)
  claim out == old out + bound_bytes(bound)

  value = bound.value() else return out.push('-')
  out.push(if bound is :inclusive(_) { '[' } else { '(' })
  add_value(edit out, value)
}

fn add_outline(edit out: List<u8>, outline: Outline) {
  claim out == old out + outline_bytes(outline)

  out.push(outline.tag)
  add_number(edit out, outline.number)
  add_number(edit out, u64(outline.text.size))
  out.extend(outline.text)
}

// Writes seven bits to a byte, since a caller keeps every row's key and most numbers are small.
fn add_number(edit out: List<u8>, number: u64) {
  claim out == old out + number_bytes(number)

  var left = number
  while left >= 128 {
    out.push(u8(128 + left % 128))
    left /= 128
  }

  out.push(u8(left))
}

// All that a comparison sees of a value, other than its parts. Each kind of value has its own tag.
pub data Outline { tag: u8, number: u64 = 0, text: [u8] = [] }

pub fn outline_of(value: Value) -> Outline {
  match value {
    :null => Outline { tag: 'N' }
    :boolean(is_true) => Outline { tag: if is_true { 't' } else { 'f' } }
    :integer(number) => Outline { tag: 'i', number: u64.wrap(number) }
    // Zero and minus zero are equal. Every NaN already has the same bits.
    :float4(number) => Outline { tag: '4', number: if number == 0.0 { 0 } else { number.bits() } }
    :float8(number) => Outline { tag: '8', number: if number == 0.0 { 0 } else { number.bits() } }
    :numeric(number) => numeric_outline(number)
    :text(text) => Outline { tag: 'x', text }
    :bytea(text) => Outline { tag: 'b', text }
    :uuid(text) => Outline { tag: 'u', text }
    :date(time) => time_outline('d', time)
    :timestamp(time) => time_outline('s', time)
    :timestamptz(time) => time_outline('z', time)
    :array(array) => Outline { tag: 'a', number: u64.wrap(Int(array.first_index)) }
    :record(_) => Outline { tag: 'r' }
    :empty_range => Outline { tag: 'e' }
    :range(_) => Outline { tag: 'g' }
  }
}

fn numeric_outline(number: Numeric) -> Outline {
  match number {
    :minus_infinity => Outline { tag: '<' }
    :infinity => Outline { tag: '>' }
    :not_a_number => Outline { tag: '?' }
    :finite(decimal) if decimal.sign() == 0 => Outline { tag: '0' }
    :finite(decimal) => {
      (place, digits) = decimal.magnitude()
      tag: u8 = if decimal.is_negative { '-' } else { '+' }
      Outline { tag, number: u64.wrap(place), text: digits }
    }
  }
}

fn time_outline(tag: u8, time: Time) -> Outline {
  match time {
    :minus_infinity => Outline { tag, text: "-" }
    :finite(count) => Outline { tag, number: u64.wrap(count) }
    :infinity => Outline { tag, text: "+" }
  }
}

// ---- The same bytes, for claims. proofs/keys.stet shows that they keep unequal values apart. ----

pub spec fn parts_bytes(parts: [Value]) -> [u8] {
  decreases (parts.sum(part => values.weight(part)), 2)

  first = parts.first() else return [')']
  [','] + value_bytes(first) + parts_bytes(parts[1..])
}

pub spec fn value_bytes(value: Value) -> [u8] {
  decreases (values.weight(value), 1)

  outline_bytes(outline_of(value)) + inner_bytes(value)
}

pub spec fn inner_bytes(value: Value) -> [u8] {
  decreases (values.weight(value), 0)

  match value {
    :array(Array { items: parts, .. }) | :record(parts) => parts_bytes(parts)
    :range(range) => bound_bytes(range.lower) + bound_bytes(range.upper)
    else => []
  }
}

pub spec fn bound_bytes(bound: Bound) -> [u8] {
  decreases (bound_weight(bound), 2)

  match bound {
    :unbounded => ['-']
    :inclusive(value) => ['['] + value_bytes(value)
    :exclusive(value) => ['('] + value_bytes(value)
  }
}

pub spec fn bound_weight(bound: Bound) -> Int {
  if bound is :inclusive(value) | :exclusive(value) { values.weight(value) } else { 0 }
}

pub spec fn outline_bytes(outline: Outline) -> [u8] {
  [outline.tag] + number_bytes(outline.number) + number_bytes(outline.text.size) + outline.text
}

pub spec fn number_bytes(number: Int) -> [u8] {
  require number >= 0

  if number < 128 { [u8(number)] } else { [u8(128 + number % 128)] + number_bytes(number / 128) }
}
