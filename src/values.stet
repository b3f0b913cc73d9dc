// The values in a row, with all their quoting removed.

import ./calendar { Time }
import ./grammar { Extent }
import ./numbers { Numeric }
import ./types { Type }

// A `timestamptz` is in UTC. A record has a value for each field, in the order they're declared.
pub type Value =
  | null
  | boolean(Bool)
  | integer(Int)
  | float4(F32)
  | float8(F64)
  | numeric(Numeric)
  | text(List<u8>)
  | bytea(List<u8>)
  | uuid([u8; 16])
  | date(Time)
  | timestamp(Time)
  | timestamptz(Time)
  | array(Array)
  | record(List<Value>)
  | empty_range
  | range(Range)

// `first_index` is the first item's subscript, which is usually 1. In an array of several
// dimensions, each item is an array itself.
pub data Array { first_index: i32, items: List<Value> }

pub data Range { lower: Bound, upper: Bound }

pub type Bound = unbounded | inclusive(Value) | exclusive(Value)

pub fn Bound.value(self) -> read Value? {
  match self {
    :unbounded => none
    :inclusive(value) | :exclusive(value) => value
  }
}

// Returns the part of a text that's compared, which is all but a `char`'s padding.
pub fn unpadded(text: [u8], text_type: Type) -> [u8] {
  from text

  if text_type.element() is :scalar(:char) { text.trim_end_chars(" ") } else { text }
}

// Whether each record and range in a value is one that its type declares, so that every part of the
// value has a name.
pub spec fn is_declared(value: Value, value_type: Type) -> Bool {
  decreases weight(value)

  declared = types.element_of(value_type)
  match value {
    :array(array) => every item in array.items { is_declared(item, declared) }
    :record(parts) => declared is :record(fields)
      and parts.size == fields.size
      and every index in 0..parts.size { is_declared(parts[index], fields[index].field_type) }
    :range(range) => declared is :range(inner, _)
      and (range.lower is not :inclusive(lower) | :exclusive(lower) or is_declared(lower, inner))
      and (range.upper is not :inclusive(upper) | :exclusive(upper) or is_declared(upper, inner))
    else => true
  }
}

// The extents of an array, of its first item, and so on. Any other value has none.
pub spec fn shape_of(value: Value) -> [Extent] {
  :array(array) = value else return []
  [Extent { first_index: array.first_index, size: array.items.size }]
    + if array.items is [first, ..] { shape_of(first) } else { [] }
}

// The number of values in a value, including itself.
pub spec fn weight(value: Value) -> Int {
  claim result >= 1

  1 + match value {
    :array(array) => array.items.sum(item => weight(item))
    :record(parts) => parts.sum(part => weight(part))
    :range(range) => (if range.lower is :inclusive(lower) | :exclusive(lower) {
      weight(lower)
    } else {
      0
    }) + (if range.upper is :inclusive(upper) | :exclusive(upper) { weight(upper) } else { 0 })
    else => 0
  }
}
