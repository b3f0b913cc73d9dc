// The values in a row, with all their quoting removed.

import ./calendar { Time }
import ./numbers { Numeric }

// A `timestamptz` is in UTC. A record has a value for each field, in the order they're declared.
pub type Value =
  | null
  | boolean(Bool)
  | integer(Int)
  | float4(F32)
  | float8(F64)
  | numeric(Numeric)
  | text(List<u8>)
  | bytea(List<u8>)
  | uuid([u8; 16])
  | date(Time)
  | timestamp(Time)
  | timestamptz(Time)
  | array(Array)
  | record(List<Value>)
  | empty_range
  | range(Range)

// `first_index` is the first item's subscript, which is usually 1. In an array of several
// dimensions, each item is an array itself.
pub data Array { first_index: i32, items: List<Value> }

pub data Range { lower: Bound, upper: Bound }

pub type Bound = unbounded | inclusive(Value) | exclusive(Value)

pub fn Bound.value(self) -> read Value? {
  match self {
    :unbounded => none
    :inclusive(value) | :exclusive(value) => value
  }
}
