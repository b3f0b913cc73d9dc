// Finds where two rows' values differ.

import ./paths { Step }
import ./values { Bound, Value }

// The values that two rows have at one place.
pub data Mismatch { path: List<Step>, left: Value, right: Value }

// Returns each place where the rows differ, in the order that they're written. A place is as deep
// as the two values have the same shape, so arrays of different sizes are one mismatch.
pub fn mismatches(left: [Value], right: [Value]) -> List<Mismatch> {
  require left.size == right.size
  claim result.is_empty() == are_equal_rows(left, right)

  var path = List<Step>(), found = List<Mismatch>()
  for index in 0..left.size {
    invariant found.is_empty() == every done in 0..index { are_equal(left[done], right[done]) }

    compare(left[index], right[index], :field(index), edit path, edit found)
  }

  found
}

// What it means for one row to be a good copy of another.
pub spec fn are_equal_rows(left: [Value], right: [Value]) -> Bool {
  left.size == right.size and every index in 0..left.size { are_equal(left[index], right[index]) }
}

spec fn are_equal(left: Value, right: Value) -> Bool {
  match left {
    :array(a) => right is :array(b)
      and a.first_index == b.first_index
      and a.items.size == b.items.size
      and every index in 0..a.items.size { are_equal(a.items[index], b.items[index]) }
    :record(a) => right is :record(b)
      and a.size == b.size
      and every index in 0..a.size { are_equal(a[index], b[index]) }
    :range(a) => right is :range(b)
      and are_equal_bounds(a.lower, b.lower)
      and are_equal_bounds(a.upper, b.upper)
    :float4(a) => right is :float4(b) and if a.is_nan() { b.is_nan() } else { a == b }
    :float8(a) => right is :float8(b) and if a.is_nan() { b.is_nan() } else { a == b }
    :numeric(a) => right is :numeric(b) and a.equals(b)
    else => left == right
  }
}

spec fn are_equal_bounds(left: Bound, right: Bound) -> Bool {
  match left {
    :unbounded => right is :unbounded
    :inclusive(a) => right is :inclusive(b) and are_equal(a, b)
    :exclusive(a) => right is :exclusive(b) and are_equal(a, b)
  }
}

// Compares the values that are one `step` on from `path`.
fn compare(
  left: Value,
  right: Value,
  step: Step,
  edit path: List<Step>,
  edit found: List<Mismatch>,
) {
  claim if are_equal(left, right) {
    found.size == old found.size
  } else {
    found.size > old found.size
  }

  path.push(step)
  match (left, right) {
    (:array(a), :array(b)) if a.first_index == b.first_index and a.items.size == b.items.size => {
      for index in 0..a.items.size {
        invariant found.size >= old found.size
        invariant (found.size == old found.size)
          == every done in 0..index { are_equal(a.items[done], b.items[done]) }

        subscript = Step.subscript(Int(a.first_index) + index)
        compare(a.items[index], b.items[index], subscript, edit path, edit found)
      }
    }
    (:record(a), :record(b)) if a.size == b.size => {
      for index in 0..a.size {
        compare(a[index], b[index], :field(index), edit path, edit found)
      }
    }
    (:range(a), :range(b)) if is_same_kind(a.lower, b.lower) and is_same_kind(a.upper, b.upper) => {
      if a.lower.value() is some(x) and b.lower.value() is some(y) {
        compare(x, y, :lower, edit path, edit found)
      }

      if a.upper.value() is some(x) and b.upper.value() is some(y) {
        compare(x, y, :upper, edit path, edit found)
      }
    }
    else => if not is_same_leaf(left, right) { found.push(Mismatch { path, left, right }) }
  }

  _ = path.pop()
}

fn is_same_kind(left: Bound, right: Bound) -> Bool {
  (left, right) is (:unbounded, :unbounded)
    | (:inclusive(_), :inclusive(_))
    | (:exclusive(_), :exclusive(_))
}

// Whether two values have no parts and are equal.
fn is_same_leaf(left: Value, right: Value) -> Bool {
  match (left, right) {
    (:null, :null) | (:empty_range, :empty_range) => true
    (:boolean(a), :boolean(b)) => a == b
    (:integer(a), :integer(b)) => a == b
    (:float4(a), :float4(b)) => a == b or (a.is_nan() and b.is_nan())
    (:float8(a), :float8(b)) => a == b or (a.is_nan() and b.is_nan())
    (:numeric(a), :numeric(b)) => a.equals(b)
    (:text(a), :text(b)) | (:bytea(a), :bytea(b)) => a == b
    (:uuid(a), :uuid(b)) => a == b
    (:date(a), :date(b)) | (:timestamp(a), :timestamp(b)) | (:timestamptz(a), :timestamptz(b)) =>
      a == b
    else => false
  }
}
