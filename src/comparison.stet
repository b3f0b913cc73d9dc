// Finds where two rows' values differ.

import ./numbers
import ./paths { Step }
import ./types { Type }
import ./values { Array, Bound, Range, Value }

// The values that two rows have at one place.
pub data Mismatch { path: List<Step>, left: Value, right: Value }

// Returns each place where the rows differ, in the order that they're written. A place is as deep
// as the two values have the same shape, so arrays of different sizes are one mismatch.
pub fn mismatches(left: [Value], right: [Value]) -> List<Mismatch> {
  require left.size == right.size
  claim result.is_empty() == are_equal_rows(left, right)
  claim every mismatch in result { leads_to(mismatch, 0, :record(left), :record(right)) }
  claim every mismatch in result { mismatch.path is [:field(_), ..] }
  claim identical(places(result), differences(:record(left), :record(right), []))

  var path = List<Step>(), found = List<Mismatch>()
  for index in 0..left.size {
    invariant identical(places(found), differences_in_parts(left, right, none, [], index))

    compare(left[index], right[index], :field(index), edit path, edit found)
  }

  found
}

// What it means for one row to be a good copy of another.
pub spec fn are_equal_rows(left: [Value], right: [Value]) -> Bool {
  left.size == right.size and every index in 0..left.size { are_equal(left[index], right[index]) }
}

pub spec fn are_equal(left: Value, right: Value) -> Bool {
  match left {
    :array(a) => right is :array(b)
      and a.first_index == b.first_index
      and a.items.size == b.items.size
      and every index in 0..a.items.size { are_equal(a.items[index], b.items[index]) }
    :record(a) => right is :record(b)
      and a.size == b.size
      and every index in 0..a.size { are_equal(a[index], b[index]) }
    :range(a) => right is :range(b)
      and are_equal_bounds(a.lower, b.lower)
      and are_equal_bounds(a.upper, b.upper)
    :float4(a) => right is :float4(b) and if a.is_nan() { b.is_nan() } else { a == b }
    :float8(a) => right is :float8(b) and if a.is_nan() { b.is_nan() } else { a == b }
    :numeric(a) => right is :numeric(b) and numbers.are_equal(a, b)
    else => left == right
  }
}

pub spec fn are_equal_bounds(left: Bound, right: Bound) -> Bool {
  match left {
    :unbounded => right is :unbounded
    :inclusive(a) => right is :inclusive(b) and are_equal(a, b)
    :exclusive(a) => right is :exclusive(b) and are_equal(a, b)
  }
}

// A Mismatch, for claims.
pub spec data Place { path: List<Step>, left: Value, right: Value }

pub spec fn places(found: [Mismatch]) -> [Place] {
  found.map(mismatch => Place { path: mismatch.path, left: mismatch.left, right: mismatch.right })
}

// Every difference between two values that are at `path`, once each and in the order of their text.
pub spec fn differences(left: Value, right: Value, path: [Step]) -> [Place] {
  match (left, right) {
    (:array(a), :array(b)) if a.first_index == b.first_index and a.items.size == b.items.size =>
      differences_in_parts(a.items, b.items, a.first_index, path, a.items.size)
    (:record(a), :record(b)) if a.size == b.size => differences_in_parts(a, b, none, path, a.size)
    (:range(a), :range(b))
      if bracket(a.lower) == bracket(b.lower) and bracket(a.upper) == bracket(b.upper) =>
        differences_in_bounds(a.lower, b.lower, path + [Step.lower])
          + differences_in_bounds(a.upper, b.upper, path + [Step.upper])
    else => if are_equal(left, right) { [] } else { [Place { path, left, right }] }
  }
}

// The differences in the first `count` parts of two arrays, or of two records if `first_index` is
// none.
spec fn differences_in_parts(
  left: [Value],
  right: [Value],
  first_index: i32?,
  path: [Step],
  count: Int,
) -> [Place] {
  require 0 <= count <= left.size, left.size == right.size, count <= 1 << 48

  if count == 0 { return [] }
  at = count - 1
  step = if first_index is some(first) { Step.subscript(first + at) } else { Step.field(at) }
  differences_in_parts(left, right, first_index, path, at)
    + differences(left[at], right[at], path + [step])
}

spec fn differences_in_bounds(left: Bound, right: Bound, path: [Step]) -> [Place] {
  match (left, right) {
    (:inclusive(a), :inclusive(b)) | (:exclusive(a), :exclusive(b)) => differences(a, b, path)
    else => []
  }
}

spec fn bracket(bound: Bound) -> u8? {
  match bound {
    :unbounded => none
    :inclusive(_) => '['
    :exclusive(_) => '('
  }
}

// Whether a mismatch's path, after its first `skipped` steps, leads from `left` and `right` to its
// two values, and those aren't equal.
spec fn leads_to(mismatch: Mismatch, skipped: Int, left: Value, right: Value) -> Bool {
  decreases mismatch.path.size - skipped

  step = mismatch.path.get(skipped)
    else return identical(mismatch.left, left)
      and identical(mismatch.right, right)
      and not are_equal(left, right)

  part_at(left, step) is some(a)
    and part_at(right, step) is some(b)
    and leads_to(mismatch, skipped + 1, a, b)
}

spec fn part_at(value: Value, step: Step) -> Value? {
  match (value, step) {
    (:record(fields), :field(index)) => fields.get(index)
    (:array(array), :subscript(index)) => array.items.get(index - array.first_index)
    (:range(Range { lower: :inclusive(bound) | :exclusive(bound), .. }), :lower) => bound
    (:range(Range { upper: :inclusive(bound) | :exclusive(bound), .. }), :upper) => bound
    else => none
  }
}

// Whether `found` is `earlier` and then only mismatches inside `left` and `right`, which are at
// `path`.
spec fn adds_only_inside(
  found: [Mismatch],
  earlier: [Mismatch],
  path: [Step],
  left: Value,
  right: Value,
) -> Bool {
  earlier.size <= found.size and every index, mismatch in found {
    if index < earlier.size {
      identical(mismatch, earlier[index])
    } else {
      path.is_prefix_of(mismatch.path) and leads_to(mismatch, path.size, left, right)
    }
  }
}

// Compares the values that are one `step` on from `path`.
fn compare(
  left: Value,
  right: Value,
  step: Step,
  edit path: List<Step>,
  edit found: List<Mismatch>,
) {
  claim if are_equal(left, right) {
    found.size == old found.size
  } else {
    found.size > old found.size
  }

  claim path == old path
  claim adds_only_inside(found, old found, path + [step], left, right)
  claim identical(places(found), places(old found) + differences(left, right, path + [step]))

  path.push(step)
  match (left, right) {
    (:array(a), :array(b)) if a.first_index == b.first_index and a.items.size == b.items.size => {
      for index in 0..a.items.size {
        invariant path == old path + [step]
        invariant (found.size == old found.size)
          == every done in 0..index { are_equal(a.items[done], b.items[done]) }
        invariant identical(
          places(found),
          places(old found) + differences_in_parts(a.items, b.items, a.first_index, path, index),
        )

        subscript = Step.subscript(Int(a.first_index) + index)
        compare(a.items[index], b.items[index], subscript, edit path, edit found)
      }
    }
    (:record(a), :record(b)) if a.size == b.size => {
      for index in 0..a.size {
        invariant path == old path + [step]
        invariant identical(
          places(found),
          places(old found) + differences_in_parts(a, b, none, path, index),
        )

        compare(a[index], b[index], :field(index), edit path, edit found)
      }
    }
    (:range(a), :range(b)) if is_same_kind(a.lower, b.lower) and is_same_kind(a.upper, b.upper) => {
      if a.lower.value() is some(x) and b.lower.value() is some(y) {
        compare(x, y, :lower, edit path, edit found)
      }

      if a.upper.value() is some(x) and b.upper.value() is some(y) {
        compare(x, y, :upper, edit path, edit found)
      }
    }
    else => if not is_same_leaf(left, right) { found.push(Mismatch { path, left, right }) }
  }

  _ = path.pop()
}

fn is_same_kind(left: Bound, right: Bound) -> Bool {
  (left, right) is (:unbounded, :unbounded)
    | (:inclusive(_), :inclusive(_))
    | (:exclusive(_), :exclusive(_))
}

// Whether two values have no parts and are equal.
fn is_same_leaf(left: Value, right: Value) -> Bool {
  match (left, right) {
    (:null, :null) | (:empty_range, :empty_range) => true
    (:boolean(a), :boolean(b)) => a == b
    (:integer(a), :integer(b)) => a == b
    (:float4(a), :float4(b)) => a == b or (a.is_nan() and b.is_nan())
    (:float8(a), :float8(b)) => a == b or (a.is_nan() and b.is_nan())
    (:numeric(a), :numeric(b)) => a.equals(b)
    (:text(a), :text(b)) | (:bytea(a), :bytea(b)) => a == b
    (:uuid(a), :uuid(b)) => a == b
    (:date(a), :date(b)) | (:timestamp(a), :timestamp(b)) | (:timestamptz(a), :timestamptz(b)) =>
      a == b
    else => false
  }
}

// Every difference inside a declared value has a name.
pub proof fn has_name(mismatch: Mismatch, skipped: Int, left: Value, right: Value, outer: Type) {
  require 0 <= skipped <= mismatch.path.size
  require leads_to(mismatch, skipped, left, right)
  require values.is_declared(left, outer) or values.is_declared(right, outer)
  decreases mismatch.path.size - skipped
  claim paths.name_in(outer, mismatch.path[skipped..]) is not none

  step = mismatch.path.get(skipped) else return
  if part_at(left, step) is some(a)
      and part_at(right, step) is some(b)
      and paths.follow(outer, step) is some((_, inner)) {
    has_name(mismatch, skipped + 1, a, b, inner)
  }
}

pub proof fn equals_itself(value: Value) {
  decreases values.weight(value)
  claim are_equal(value, value)

  if value is :array(Array { items: parts, .. }) | :record(parts) {
    prove every part in parts { are_equal(part, part) } by { equals_itself(part) }
  }

  if value is :range(range) {
    if range.lower is :inclusive(bound) | :exclusive(bound) { equals_itself(bound) }
    if range.upper is :inclusive(bound) | :exclusive(bound) { equals_itself(bound) }
  }
}
