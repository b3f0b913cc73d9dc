// When two values are equal, and where they differ if they aren't. Only claims use these
// definitions.
//
// A difference is described in two ways. `differences` builds the whole list as the code does,
// which shows that none is missed, repeated or out of order, but it could share a slip of the
// code's in a path. `leads_to` goes the other way, and follows one path to its two values as a
// reader would. That's also what shows that the path has a name, so that `paths.text` can't panic.

import ./comparison { Mismatch, Padding }
import ./numbers
import ./paths { Step }
import ./types { Field, Type }
import ./values { Bound, Range, Value }

// ---- Equal values ----

// What it means for one row to be a good copy of another.
pub spec fn are_equal_rows(
  left: [Value],
  right: [Value],
  columns: [Field],
  padding: Padding,
) -> Bool {
  left.size == right.size and every index in 0..left.size {
    are_equal(left[index], right[index], types.field_of(:record(columns), index), padding)
  }
}

pub spec fn are_equal(left: Value, right: Value, value_type: Type, padding: Padding) -> Bool {
  match left {
    :array(a) => right is :array(b)
      and a.first_index == b.first_index
      and a.items.size == b.items.size
      and every index in 0..a.items.size {
        are_equal(a.items[index], b.items[index], value_type, padding)
      }
    :record(a) => right is :record(b) and a.size == b.size and every index in 0..a.size {
      are_equal(a[index], b[index], types.field_of(value_type, index), padding)
    }
    :range(a) => right is :range(b)
      and are_equal_bounds(a.lower, b.lower, types.bound_of(value_type), padding)
      and are_equal_bounds(a.upper, b.upper, types.bound_of(value_type), padding)
    :float4(a) => right is :float4(b) and if a.is_nan() { b.is_nan() } else { a == b }
    :float8(a) => right is :float8(b) and if a.is_nan() { b.is_nan() } else { a == b }
    :numeric(a) => right is :numeric(b) and numbers.are_equal(a, b)
    :text(a) if padding is :ignored and types.element_of(value_type) is :scalar(:char) =>
      right is :text(b) and are_equal_when_padded(a, b)
    else => left == right
  }
}

// Whether two texts are the same once the shorter is padded with spaces to the other's size.
pub spec fn are_equal_when_padded(left: [u8], right: [u8]) -> Bool {
  every at in 0..max(left.size, right.size) { (left.get(at) else ' ') == (right.get(at) else ' ') }
}

pub spec fn are_equal_bounds(
  left: Bound,
  right: Bound,
  bound_type: Type,
  padding: Padding,
) -> Bool {
  match left {
    :unbounded => right is :unbounded
    :inclusive(a) => right is :inclusive(b) and are_equal(a, b, bound_type, padding)
    :exclusive(a) => right is :exclusive(b) and are_equal(a, b, bound_type, padding)
  }
}

// ---- The list of differences ----

// A Mismatch, for claims.
pub spec data Place { path: List<Step>, left: Value, right: Value }

pub spec fn places(found: [Mismatch]) -> [Place] {
  found.map(mismatch => Place { path: mismatch.path, left: mismatch.left, right: mismatch.right })
}

// Every difference between two values that are at `path`, once each and in the order of their text.
// Two arrays are one difference unless they have the same extents in every dimension.
pub spec fn differences(
  left: Value,
  right: Value,
  value_type: Type,
  path: [Step],
  padding: Padding,
) -> [Place] {
  match (left, right) {
    (:array(a), :array(b)) if values.shape_of(left) == values.shape_of(right) =>
      differences_in_parts(a.items, b.items, value_type, a.first_index, path, a.items.size, padding)
    (:record(a), :record(b)) if a.size == b.size =>
      differences_in_parts(a, b, value_type, none, path, a.size, padding)
    (:range(a), :range(b))
      if bracket(a.lower) == bracket(b.lower) and bracket(a.upper) == bracket(b.upper) =>
        differences_in_bounds(
          a.lower,
          b.lower,
          types.bound_of(value_type),
          path + [Step.lower],
          padding,
        )
          + differences_in_bounds(
            a.upper,
            b.upper,
            types.bound_of(value_type),
            path + [Step.upper],
            padding,
          )
    else => if are_equal(left, right, value_type, padding) {
      []
    } else {
      [Place { path, left, right }]
    }
  }
}

// The differences in the first `count` parts of two arrays, or of two records if `first_index` is
// none.
pub spec fn differences_in_parts(
  left: [Value],
  right: [Value],
  outer: Type,
  first_index: i32?,
  path: [Step],
  count: Int,
  padding: Padding,
) -> [Place] {
  require 0 <= count <= left.size, left.size == right.size, count <= 1 << 48

  if count == 0 { return [] }
  at = count - 1
  step = if first_index is some(first) { Step.subscript(first + at) } else { Step.field(at) }
  differences_in_parts(left, right, outer, first_index, path, at, padding)
    + differences(left[at], right[at], type_after(outer, step), path + [step], padding)
}

spec fn differences_in_bounds(
  left: Bound,
  right: Bound,
  bound_type: Type,
  path: [Step],
  padding: Padding,
) -> [Place] {
  match (left, right) {
    (:inclusive(a), :inclusive(b)) | (:exclusive(a), :exclusive(b)) =>
      differences(a, b, bound_type, path, padding)
    else => []
  }
}

spec fn bracket(bound: Bound) -> u8? {
  match bound {
    :unbounded => none
    :inclusive(_) => '['
    :exclusive(_) => '('
  }
}

// ---- Following one difference's path ----

// Whether a mismatch's path, after its first `skipped` steps, leads from `left` and `right` to its
// two values, and those aren't equal.
pub spec fn leads_to(
  mismatch: Mismatch,
  skipped: Int,
  left: Value,
  right: Value,
  value_type: Type,
  padding: Padding,
) -> Bool {
  decreases mismatch.path.size - skipped

  step = mismatch.path.get(skipped)
    else return identical(mismatch.left, left)
      and identical(mismatch.right, right)
      and not are_equal(left, right, value_type, padding)

  part_at(left, step) is some(a)
    and part_at(right, step) is some(b)
    and leads_to(mismatch, skipped + 1, a, b, type_after(value_type, step), padding)
}

// An array's type also stands for its items, since they may be arrays themselves.
spec fn type_after(outer: Type, step: Step) -> Type {
  match step {
    :field(index) => types.field_of(outer, index)
    :subscript(_) => outer
    :lower | :upper => types.bound_of(outer)
  }
}

spec fn part_at(value: Value, step: Step) -> Value? {
  match (value, step) {
    (:record(fields), :field(index)) => fields.get(index)
    (:array(array), :subscript(index)) => array.items.get(index - array.first_index)
    (:range(Range { lower: :inclusive(bound) | :exclusive(bound), .. }), :lower) => bound
    (:range(Range { upper: :inclusive(bound) | :exclusive(bound), .. }), :upper) => bound
    else => none
  }
}

// Whether `found` is `earlier` and then only mismatches inside `left` and `right`, which are at
// `path`. This carries `leads_to` through a comparison that's under way.
pub spec fn adds_only_inside(
  found: [Mismatch],
  earlier: [Mismatch],
  path: [Step],
  left: Value,
  right: Value,
  value_type: Type,
  padding: Padding,
) -> Bool {
  earlier.size <= found.size and every index, mismatch in found {
    if index < earlier.size {
      identical(mismatch, earlier[index])
    } else {
      path.is_prefix_of(mismatch.path)
        and leads_to(mismatch, path.size, left, right, value_type, padding)
    }
  }
}

// ---- Lemmas ----

// Every difference inside a declared value has a name.
pub proof fn has_name(
  mismatch: Mismatch,
  skipped: Int,
  left: Value,
  right: Value,
  value_type: Type,
  padding: Padding,
) {
  require 0 <= skipped <= mismatch.path.size
  require leads_to(mismatch, skipped, left, right, value_type, padding)
  require values.is_declared(left, value_type) or values.is_declared(right, value_type)
  decreases mismatch.path.size - skipped
  claim paths.name_in(value_type, mismatch.path[skipped..]) is not none

  step = mismatch.path.get(skipped) else return
  if part_at(left, step) is some(a) and part_at(right, step) is some(b) {
    has_name(mismatch, skipped + 1, a, b, type_after(value_type, step), padding)
  }
}

// So arrays of different shapes always differ, and reporting them whole makes no rows unequal.
pub proof fn equal_values_have_one_shape(
  left: Value,
  right: Value,
  value_type: Type,
  padding: Padding,
) {
  decreases values.weight(left)
  claim if are_equal(left, right, value_type, padding) {
    values.shape_of(left) == values.shape_of(right)
  }

  if left is :array(a)
      and right is :array(b)
      and a.items is [ours, ..]
      and b.items is [theirs, ..] {
    equal_values_have_one_shape(ours, theirs, value_type, padding)
  }
}

pub proof fn equals_itself(value: Value, value_type: Type, padding: Padding) {
  decreases values.weight(value)
  claim are_equal(value, value, value_type, padding)

  if value is :array(array) {
    prove every item in array.items { are_equal(item, item, value_type, padding) } by {
      equals_itself(item, value_type, padding)
    }
  }

  if value is :record(parts) {
    prove every at in 0..parts.size {
      are_equal(parts[at], parts[at], types.field_of(value_type, at), padding)
    } by {
      equals_itself(parts[at], types.field_of(value_type, at), padding)
    }
  }

  if value is :range(range) {
    inner = types.bound_of(value_type)
    if range.lower is :inclusive(bound) | :exclusive(bound) { equals_itself(bound, inner, padding) }
    if range.upper is :inclusive(bound) | :exclusive(bound) { equals_itself(bound, inner, padding) }
  }
}
