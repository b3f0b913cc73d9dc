// Finds where two rows' values differ.

import ./numbers
import ./paths { Step }
import ./types { Field, Type }
import ./values { Array, Bound, Range, Value }

// The values that two rows have at one place.
pub data Mismatch { path: List<Step>, left: Value, right: Value }

// Returns each place where the rows differ, in the order that they're written. A place is as deep
// as the two values have the same shape, so arrays that differ in any dimension are one mismatch.
// `columns` only says which texts are `char`s, so without any, every space counts.
pub fn mismatches(left: [Value], right: [Value], columns: [Field]) -> List<Mismatch> {
  spec row_type = Type.record(columns)

  require left.size == right.size
  claim result.is_empty() == are_equal_rows(left, right, columns)
  claim every mismatch in result {
    leads_to(mismatch, 0, :record(left), :record(right), row_type)
  }

  claim every mismatch in result { mismatch.path is [:field(_), ..] }
  claim identical(places(result), differences(:record(left), :record(right), row_type, []))

  var path = List<Step>(), found = List<Mismatch>()
  for index in 0..left.size {
    invariant identical(places(found), differences_in_parts(left, right, row_type, none, [], index))

    compare(
      left[index],
      right[index],
      types.type_at(columns, index),
      :field(index),
      edit path,
      edit found,
    )
  }

  found
}

// Whether two values of a type have no mismatch.
pub fn is_same(left: Value, right: Value, value_type: Type) -> Bool {
  claim result == are_equal(left, right, value_type)

  var path = List<Step>(), found = List<Mismatch>()
  compare(left, right, value_type, :field(0), edit path, edit found)
  found.is_empty()
}

// What it means for one row to be a good copy of another.
pub spec fn are_equal_rows(left: [Value], right: [Value], columns: [Field]) -> Bool {
  left.size == right.size and every index in 0..left.size {
    are_equal(left[index], right[index], types.field_of(:record(columns), index))
  }
}

pub spec fn are_equal(left: Value, right: Value, value_type: Type) -> Bool {
  match left {
    :array(a) => right is :array(b)
      and a.first_index == b.first_index
      and a.items.size == b.items.size
      and every index in 0..a.items.size { are_equal(a.items[index], b.items[index], value_type) }
    :record(a) => right is :record(b) and a.size == b.size and every index in 0..a.size {
      are_equal(a[index], b[index], types.field_of(value_type, index))
    }
    :range(a) => right is :range(b)
      and are_equal_bounds(a.lower, b.lower, types.bound_of(value_type))
      and are_equal_bounds(a.upper, b.upper, types.bound_of(value_type))
    :float4(a) => right is :float4(b) and if a.is_nan() { b.is_nan() } else { a == b }
    :float8(a) => right is :float8(b) and if a.is_nan() { b.is_nan() } else { a == b }
    :numeric(a) => right is :numeric(b) and numbers.are_equal(a, b)
    :text(a) if types.element_of(value_type) is :scalar(:char) =>
      right is :text(b) and are_equal_when_padded(a, b)
    else => left == right
  }
}

// Whether two texts are the same once the shorter is padded with spaces to the other's size.
pub spec fn are_equal_when_padded(left: [u8], right: [u8]) -> Bool {
  every at in 0..max(left.size, right.size) { (left.get(at) else ' ') == (right.get(at) else ' ') }
}

pub spec fn are_equal_bounds(left: Bound, right: Bound, bound_type: Type) -> Bool {
  match left {
    :unbounded => right is :unbounded
    :inclusive(a) => right is :inclusive(b) and are_equal(a, b, bound_type)
    :exclusive(a) => right is :exclusive(b) and are_equal(a, b, bound_type)
  }
}

// A Mismatch, for claims.
pub spec data Place { path: List<Step>, left: Value, right: Value }

pub spec fn places(found: [Mismatch]) -> [Place] {
  found.map(mismatch => Place { path: mismatch.path, left: mismatch.left, right: mismatch.right })
}

// Every difference between two values that are at `path`, once each and in the order of their text.
// Two arrays are one difference unless they have the same extents in every dimension.
pub spec fn differences(left: Value, right: Value, value_type: Type, path: [Step]) -> [Place] {
  match (left, right) {
    (:array(a), :array(b)) if values.shape_of(left) == values.shape_of(right) =>
      differences_in_parts(a.items, b.items, value_type, a.first_index, path, a.items.size)
    (:record(a), :record(b)) if a.size == b.size =>
      differences_in_parts(a, b, value_type, none, path, a.size)
    (:range(a), :range(b))
      if bracket(a.lower) == bracket(b.lower) and bracket(a.upper) == bracket(b.upper) =>
        differences_in_bounds(a.lower, b.lower, types.bound_of(value_type), path + [Step.lower])
          + differences_in_bounds(a.upper, b.upper, types.bound_of(value_type), path + [Step.upper])
    else => if are_equal(left, right, value_type) { [] } else { [Place { path, left, right }] }
  }
}

// The differences in the first `count` parts of two arrays, or of two records if `first_index` is
// none.
spec fn differences_in_parts(
  left: [Value],
  right: [Value],
  outer: Type,
  first_index: i32?,
  path: [Step],
  count: Int,
) -> [Place] {
  require 0 <= count <= left.size, left.size == right.size, count <= 1 << 48

  if count == 0 { return [] }
  at = count - 1
  step = if first_index is some(first) { Step.subscript(first + at) } else { Step.field(at) }
  differences_in_parts(left, right, outer, first_index, path, at)
    + differences(left[at], right[at], type_after(outer, step), path + [step])
}

spec fn differences_in_bounds(
  left: Bound,
  right: Bound,
  bound_type: Type,
  path: [Step],
) -> [Place] {
  match (left, right) {
    (:inclusive(a), :inclusive(b)) | (:exclusive(a), :exclusive(b)) =>
      differences(a, b, bound_type, path)
    else => []
  }
}

spec fn bracket(bound: Bound) -> u8? {
  match bound {
    :unbounded => none
    :inclusive(_) => '['
    :exclusive(_) => '('
  }
}

// Whether a mismatch's path, after its first `skipped` steps, leads from `left` and `right` to its
// two values, and those aren't equal.
spec fn leads_to(
  mismatch: Mismatch,
  skipped: Int,
  left: Value,
  right: Value,
  value_type: Type,
) -> Bool {
  decreases mismatch.path.size - skipped

  step = mismatch.path.get(skipped)
    else return identical(mismatch.left, left)
      and identical(mismatch.right, right)
      and not are_equal(left, right, value_type)

  part_at(left, step) is some(a)
    and part_at(right, step) is some(b)
    and leads_to(mismatch, skipped + 1, a, b, type_after(value_type, step))
}

// An array's type also stands for its items, since they may be arrays themselves.
spec fn type_after(outer: Type, step: Step) -> Type {
  match step {
    :field(index) => types.field_of(outer, index)
    :subscript(_) => outer
    :lower | :upper => types.bound_of(outer)
  }
}

spec fn part_at(value: Value, step: Step) -> Value? {
  match (value, step) {
    (:record(fields), :field(index)) => fields.get(index)
    (:array(array), :subscript(index)) => array.items.get(index - array.first_index)
    (:range(Range { lower: :inclusive(bound) | :exclusive(bound), .. }), :lower) => bound
    (:range(Range { upper: :inclusive(bound) | :exclusive(bound), .. }), :upper) => bound
    else => none
  }
}

// Whether `found` is `earlier` and then only mismatches inside `left` and `right`, which are at
// `path`.
spec fn adds_only_inside(
  found: [Mismatch],
  earlier: [Mismatch],
  path: [Step],
  left: Value,
  right: Value,
  value_type: Type,
) -> Bool {
  earlier.size <= found.size and every index, mismatch in found {
    if index < earlier.size {
      identical(mismatch, earlier[index])
    } else {
      path.is_prefix_of(mismatch.path) and leads_to(mismatch, path.size, left, right, value_type)
    }
  }
}

// Compares the values that are one `step` on from `path`.
fn compare(
  left: Value,
  right: Value,
  value_type: Type,
  step: Step,
  edit path: List<Step>,
  edit found: List<Mismatch>,
) {
  decreases values.weight(left)
  claim if are_equal(left, right, value_type) {
    found.size == old found.size
  } else {
    found.size > old found.size
  }

  claim path == old path
  claim adds_only_inside(found, old found, path + [step], left, right, value_type)
  claim identical(
    places(found),
    places(old found) + differences(left, right, value_type, path + [step]),
  )

  proof equal_values_have_one_shape(left, right, value_type)
  path.push(step)
  match (left, right) {
    (:array(a), :array(b)) if is_same_shape(left, right) => {
      for index in 0..a.items.size {
        invariant path == old path + [step]
        invariant (found.size == old found.size)
          == every done in 0..index { are_equal(a.items[done], b.items[done], value_type) }
        invariant identical(
          places(found),
          places(old found)
            + differences_in_parts(a.items, b.items, value_type, a.first_index, path, index),
        )

        subscript = Step.subscript(Int(a.first_index) + index)
        compare(a.items[index], b.items[index], value_type, subscript, edit path, edit found)
      }
    }
    (:record(a), :record(b)) if a.size == b.size => {
      fields = value_type.fields()
      for index in 0..a.size {
        invariant path == old path + [step]
        invariant identical(
          places(found),
          places(old found) + differences_in_parts(a, b, value_type, none, path, index),
        )

        compare(
          a[index],
          b[index],
          types.type_at(fields, index),
          :field(index),
          edit path,
          edit found,
        )
      }
    }
    (:range(a), :range(b)) if is_same_kind(a.lower, b.lower) and is_same_kind(a.upper, b.upper) => {
      if a.lower.value() is some(x) and b.lower.value() is some(y) {
        compare(x, y, value_type.bound(), :lower, edit path, edit found)
      }

      if a.upper.value() is some(x) and b.upper.value() is some(y) {
        compare(x, y, value_type.bound(), :upper, edit path, edit found)
      }
    }
    else => if not is_same_leaf(left, right, value_type) {
      found.push(Mismatch { path, left, right })
    }
  }

  _ = path.pop()
}

// Whether two values have as many dimensions, each with the same size and first subscript. All of a
// decoded array's items have one shape, so the first stands for the rest.
fn is_same_shape(left: Value, right: Value) -> Bool {
  decreases values.weight(left)
  claim result == (values.shape_of(left) == values.shape_of(right))

  match (left, right) {
    (:array(a), :array(b)) => a.first_index == b.first_index
      and a.items.size == b.items.size
      and (a.items.is_empty() or is_same_shape(a.items[0], b.items[0]))
    else => left is not :array(_) and right is not :array(_)
  }
}

fn is_same_kind(left: Bound, right: Bound) -> Bool {
  (left, right) is (:unbounded, :unbounded)
    | (:inclusive(_), :inclusive(_))
    | (:exclusive(_), :exclusive(_))
}

// Whether two values have no parts and are equal.
fn is_same_leaf(left: Value, right: Value, value_type: Type) -> Bool {
  match (left, right) {
    (:null, :null) | (:empty_range, :empty_range) => true
    (:boolean(a), :boolean(b)) => a == b
    (:integer(a), :integer(b)) => a == b
    (:float4(a), :float4(b)) => a == b or (a.is_nan() and b.is_nan())
    (:float8(a), :float8(b)) => a == b or (a.is_nan() and b.is_nan())
    (:numeric(a), :numeric(b)) => a.equals(b)
    (:text(a), :text(b)) =>
      a == b or values.unpadded(a, value_type) == values.unpadded(b, value_type)
    (:bytea(a), :bytea(b)) => a == b
    (:uuid(a), :uuid(b)) => a == b
    (:date(a), :date(b)) | (:timestamp(a), :timestamp(b)) | (:timestamptz(a), :timestamptz(b)) =>
      a == b
    else => false
  }
}

// Every difference inside a declared value has a name.
pub proof fn has_name(
  mismatch: Mismatch,
  skipped: Int,
  left: Value,
  right: Value,
  compared_as: Type,
  outer: Type,
) {
  require 0 <= skipped <= mismatch.path.size
  require leads_to(mismatch, skipped, left, right, compared_as)
  require values.is_declared(left, outer) or values.is_declared(right, outer)
  decreases mismatch.path.size - skipped
  claim paths.name_in(outer, mismatch.path[skipped..]) is not none

  step = mismatch.path.get(skipped) else return
  if part_at(left, step) is some(a)
      and part_at(right, step) is some(b)
      and paths.follow(outer, step) is some((_, inner)) {
    has_name(mismatch, skipped + 1, a, b, type_after(compared_as, step), inner)
  }
}

// So arrays of different shapes always differ, and reporting them whole makes no rows unequal.
proof fn equal_values_have_one_shape(left: Value, right: Value, value_type: Type) {
  decreases values.weight(left)
  claim if are_equal(left, right, value_type) { values.shape_of(left) == values.shape_of(right) }

  if left is :array(a)
      and right is :array(b)
      and a.items is [ours, ..]
      and b.items is [theirs, ..] {
    equal_values_have_one_shape(ours, theirs, value_type)
  }
}

pub proof fn equals_itself(value: Value, value_type: Type) {
  decreases values.weight(value)
  claim are_equal(value, value, value_type)

  if value is :array(array) {
    prove every item in array.items { are_equal(item, item, value_type) } by {
      equals_itself(item, value_type)
    }
  }

  if value is :record(parts) {
    prove every at in 0..parts.size {
      are_equal(parts[at], parts[at], types.field_of(value_type, at))
    } by {
      equals_itself(parts[at], types.field_of(value_type, at))
    }
  }

  if value is :range(range) {
    inner = types.bound_of(value_type)
    if range.lower is :inclusive(bound) | :exclusive(bound) { equals_itself(bound, inner) }
    if range.upper is :inclusive(bound) | :exclusive(bound) { equals_itself(bound, inner) }
  }
}
