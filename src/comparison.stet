// Finds where two rows' values differ. equality.stet defines the terms of its claims.

import ./equality {
  adds_only_inside, are_equal, are_equal_rows, differences, differences_in_parts, leads_to, places,
}
import ./paths { Step }
import ./types { Field, Type }
import ./values { Bound, Value }

// The values that two rows have at one place.
pub data Mismatch { path: List<Step>, left: Value, right: Value }

// Whether the spaces at the end of a `char` can make a difference. Any other space always can.
pub type Padding = ignored | counted

// Returns each place where the rows differ, in the order that they're written. A place is as deep
// as the two values have the same shape, so arrays that differ in any dimension are one mismatch.
pub fn mismatches(
  left: [Value],
  right: [Value],
  columns: [Field],
  padding: Padding,
) -> List<Mismatch> {
  spec row_type = Type.record(columns)

  require left.size == right.size
  claim result.is_empty() == are_equal_rows(left, right, columns, padding)
  claim every mismatch in result {
    leads_to(mismatch, 0, :record(left), :record(right), row_type, padding)
  }

  claim every mismatch in result { mismatch.path is [:field(_), ..] }
  claim identical(places(result), differences(:record(left), :record(right), row_type, [], padding))

  var path = List<Step>(), found = List<Mismatch>()
  for index in 0..left.size {
    invariant identical(
      places(found),
      differences_in_parts(left, right, row_type, none, [], index, padding),
    )

    compare(
      left[index],
      right[index],
      types.type_at(columns, index),
      padding,
      :field(index),
      edit path,
      edit found,
    )
  }

  found
}

// Whether two values of a type have no mismatch, apart from padding.
pub fn is_same(left: Value, right: Value, value_type: Type) -> Bool {
  claim result == are_equal(left, right, value_type, Padding.ignored)

  var path = List<Step>(), found = List<Mismatch>()
  compare(left, right, value_type, Padding.ignored, :field(0), edit path, edit found)
  found.is_empty()
}

// Compares the values that are one `step` on from `path`.
fn compare(
  left: Value,
  right: Value,
  value_type: Type,
  padding: Padding,
  step: Step,
  edit path: List<Step>,
  edit found: List<Mismatch>,
) {
  decreases values.weight(left)
  claim if are_equal(left, right, value_type, padding) {
    found.size == old found.size
  } else {
    found.size > old found.size
  }

  claim path == old path
  claim adds_only_inside(found, old found, path + [step], left, right, value_type, padding)
  claim identical(
    places(found),
    places(old found) + differences(left, right, value_type, path + [step], padding),
  )

  proof equality.equal_values_have_one_shape(left, right, value_type, padding)
  path.push(step)
  match (left, right) {
    (:array(a), :array(b)) if is_same_shape(left, right) => {
      for index in 0..a.items.size {
        invariant path == old path + [step]
        invariant (found.size == old found.size)
          == every done in 0..index { are_equal(a.items[done], b.items[done], value_type, padding) }

        invariant identical(
          places(found),
          places(old found) + differences_in_parts(
            a.items, b.items, value_type, a.first_index, path, index, padding,
          ),
        )

        subscript = Step.subscript(Int(a.first_index) + index)
        compare(
          a.items[index],
          b.items[index],
          value_type,
          padding,
          subscript,
          edit path,
          edit found,
        )
      }
    }
    (:record(a), :record(b)) if a.size == b.size => {
      fields = value_type.fields()
      for index in 0..a.size {
        invariant path == old path + [step]
        invariant identical(
          places(found),
          places(old found) + differences_in_parts(a, b, value_type, none, path, index, padding),
        )

        compare(
          a[index],
          b[index],
          types.type_at(fields, index),
          padding,
          :field(index),
          edit path,
          edit found,
        )
      }
    }
    (:range(a), :range(b)) if is_same_kind(a.lower, b.lower) and is_same_kind(a.upper, b.upper) => {
      if a.lower.value() is some(x) and b.lower.value() is some(y) {
        compare(x, y, value_type.bound(), padding, :lower, edit path, edit found)
      }

      if a.upper.value() is some(x) and b.upper.value() is some(y) {
        compare(x, y, value_type.bound(), padding, :upper, edit path, edit found)
      }
    }
    else => if not is_same_leaf(left, right, value_type, padding) {
      found.push(Mismatch { path, left, right })
    }
  }

  _ = path.pop()
}

// Whether two values have as many dimensions, each with the same size and first subscript. All of a
// decoded array's items have one shape, so the first stands for the rest.
fn is_same_shape(left: Value, right: Value) -> Bool {
  decreases values.weight(left)
  claim result == (values.shape_of(left) == values.shape_of(right))

  match (left, right) {
    (:array(a), :array(b)) => a.first_index == b.first_index
      and a.items.size == b.items.size
      and (a.items.is_empty() or is_same_shape(a.items[0], b.items[0]))
    else => left is not :array(_) and right is not :array(_)
  }
}

fn is_same_kind(left: Bound, right: Bound) -> Bool {
  (left, right) is (:unbounded, :unbounded)
    | (:inclusive(_), :inclusive(_))
    | (:exclusive(_), :exclusive(_))
}

// Whether two values have no parts and are equal.
fn is_same_leaf(left: Value, right: Value, value_type: Type, padding: Padding) -> Bool {
  match (left, right) {
    (:null, :null) | (:empty_range, :empty_range) => true
    (:boolean(a), :boolean(b)) => a == b
    (:integer(a), :integer(b)) => a == b
    (:float4(a), :float4(b)) => a == b or (a.is_nan() and b.is_nan())
    (:float8(a), :float8(b)) => a == b or (a.is_nan() and b.is_nan())
    (:numeric(a), :numeric(b)) => a.equals(b)
    (:text(a), :text(b)) => a == b
      or (padding is :ignored and values.unpadded(a, value_type) == values.unpadded(b, value_type))
    (:bytea(a), :bytea(b)) => a == b
    (:uuid(a), :uuid(b)) => a == b
    (:date(a), :date(b)) | (:timestamp(a), :timestamp(b)) | (:timestamptz(a), :timestamptz(b)) =>
      a == b
    else => false
  }
}
