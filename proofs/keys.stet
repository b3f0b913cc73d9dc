// Lemmas that two keys have the same bytes just when their values are equal. Each allows for any
// bytes that follow, so it also shows that one value's bytes never run into the next one's.

import ../src/comparison { Padding }
import ../src/equality
import ../src/key_bytes {
  Outline, bound_bytes, fields_bytes, inner_bytes, items_bytes, number_bytes, outline_bytes,
  outline_of, value_bytes,
}
import ../src/numbers
import ../src/types { Field, Type }
import ../src/values { Bound, Value }

pub proof fn same_fields(
  a: [Value],
  b: [Value],
  fields: [Field],
  from: Int,
  after_a: [u8],
  after_b: [u8],
) {
  spec are_equal = a.size == b.size and every at in 0..a.size {
    equality.are_equal(a[at], b[at], types.field_of(:record(fields), from + at), Padding.ignored)
  }

  decreases (a.sum(part => values.weight(part)), 1)

  claim (fields_bytes(a, fields, from) + after_a == fields_bytes(b, fields, from) + after_b)
    == (are_equal and after_a == after_b)

  if not a.is_empty() and not b.is_empty() {
    same_value(
      a[0],
      b[0],
      types.field_of(:record(fields), from),
      fields_bytes(a[1..], fields, from + 1) + after_a,
      fields_bytes(b[1..], fields, from + 1) + after_b,
    )
    same_fields(a[1..], b[1..], fields, from + 1, after_a, after_b)
  }
}

proof fn same_items(a: [Value], b: [Value], outer: Type, after_a: [u8], after_b: [u8]) {
  spec are_equal = a.size == b.size
    and every at in 0..a.size { equality.are_equal(a[at], b[at], outer, Padding.ignored) }

  decreases (a.sum(item => values.weight(item)), 1)

  claim (items_bytes(a, outer) + after_a == items_bytes(b, outer) + after_b)
    == (are_equal and after_a == after_b)

  if not a.is_empty() and not b.is_empty() {
    same_value(
      a[0],
      b[0],
      outer,
      items_bytes(a[1..], outer) + after_a,
      items_bytes(b[1..], outer) + after_b,
    )
    same_items(a[1..], b[1..], outer, after_a, after_b)
  }
}

proof fn same_value(a: Value, b: Value, declared: Type, after_a: [u8], after_b: [u8]) {
  decreases (values.weight(a), 0)
  claim (value_bytes(a, declared) + after_a == value_bytes(b, declared) + after_b)
    == (equality.are_equal(a, b, declared, Padding.ignored) and after_a == after_b)

  same_outline(
    outline_of(a, declared),
    outline_of(b, declared),
    inner_bytes(a, declared) + after_a,
    inner_bytes(b, declared) + after_b,
  )
  outlines_agree(a, b, declared)
  match (a, b) {
    (:array(x), :array(y)) => same_items(x.items, y.items, declared, after_a, after_b)
    (:record(x), :record(y)) => same_fields(x, y, declared.fields(), 0, after_a, after_b)
    (:range(x), :range(y)) => {
      inner = types.bound_of(declared)
      same_bound(
        x.lower,
        y.lower,
        inner,
        bound_bytes(x.upper, inner) + after_a,
        bound_bytes(y.upper, inner) + after_b,
      )
      same_bound(x.upper, y.upper, inner, after_a, after_b)
    }
    else => {}
  }
}

proof fn same_bound(a: Bound, b: Bound, inner: Type, after_a: [u8], after_b: [u8]) {
  decreases (key_bytes.bound_weight(a), 1)
  claim (bound_bytes(a, inner) + after_a == bound_bytes(b, inner) + after_b)
    == (equality.are_equal_bounds(a, b, inner, Padding.ignored) and after_a == after_b)

  if a is :inclusive(x) | :exclusive(x) and b is :inclusive(y) | :exclusive(y) {
    same_value(x, y, inner, after_a, after_b)
  }
}

proof fn outlines_agree(a: Value, b: Value, declared: Type) {
  claim (outline_of(a, declared) == outline_of(b, declared)) == match (a, b) {
    (:array(x), :array(y)) => x.first_index == y.first_index
    (:record(_), :record(_)) | (:range(_), :range(_)) => true
    else => equality.are_equal(a, b, declared, Padding.ignored)
  }

  if (a, b) is (:numeric(:finite(x)), :numeric(:finite(y))) { numbers.equal_by_magnitude(x, y) }
}

proof fn same_outline(a: Outline, b: Outline, after_a: [u8], after_b: [u8]) {
  claim (outline_bytes(a) + after_a == outline_bytes(b) + after_b)
    == (a == b and after_a == after_b)

  prove (outline_bytes(a) + after_a)[0] == a.tag and (outline_bytes(b) + after_b)[0] == b.tag

  spec rest_a = a.text + after_a
  spec rest_b = b.text + after_b
  same_number(
    a.number,
    b.number,
    number_bytes(a.text.size) + rest_a,
    number_bytes(b.text.size) + rest_b,
  )
  same_number(a.text.size, b.text.size, rest_a, rest_b)
}

proof fn same_number(a: Int, b: Int, after_a: [u8], after_b: [u8]) {
  require a >= 0, b >= 0
  decreases a
  claim (number_bytes(a) + after_a == number_bytes(b) + after_b) == (a == b and after_a == after_b)

  if a >= 128 and b >= 128 { same_number(a / 128, b / 128, after_a, after_b) }
}
