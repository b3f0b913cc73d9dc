// Lemmas that two keys have the same bytes just when their values are equal. Each allows for any
// bytes that follow, so it also shows that one value's bytes never run into the next one's.

import ../src/comparison
import ../src/key_bytes {
  Outline, bound_bytes, inner_bytes, number_bytes, outline_bytes, outline_of, parts_bytes,
  value_bytes,
}
import ../src/numbers
import ../src/types
import ../src/values { Bound, Value }

pub proof fn same_parts(a: [Value], b: [Value], after_a: [u8], after_b: [u8]) {
  decreases (a.sum(part => values.weight(part)), 1)
  claim (parts_bytes(a) + after_a == parts_bytes(b) + after_b)
    == (comparison.are_equal_rows(a, b, []) and after_a == after_b)

  if not a.is_empty() and not b.is_empty() {
    same_value(a[0], b[0], parts_bytes(a[1..]) + after_a, parts_bytes(b[1..]) + after_b)
    same_parts(a[1..], b[1..], after_a, after_b)
  }
}

proof fn same_value(a: Value, b: Value, after_a: [u8], after_b: [u8]) {
  decreases (values.weight(a), 0)
  claim (value_bytes(a) + after_a == value_bytes(b) + after_b)
    == (comparison.are_equal(a, b, types.undeclared) and after_a == after_b)

  same_outline(outline_of(a), outline_of(b), inner_bytes(a) + after_a, inner_bytes(b) + after_b)
  outlines_agree(a, b)
  match (a, b) {
    (:array(x), :array(y)) => same_parts(x.items, y.items, after_a, after_b)
    (:record(x), :record(y)) => same_parts(x, y, after_a, after_b)
    (:range(x), :range(y)) => {
      same_bound(x.lower, y.lower, bound_bytes(x.upper) + after_a, bound_bytes(y.upper) + after_b)
      same_bound(x.upper, y.upper, after_a, after_b)
    }
    else => {}
  }
}

proof fn same_bound(a: Bound, b: Bound, after_a: [u8], after_b: [u8]) {
  decreases (key_bytes.bound_weight(a), 1)
  claim (bound_bytes(a) + after_a == bound_bytes(b) + after_b)
    == (comparison.are_equal_bounds(a, b, types.undeclared) and after_a == after_b)

  if a is :inclusive(x) | :exclusive(x) and b is :inclusive(y) | :exclusive(y) {
    same_value(x, y, after_a, after_b)
  }
}

proof fn outlines_agree(a: Value, b: Value) {
  claim (outline_of(a) == outline_of(b)) == match (a, b) {
    (:array(x), :array(y)) => x.first_index == y.first_index
    (:record(_), :record(_)) | (:range(_), :range(_)) => true
    else => comparison.are_equal(a, b, types.undeclared)
  }

  if (a, b) is (:numeric(:finite(x)), :numeric(:finite(y))) { numbers.equal_by_magnitude(x, y) }
}

proof fn same_outline(a: Outline, b: Outline, after_a: [u8], after_b: [u8]) {
  claim (outline_bytes(a) + after_a == outline_bytes(b) + after_b)
    == (a == b and after_a == after_b)

  prove (outline_bytes(a) + after_a)[0] == a.tag and (outline_bytes(b) + after_b)[0] == b.tag

  spec rest_a = a.text + after_a
  spec rest_b = b.text + after_b
  same_number(
    a.number,
    b.number,
    number_bytes(a.text.size) + rest_a,
    number_bytes(b.text.size) + rest_b,
  )
  same_number(a.text.size, b.text.size, rest_a, rest_b)
}

proof fn same_number(a: Int, b: Int, after_a: [u8], after_b: [u8]) {
  require a >= 0, b >= 0
  decreases a
  claim (number_bytes(a) + after_a == number_bytes(b) + after_b) == (a == b and after_a == after_b)

  if a >= 128 and b >= 128 { same_number(a / 128, b / 128, after_a, after_b) }
}
