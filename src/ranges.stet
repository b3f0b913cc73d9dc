// Puts a range in the one form in which the database stores it.

import ./calendar
import ./comparison
import ./fault { Problem }
import ./types { Spacing, Type }
import ./values { Range, Value }

// Returns the value of a range that was written with these bounds.
pub fn normalize(take range: Range, bound_type: Type, spacing: Spacing) -> Value fails Problem {
  if is_empty(range) { return :empty_range }
  if spacing is :continuous { return :range(range) }

  if range.lower is :exclusive(bound) and successor(bound, bound_type) is some(next) {
    range.lower = :inclusive(next)
  }

  if range.upper is :inclusive(bound) and successor(bound, bound_type) is some(next) {
    range.upper = :exclusive(next)
  }

  if is_empty(range) { :empty_range } else { :range(range) }
}

fn is_empty(range: Range) -> Bool fails Problem {
  (:inclusive(lower) | :exclusive(lower)) = range.lower else return false
  (:inclusive(upper) | :exclusive(upper)) = range.upper else return false
  if is_less(upper, lower) == true { fail :reversed_range }

  is_one_point = if is_less(lower, upper) is some(is_rising) {
    not is_rising
  } else {
    comparison.mismatches([lower], [upper]).is_empty()
  }

  is_one_point and (range.lower is :exclusive(_) or range.upper is :exclusive(_))
}

// Returns none for a type whose order isn't known here, as that of text depends on its collation.
fn is_less(left: Value, right: Value) -> Bool? {
  match (left, right) {
    (:integer(a), :integer(b)) => a < b
    (:float4(a), :float4(b)) => is_less_float(a, b)
    (:float8(a), :float8(b)) => is_less_float(a, b)
    (:numeric(a), :numeric(b)) => a.is_less(b)
    (:date(a), :date(b)) | (:timestamp(a), :timestamp(b)) | (:timestamptz(a), :timestamptz(b)) =>
      a.is_less(b)
    else => none
  }
}

fn is_less_float(left: F64, right: F64) -> Bool {
  left < right or (right.is_nan() and not left.is_nan())
}

// Returns the next value after a discrete range's bound, or none if the bound is an infinity.
fn successor(bound: Value, bound_type: Type) -> Value? fails Problem {
  match (bound, bound_type) {
    (:integer(number), :scalar(:int4)) => :integer(next_up_to(number, i32.max_value()))
    (:integer(number), _) => :integer(next_up_to(number, Int.max_value()))
    (:date(:finite(day)), _) => :date(:finite(next_up_to(day, calendar.last_day)))
    else => none
  }
}

fn next_up_to(number: Int, last: Int) -> Int fails Problem {
  if number >= last { fail :out_of_range }
  number + 1
}
