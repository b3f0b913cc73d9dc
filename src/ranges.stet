// Puts a range in the one form in which the database stores it.

import ./calendar
import ./comparison { Padding }
import ./equality
import ./fault { Problem }
import ./types { Spacing, Type }
import ./values { Bound, Range, Value }

// Returns the value of a range that was written with these bounds.
pub fn normalize(take range: Range, bound_type: Type, spacing: Spacing) -> Value fails Problem {
  // Only a range of numbers or times is ever refused or given other bounds.
  claim if fails { has_order(range.lower) or has_order(range.upper) }
  claim if succeeds and spacing is :continuous {
    identical(
      result,
      if is_open_point(range, bound_type) { Value.empty_range } else { Value.range(range) },
    )
  }

  // A range of integers or days neither gains nor loses a member.
  claim if succeeds
      and is_counted(range.lower, bound_type)
      and is_counted(range.upper, bound_type) {
    every number: Int {
      has_member(range, number) == (result is :range(stored) and has_member(stored, number))
    }
  }

  if is_empty(range, bound_type) { return :empty_range }
  if spacing is :continuous { return :range(range) }

  if range.lower is :exclusive(bound) and successor(bound, bound_type) is some(next) {
    range.lower = :inclusive(next)
  }

  if range.upper is :inclusive(bound) and successor(bound, bound_type) is some(next) {
    range.upper = :exclusive(next)
  }

  if is_empty(range, bound_type) { :empty_range } else { :range(range) }
}

spec fn has_order(bound: Bound) -> Bool {
  bound is :inclusive(value) | :exclusive(value)
    and value is :integer(_)
      | :float4(_)
      | :float8(_)
      | :numeric(_)
      | :date(_)
      | :timestamp(_)
      | :timestamptz(_)
}

// Whether a range's bounds are equal, and it doesn't include both.
spec fn is_open_point(range: Range, bound_type: Type) -> Bool {
  range.lower is :inclusive(lower) | :exclusive(lower)
    and range.upper is :inclusive(upper) | :exclusive(upper)
    and equality.are_equal(lower, upper, bound_type, Padding.ignored)
    and (range.lower, range.upper) is not (:inclusive(_), :inclusive(_))
}

// Whether a bound is absent, or is a finite date in a range of dates, or else an integer.
spec fn is_counted(bound: Bound, bound_type: Type) -> Bool {
  (:inclusive(value) | :exclusive(value)) = bound else return true
  if bound_type is :scalar(:date) { value is :date(:finite(_)) } else { value is :integer(_) }
}

spec fn has_member(range: Range, number: Int) -> Bool {
  is_above = match range.lower {
    :inclusive(:integer(low) | :date(:finite(low))) => number >= low
    :exclusive(:integer(low) | :date(:finite(low))) => number > low
    else => true
  }

  is_above and match range.upper {
    :inclusive(:integer(high) | :date(:finite(high))) => number <= high
    :exclusive(:integer(high) | :date(:finite(high))) => number < high
    else => true
  }
}

fn is_empty(range: Range, bound_type: Type) -> Bool fails Problem {
  (:inclusive(lower) | :exclusive(lower)) = range.lower else return false
  (:inclusive(upper) | :exclusive(upper)) = range.upper else return false
  if is_less(upper, lower) == true { fail :reversed_range }

  is_one_point = if is_less(lower, upper) is some(is_rising) {
    not is_rising
  } else {
    comparison.is_same(lower, upper, bound_type)
  }

  is_one_point and (range.lower is :exclusive(_) or range.upper is :exclusive(_))
}

// Returns none for a type whose order isn't known here, as that of text depends on its collation.
fn is_less(left: Value, right: Value) -> Bool? {
  match (left, right) {
    (:integer(a), :integer(b)) => a < b
    (:float4(a), :float4(b)) => a < b or (b.is_nan() and not a.is_nan())
    (:float8(a), :float8(b)) => a < b or (b.is_nan() and not a.is_nan())
    (:numeric(a), :numeric(b)) => a.is_less(b)
    (:date(a), :date(b)) | (:timestamp(a), :timestamp(b)) | (:timestamptz(a), :timestamptz(b)) =>
      a.is_less(b)
    else => none
  }
}

// Returns the next value after a discrete range's bound, or none if the bound is an infinity.
fn successor(bound: Value, bound_type: Type) -> Value? fails Problem {
  match (bound, bound_type) {
    (:integer(number), :scalar(:int4)) => :integer(next_up_to(number, i32.max_value()))
    (:integer(number), _) => :integer(next_up_to(number, Int.max_value()))
    (:date(:finite(day)), _) => :date(:finite(next_up_to(day, calendar.last_day)))
    else => none
  }
}

fn next_up_to(number: Int, last: Int) -> Int fails Problem {
  if number >= last { fail :out_of_range }
  number + 1
}
