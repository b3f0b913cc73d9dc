// Finds the first number or time in a row that its type's modifier would make the database round or
// refuse. Its path is built on the way out, so a good row pays nothing for that.

import ./fault { Problem }
import ./loadable
import ./paths { Step }
import ./types { Field, Scalar, Type }
import ./values { Value }

// `path` leads to the misfit from the value that was checked.
pub data Misfit { problem: Problem, path: List<Step> = [] }

// Checks a row's values, or a record's.
pub fn check_fields(parts: [Value], fields: [Field]) fails Misfit {
  require parts.size == fields.size
  decreases (values.weight(:record(parts)), 0, 0)
  claim succeeds == loadable.survives_modifiers(:record(parts), :record(fields))
  claim if fails Misfit(found) { paths.name_in(:record(fields), found.path) is not none }

  for index, part in parts { check_part(part, fields[index].field_type, :field(index)) }
}

fn check_part(part: Value, part_type: Type, step: Step) fails Misfit {
  decreases (values.weight(part), 2, 0)
  claim succeeds == loadable.survives_modifiers(part, part_type)
  claim if fails Misfit(found) {
    found.path.first() == step and paths.name_in(part_type, found.path[1..]) is not none
  }

  check_value(part, part_type) catch inner { fail Misfit { ..inner, path: [step] + inner.path } }
}

fn check_value(value: Value, value_type: Type) fails Misfit {
  decreases (values.weight(value), 1, types.weight(value_type))
  claim succeeds == loadable.survives_modifiers(value, value_type)
  claim if fails Misfit(found) { paths.name_in(value_type, found.path) is not none }

  match (value, value_type) {
    (_, :array(element_type)) => check_value(value, element_type)
    (:array(array), _) => {
      for index, item in array.items {
        check_part(item, value_type, :subscript(Int(array.first_index) + index))
      }
    }
    (_, :scalar(scalar)) => check_scalar(value, scalar) catch problem { fail Misfit { problem } }
    (:record(parts), :record(fields)) if parts.size == fields.size => check_fields(parts, fields)
    (:range(range), :range(bound_type, _)) => {
      if range.lower.value() is some(lower) { check_part(lower, bound_type, :lower) }
      if range.upper.value() is some(upper) { check_part(upper, bound_type, :upper) }
    }
    else => {}
  }
}

fn check_scalar(value: Value, scalar: Scalar) fails Problem {
  match (value, scalar) {
    (:numeric(number), :numeric(some(modifier))) => number.check_modifier(modifier)
    (:timestamp(time) | :timestamptz(time), :timestamp(_, places)) => time.check_precision(places)
    else => {}
  }
}
