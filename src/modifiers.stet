// Finds the first number or time in a row that its type's modifier would make the database round or
// refuse. As in the decoder, `path` is left at the value that failed.

import ./fault { Problem }
import ./loadable
import ./paths { Step }
import ./types { Field, Type }
import ./values { Value }

// Checks a row's values, or a record's.
pub fn check_fields(parts: [Value], fields: [Field], edit path: List<Step>) fails Problem {
  require parts.size == fields.size
  decreases (values.weight(:record(parts)), 0, 0)
  claim succeeds == loadable.survives_modifiers(:record(parts), :record(fields))
  claim if succeeds { path == old path } else { paths.goes_inside(path, old path, :record(fields)) }

  for index, part in parts {
    check_part(part, fields[index].field_type, :field(index), edit path)
  }
}

fn check_part(part: Value, part_type: Type, step: Step, edit path: List<Step>) fails Problem {
  decreases (values.weight(part), 2, 0)
  claim succeeds == loadable.survives_modifiers(part, part_type)
  claim if succeeds {
    path == old path
  } else {
    paths.goes_inside(path, old path + [step], part_type)
  }

  path.push(step)
  check_value(part, part_type, edit path)
  _ = path.pop()
}

fn check_value(value: Value, value_type: Type, edit path: List<Step>) fails Problem {
  decreases (values.weight(value), 1, types.weight(value_type))
  claim succeeds == loadable.survives_modifiers(value, value_type)
  claim if succeeds { path == old path } else { paths.goes_inside(path, old path, value_type) }

  match (value, value_type) {
    (_, :array(element_type)) => check_value(value, element_type, edit path)
    (:numeric(number), :scalar(:numeric(some(modifier)))) => number.check_modifier(modifier)
    (:timestamp(time) | :timestamptz(time), :scalar(:timestamp(_, precision))) =>
      time.check_precision(precision)
    (:array(array), _) => {
      for index, item in array.items {
        check_part(item, value_type, :subscript(Int(array.first_index) + index), edit path)
      }
    }
    (:record(parts), :record(fields)) if parts.size == fields.size =>
      check_fields(parts, fields, edit path)
    (:range(range), :range(bound_type, _)) => {
      if range.lower.value() is some(lower) { check_part(lower, bound_type, :lower, edit path) }
      if range.upper.value() is some(upper) { check_part(upper, bound_type, :upper, edit path) }
    }
    else => {}
  }
}
