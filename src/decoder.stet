// Peels a row's layers, from the outside in, into typed values.
//
// Each layer reports a fault by its offset in the text that it was given. On the way out, each
// enclosing layer turns that into an offset in its own text, so a good row pays nothing for it. In
// the same way, `path` is left at the value that failed.
//
// Each reader claims that it gives what meaning.stet says, and fails where that says nothing. The
// claims about `is_declared` and `goes_inside` show that every path can be given a name.

import ./array_text { Dimension }
import ./binary
import ./calendar
import ./copy_text
import ./cursor { Token }
import ./fault { Fault, Problem }
import ./grammar
import ./meaning
import ./numbers
import ./paths { Step }
import ./quoting
import ./range_text { Side }
import ./ranges
import ./record_text
import ./types { Field, Scalar, Spacing, Type }
import ./values { Array, Bound, Range, Value }

// `offset` counts bytes from 0, in the row as it was passed in. `path` names the value that's at
// fault, and is empty if the problem is the row's number of fields.
pub data RowError { problem: Problem, offset: Size, path: Text }

pub fn decode(columns: [Field], row: [u8]) -> List<Value> fails RowError {
  var path = List<Step>()
  read_row(columns, row, edit path) catch found {
    fail RowError { problem: found.problem, offset: found.offset, path: paths.text(columns, path) }
  }
}

// Returns an error at the start of a column's field, in a row that decodes.
pub fn error_at_column(columns: [Field], row: [u8], index: Size, problem: Problem) -> RowError {
  proved require index < columns.size and meaning.of_row(row, columns) is not none
  claim result.problem == problem and result.path == columns[index].name
  claim result.offset == grammar.start_of_field(grammar.line_of(row), index)

  tokens = copy_text.split(row, columns.size) catch _ { panic("it has a field for each column") }
  prove every at in 0..tokens.size {
    tokens[at].start == grammar.start_of_field(grammar.line_of(row), at)
  }

  RowError { problem, offset: tokens[index].start, path: columns[index].name }
}

fn read_row(columns: [Field], row: [u8], edit path: List<Step>) -> List<Value> fails Fault {
  spec line = grammar.line_of(row)

  claim identical(meaning.of_row(row, columns), if succeeds { some(result) } else { none })
  claim if fails Fault(found) and grammar.is_flaw(found.problem) {
    grammar.is_first_flaw(line, found.problem, found.offset)
  }

  claim if succeeds { values.is_declared(:record(result), :record(columns)) }
  claim if succeeds {
    path == old path
  } else {
    paths.goes_inside(path, old path, :record(columns))
  }

  claim if fails Fault(found) { found.offset <= line.size }

  var fields = List<Value>()
  fields.reserve(columns.size)
  tokens = copy_text.split(row, columns.size) catch miscount {
    // A flaw may have taken a tab's place, so it says more about where the damage is.
    (flaw, column) = copy_text.first_flaw(row, columns.size) else fail miscount
    path.push(:field(column))
    fail flaw
  }

  for index, token in tokens {
    invariant if tokens.get(index) is some(next) {
      grammar.size_to_flaw(line) == next.start + grammar.size_to_flaw(line[next.start..])
    }

    invariant fields.size == index
    invariant every at, value in fields {
      identical(meaning.of_column(tokens[at].text, columns[at].field_type), some(value))
    }

    invariant every at, value in fields { values.is_declared(value, columns[at].field_type) }

    proof grammar.flaws_by_field(line[token.start..])
    path.push(:field(index))
    value = read_column(token.text, columns[index].field_type, edit path) catch inner {
      prove meaning.each_column(grammar.line_fields(line), columns)[index] is none
      fail inner.after(token.start)
    }

    fields.push(value)
    _ = path.pop()
  }

  fields
}

fn read_column(field: [u8], value_type: Type, edit path: List<Step>) -> Value fails Fault {
  claim identical(meaning.of_column(field, value_type), if succeeds { some(result) } else { none })
  claim if succeeds { grammar.size_to_flaw(field) == field.size }
  claim if fails Fault(found) and grammar.is_flaw(found.problem) {
    grammar.is_first_flaw(field, found.problem, found.offset)
  }

  // This stays outside the `catch`, since its faults already have their offsets in `field`.
  content = copy_text.unescape(field)
  read_value(content, value_type, edit path) catch inner {
    fail Fault { ..inner, offset: copy_text.locate(field, inner.offset) }
  }
}

// Reads a part of an array, a record or a range, where `content` is what `token` spells.
fn read_part(
  token: Token,
  take content: List<u8>?,
  part_type: Type,
  step: Step,
  edit path: List<Step>,
) -> Value fails Fault {
  proved require token.end() <= Size.largest()
  decreases (types.weight(part_type), 1, 0)
  claim identical(meaning_of(content, part_type), if succeeds { some(result) } else { none })
  claim if fails Fault(found) { not grammar.is_flaw(found.problem) }
  claim if succeeds { values.is_declared(result, part_type) }
  claim if succeeds {
    path == old path
  } else {
    paths.goes_inside(path, old path + [step], part_type)
  }

  path.push(step)
  value = read_value(content, part_type, edit path) catch inner {
    fail Fault { ..inner, offset: quoting.locate(token.text, inner.offset) }.after(token.start)
  }

  _ = path.pop()
  value
}

spec fn meaning_of(content: [u8]?, value_type: Type) -> Value? {
  if content is some(text) { meaning.of_text(text, value_type) } else { :null }
}

fn read_value(take content: List<u8>?, value_type: Type, edit path: List<Step>) -> Value
    fails Fault {
  decreases (types.weight(value_type), 0, 0)

  claim identical(meaning_of(content, value_type), if succeeds { some(result) } else { none })

  // Only the row's own layer finds flaws.
  claim if fails Fault(found) { not grammar.is_flaw(found.problem) }
  claim if succeeds { values.is_declared(result, value_type) }
  claim if succeeds { path == old path } else { paths.goes_inside(path, old path, value_type) }

  text = take content else return :null
  match value_type {
    :scalar(scalar) => read_scalar(text, scalar)
    :array(element_type) => {
      layout = array_text.split(text)
      :array(read_array(layout.dimensions, layout.elements, element_type, edit path))
    }
    :record(fields) => :record(read_record(text, fields, edit path))
    :range(bound_type, spacing) => read_range(text, bound_type, spacing, edit path)
  }
}

pub fn read_scalar(take text: List<u8>, scalar: Scalar) -> Value fails Fault {
  claim if fails Fault(found) { not grammar.is_flaw(found.problem) }
  claim if succeeds { result is not :null | :array(_) | :record(_) | :range(_) }
  claim if scalar is :text | :char { succeeds and result is :text(bytes) and bytes == text }

  match scalar {
    :boolean => :boolean(binary.read_boolean(text))
    :int2 => :integer(numbers.read_integer(text, i16.min_value(), i16.max_value()))
    :int4 => :integer(numbers.read_integer(text, i32.min_value(), i32.max_value()))
    :int8 => :integer(numbers.read_integer(text, Int.min_value(), Int.max_value()))
    :float4 => :float4(numbers.read_float4(text))
    :float8 => :float8(numbers.read_float8(text))
    :numeric(_) => :numeric(numbers.read_numeric(text))
    :text | :char => :text(text)
    :bytea => :bytea(binary.read_bytea(text))
    :uuid => :uuid(binary.read_uuid(text))
    :date => :date(calendar.read_date(text))
    :timestamp(:without_zone, _) => :timestamp(calendar.read_timestamp(text, :without_zone))
    :timestamp(:with_zone, _) => :timestamptz(calendar.read_timestamp(text, :with_zone))
  }
}

fn read_array(
  dimensions: [Dimension],
  elements: [Token],
  element_type: Type,
  edit path: List<Step>,
) -> Array fails Fault {
  spec extents = array_text.extents_of(dimensions)
  spec texts = cursor.texts(elements)

  proved require dimensions.is_empty() or array_text.fills(elements.size, dimensions)
  proved require every token in elements { token.end() <= Size.largest() }
  decreases (types.weight(element_type), 2, dimensions.size)
  claim identical(
    meaning.of_array(extents, texts, element_type),
    if succeeds { some(Value.array(result)) } else { none },
  )
  claim if fails Fault(found) { not grammar.is_flaw(found.problem) }
  claim if succeeds { values.is_declared(:array(result), element_type) }
  claim if succeeds { path == old path } else { paths.goes_inside(path, old path, element_type) }

  outer = dimensions.first()
    else return Array { first_index: array_text.default_first_index, items: [] }

  var items = List<Value>()
  items.reserve(outer.size)
  if dimensions.size == 1 {
    for index, token in elements {
      invariant items.size == index
      invariant every at, item in items {
        identical(meaning.of_element(texts[at], element_type), some(item))
      }

      invariant every item in items { values.is_declared(item, types.element_of(element_type)) }

      step = Step.subscript(Int(outer.first_index) + index)
      items.push(
        read_part(token, array_text.read_element(token.text), element_type, step, edit path)
      )
    }
  } else {
    proof array_text.divides_evenly(elements.size, dimensions)
    width = elements.size / outer.size
    for index in 0..outer.size {
      invariant items.size == index
      invariant every at, item in items {
        identical(
          meaning.of_array(extents[1..], meaning.share(texts, at, outer.size), element_type),
          some(item),
        )
      }

      invariant every item in items { values.is_declared(item, types.element_of(element_type)) }

      inner = elements[index * width..(index + 1) * width]
      prove cursor.texts(inner) == meaning.share(texts, index, outer.size)
      prove array_text.extents_of(dimensions[1..]) == extents[1..]
      path.push(:subscript(Int(outer.first_index) + index))
      items.push(:array(read_array(dimensions[1..], inner, element_type, edit path)))
      _ = path.pop()
    }
  }

  Array { first_index: outer.first_index, items }
}

fn read_record(text: [u8], fields: [Field], edit path: List<Step>) -> List<Value> fails Fault {
  decreases (types.weight(:record(fields)) - 1, 3, 0)
  claim identical(
    meaning.of_text(text, :record(fields)),
    if succeeds { some(Value.record(result)) } else { none },
  )
  claim if fails Fault(found) { not grammar.is_flaw(found.problem) }
  claim if succeeds { values.is_declared(:record(result), :record(fields)) }
  claim if succeeds { path == old path } else { paths.goes_inside(path, old path, :record(fields)) }

  var parts = List<Value>()
  parts.reserve(fields.size)
  tokens = record_text.split(text, fields.size)
  for index, token in tokens {
    invariant parts.size == index
    invariant every at, part in parts {
      identical(meaning.of_field(tokens[at].text, fields[at].field_type), some(part))
        and values.is_declared(part, fields[at].field_type)
    }

    content = record_text.read_field(token.text)
    parts.push(read_part(token, content, fields[index].field_type, :field(index), edit path))
  }

  parts
}

fn read_range(text: [u8], bound_type: Type, spacing: Spacing, edit path: List<Step>) -> Value
    fails Fault {
  decreases (types.weight(bound_type), 3, 0)
  claim identical(
    meaning.of_range(text, bound_type, spacing),
    if succeeds { some(result) } else { none },
  )
  claim if fails Fault(found) { not grammar.is_flaw(found.problem) }
  claim if succeeds { values.is_declared(result, :range(bound_type, spacing)) }
  claim if succeeds {
    path == old path
  } else {
    paths.goes_inside(path, old path, :range(bound_type, spacing))
  }

  (lower, upper) = range_text.split(text) else return :empty_range
  range = Range {
    lower: read_bound(lower, bound_type, :lower, edit path),
    upper: read_bound(upper, bound_type, :upper, edit path),
  }

  ranges.normalize(range, bound_type, spacing) catch problem {
    fail Fault { problem, offset: text.skip(0, cursor.spaces) }
  }
}

fn read_bound(side: Side, bound_type: Type, step: Step, edit path: List<Step>) -> Bound
    fails Fault {
  proved require side.token.end() <= Size.largest()
  decreases (types.weight(bound_type), 2, 0)
  claim identical(
    meaning.of_bound(side.for_claims(), bound_type),
    if succeeds { some(result) } else { none },
  )
  claim if fails Fault(found) { not grammar.is_flaw(found.problem) }
  claim if succeeds and result is :inclusive(value) | :exclusive(value) {
    values.is_declared(value, bound_type)
  }

  claim if succeeds {
    path == old path
  } else {
    paths.goes_inside(path, old path + [step], bound_type)
  }

  content = record_text.read_field(side.token.text) else return :unbounded
  value = read_part(side.token, content, bound_type, step, edit path)
  if side.is_inclusive { :inclusive(value) } else { :exclusive(value) }
}
