// Names a place in a row, as in parts[2].shelf_life.upper.

import ./types { Field, Type }

// A step from a value to a part of it. A path's first step is a `field`, which is a column.
pub type Step = field(Size) | subscript(Int) | lower | upper

pub fn text(columns: [Field], path: [Step]) -> Text {
  spec whole = name_in(:record(columns), path)

  proved require whole is not none
  claim never panics except ["deep recursion"]
  claim if path is [:field(_), ..] { whole == some(['.'] + result.bytes) }

  var name = "", fields = columns
  spec var outer = Type.record(columns)
  for at, step in path {
    invariant if whole is some(all) {
      fields == fields_in(outer)
        and name_in(outer, path[at..]) is some(rest)
        and if path is [:field(_), ..] {
          all == (if at == 0 { [] } else { ['.'] }) + name.bytes + rest
        }
    }

    invariant at > 0 or name.is_empty()

    proof fields_after(outer, step)
    spec outer = if follow(outer, step) is some((_, inner)) { inner } else { outer }
    match step {
      :field(index) => {
        field = fields[index]
        if at > 0 { name.push('.') }
        name.add(field.name)
        fields = outermost_fields(field.field_type)
      }
      :subscript(index) => name.add("[{index}]")
      :lower => name.add(".lower")
      :upper => name.add(".upper")
    }
  }

  name
}

// Returns the fields of the outermost record in a type. Unlike `Type.fields`, it looks inside a
// range, since `text` only follows the type at a `field` step, and not at `lower` or `upper`.
fn outermost_fields(outer: Type) -> [Field] {
  claim result == fields_in(outer)

  match outer {
    :scalar(_) => []
    :array(inner) | :range(inner, _) => outermost_fields(inner)
    :record(fields) => fields
  }
}

// What a path is called from inside a value of type `outer`, such as .shelf_life.upper, or none if
// the type has no such field or bound.
pub spec fn name_in(outer: Type, path: [Step]) -> [u8]? {
  step = path.first() else return some([])
  (name, inner) = try follow(outer, step)
  name + try name_in(inner, path[1..])
}

// A step's name, and the type that it leads to. An array's type doesn't say how many dimensions it
// has, so it counts as its element's, and a subscript may come anywhere.
pub spec fn follow(outer: Type, step: Step) -> ([u8], Type)? {
  match (types.element_of(outer), step) {
    (element, :subscript(index)) => (['['] + signed_decimal(index) + [']'], element)
    (:record(fields), :field(index)) if index < fields.size =>
      (['.'] + fields[index].name.bytes, fields[index].field_type)
    (:range(bound, _), :lower) => (".lower".bytes, bound)
    (:range(bound, _), :upper) => (".upper".bytes, bound)
    else => none
  }
}

spec fn fields_in(outer: Type) -> [Field] {
  match outer {
    :scalar(_) => []
    :array(inner) | :range(inner, _) => fields_in(inner)
    :record(fields) => fields
  }
}

proof fn fields_after(outer: Type, step: Step) {
  claim if follow(outer, step) is some((name, inner)) {
    match step {
      :field(index) => fields_in(outer).get(index) is some(field)
        and name == ['.'] + field.name.bytes
        and inner == field.field_type
      :subscript(index) => name == ['['] + signed_decimal(index) + [']']
      :lower => name == ".lower".bytes
      :upper => name == ".upper".bytes
    } and (step is :field(_) or fields_in(inner) == fields_in(outer))
  }

  if outer is :array(element) { fields_after(element, step) }
}

// Whether `path` is `start`, and then steps that have names inside a value of type `outer`.
pub spec fn goes_inside(path: [Step], start: [Step], outer: Type) -> Bool {
  start.is_prefix_of(path) and name_in(outer, path[start.size..]) is not none
}
