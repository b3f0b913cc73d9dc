// Names a place in a row, as in parts[2].shelf_life.upper.

import ./types { Field, Type }

// A step from a value to a part of it. A path's first step is a `field`, which is a column.
pub type Step = field(Size) | subscript(Int) | lower | upper

pub fn text(columns: [Field], path: [Step]) -> Text {
  var name = "", fields = columns
  for step in path {
    match step {
      :field(index) => {
        field = fields.get(index) else panic("a path follows the columns' types")
        if not name.is_empty() { name.push('.') }
        name.add(field.name)
        fields = next_fields(field.field_type)
      }
      :subscript(index) => name.add("[{index}]")
      :lower => name.add(".lower")
      :upper => name.add(".upper")
    }
  }

  name
}

// Returns the fields of the outermost record in a type.
fn next_fields(outer: Type) -> [Field] {
  match outer {
    :scalar(_) => []
    :array(inner) | :range(inner, _) => next_fields(inner)
    :record(fields) => fields
  }
}
