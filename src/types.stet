// The types of a table's columns. declarations.stet reads them from text.

import ./calendar { Zone }
import ./numbers { Modifier }

// A `char` holds text too, but the spaces at its end are only padding.
pub type Scalar =
  | boolean
  | int2
  | int4
  | int8
  | float4
  | float8
  | numeric(Modifier?)
  | text
  | char
  | bytea
  | uuid
  | date
  | timestamp(Zone, calendar.Precision)

// The database stores a discrete range as [low, high), however it was written.
pub type Spacing = discrete | continuous

// One array type stands for any number of dimensions, so an array's element is never an array.
pub type Type = scalar(Scalar) | array(Type) | record(List<Field>) | range(Type, Spacing)

// A name is kept as it was declared, with any quotes, so that a path can only be read one way.
pub data Field { name: Text, field_type: Type }

// Each lookup below gives text for a field or a bound that a type doesn't have. That only spares
// its callers a proof, and no answer depends on it, since a decoded value has no such part.
const undeclared: Type = :scalar(:text)

// The type of an array's elements, or else the type itself.
pub spec fn element_of(outer: Type) -> Type {
  claim result is not :array(_)

  if outer is :array(element) { element_of(element) } else { outer }
}

// The type of a record's field at `index`, in a record or in an array of them.
pub spec fn field_of(outer: Type, index: Int) -> Type {
  if element_of(outer) is :record(fields) and fields.get(index) is some(field) {
    field.field_type
  } else {
    :scalar(:text)
  }
}

// The type of a range's bounds, in a range or in an array of them.
pub spec fn bound_of(outer: Type) -> Type {
  if element_of(outer) is :range(bound, _) { bound } else { :scalar(:text) }
}

pub fn Type.element(self) -> read Type {
  claim result == element_of(self)

  if self is :array(inner) { inner.element() } else { self }
}

// Returns the fields of a record, or of an array of them. A range has none, even if its bounds are
// records, since the code that walks a value steps into those with `bound`.
pub fn Type.fields(self) -> [Field] {
  if @element() is :record(fields) { fields } else { [] }
}

pub fn Type.bound(self) -> read Type {
  if @element() is :range(bound, _) { bound } else { undeclared }
}

pub fn type_at(fields: [Field], index: Int) -> read Type {
  if fields.get(index) is some(field) { field.field_type } else { undeclared }
}

// The number of types in a type, including itself.
pub spec fn weight(outer: Type) -> Int {
  claim result >= 1

  1 + match outer {
    :scalar(_) => 0
    :array(inner) | :range(inner, _) => weight(inner)
    :record(fields) => fields.sum(field => weight(field.field_type))
  }
}

// Each record or range doubles the quotes inside it, so a row can't hold values even this deep.
pub const max_nesting = 32
