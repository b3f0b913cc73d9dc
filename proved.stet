// Laws that involve both a layer's writer and its reader, and two about a `char`'s padding. Each
// calls the real functions. A `content` is none for a null, so no text is ever mistaken for one.
// The laws about whole rows are claims in rowlit.stet.

import ./proofs/layers
import ./src/array_text
import ./src/comparison
import ./src/copy_text
import ./src/decoder
import ./src/encoder
import ./src/loadable
import ./src/ranges
import ./src/record_text { Closer }
import ./src/types { Field, Scalar, Type }
import ./src/values { Array, Range, Value }

// A row's field ends where it was meant to, and reads back as what was written. It also has no line
// break.
pub fn column_reads_back(content: [u8]?, later: [u8]) -> Bool {
  require content is not some(bytes) or not bytes.has(0)
  require later is [] | ['\t', ..]
  claim succeeds and result

  var field = List<u8>()
  copy_text.add_field(edit field, content)
  if content is some(bytes) {
    proof layers.escaped_reads_back(bytes)
    proof layers.escaped_is_one_field(bytes, later)
  }

  not field.has('\n')
    and not field.has('\r')
    and copy_text.field_size(field + later) == field.size
    and copy_text.unescape(field) == content
}

// So does a record's field or a range's bound.
pub fn field_reads_back(content: [u8]?, closer: Closer, later: [u8]) -> Bool {
  require later is [',' | ')', ..] or (later is [']', ..] and closer is :parenthesis_or_bracket)
  claim succeeds and result

  var field = List<u8>()
  record_text.add_field(edit field, content, closer)
  if content is some(bytes) {
    proof layers.unquotes(bytes, '"')
    proof layers.ends_at_delimiter(bytes, later, closer is :parenthesis_or_bracket)
  }

  record_text.field_size(field + later, closer) == field.size
    and record_text.read_field(field) == content
}

// So does an array's element.
pub fn element_reads_back(content: [u8]?, later: [u8]) -> Bool {
  require later is [',' | '}', ..]
  claim result

  var element = List<u8>()
  array_text.add_element(edit element, content)
  if content is some(bytes) {
    proof layers.unquotes(bytes, '\\')
    proof layers.is_one_element(bytes, later)
  }

  array_text.element_size(element + later) == element.size
    and array_text.read_element(element) == content
}

// A column can hold each integer in its type's range, so `encode` accepts it at any depth.
pub fn integer_fits(number: Int, scalar: Scalar) -> ProofOnly<Bool> {
  require (scalar, number) is (:int2, -32_768..=32_767)
    | (:int4, -2_147_483_648..=2_147_483_647)
    | (:int8, _)
  claim succeeds and result

  text = encoder.scalar_text(:integer(number)) else return proof_only(false)
  prove parsed_int(text.bytes) == some(number)
  _ = decoder.read_scalar(text.into_bytes(), scalar)
  proof_only(loadable.fits(:integer(number), :scalar(scalar)))
}

// The next three show that `fits` is wide enough: whatever fits still does inside one more layer.
pub proof fn fits_in_a_record(value: Value, field: Field) {
  require loadable.fits(value, field.field_type)
  claim loadable.fits(:record([:null, value]), :record([field, field]))
}

pub proof fn fits_in_an_array(value: Value, inner: Type) {
  require value is not :array(_), loadable.fits(value, inner)

  spec row = Value.array(Array { first_index: 0, items: [:null, value] })
  claim loadable.fits(row, :array(inner))
  claim loadable.fits(:array(Array { first_index: 1, items: [row, row] }), :array(inner))
}

pub proof fn fits_in_a_range(value: Value, inner: Type) {
  require value is not :null, loadable.fits(value, inner)

  spec range = Range { lower: :inclusive(value), upper: :unbounded }
  claim if ranges.normalize(range, inner, :continuous) returns _ {
    loadable.fits(:range(range), :range(inner, :continuous))
  }
}

// A `char`'s padding never makes a difference, and never hides one. In other text, any space does.
pub proof fn only_padding_is_ignored(left: List<u8>, right: List<u8>, ours: [u8], theirs: [u8]) {
  require is_padded(left, ours), is_padded(right, theirs)
  claim comparison.is_same(:text(left), :text(right), :scalar(:char)) == (ours == theirs)
  claim comparison.is_same(:text(left), :text(right), :scalar(:text)) == (left == right)
  claim not comparison.is_same(:text(left), :null, :scalar(:char))
}

// Whether `text` is `code`, which doesn't end in a space, and then any number of spaces.
spec fn is_padded(text: [u8], code: [u8]) -> Bool {
  code is not [.., ' '] and code.is_prefix_of(text) and text[code.size..].all(byte => byte == ' ')
}

// One more layer never changes whether two values are equal, so the same goes at any depth.
pub proof fn depth_changes_nothing(left: Value, right: Value, field: Field, neighbor: Field) {
  require left is not :array(_)

  spec inner = field.field_type
  spec are_equal = comparison.is_same(left, right, inner)
  claim are_equal == comparison.is_same(
    :record([:null, left]),
    :record([:null, right]),
    :record([neighbor, field]),
  )
  claim are_equal == comparison.is_same(
    :array(Array { first_index: 1, items: [left] }),
    :array(Array { first_index: 1, items: [right] }),
    :array(inner),
  )
  claim are_equal == comparison.is_same(
    :range(Range { lower: :inclusive(left), upper: :inclusive(left) }),
    :range(Range { lower: :inclusive(right), upper: :inclusive(right) }),
    :range(inner, :continuous),
  )
}
