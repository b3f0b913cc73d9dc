// Wraps values in their layers, from the inside out, with the quoting that the database would use.

import uuid
import ./array_text
import ./binary
import ./calendar
import ./comparison { Padding }
import ./copy_text
import ./decoder
import ./equality
import ./fault { Problem }
import ./modifiers
import ./numbers
import ./paths
import ./record_text
import ./types { Field }
import ./values { Array, Bound, Range, Value }
import ./written

// The database can't load a line of 1 GiB. Since each layer doubles the quotes inside it, a small
// value can need far more than that.
pub const max_row_size = (1 << 30) - 2

// `path` names the value that's at fault, and is empty if it's the row as a whole.
pub data EncodeError { problem: Problem, path: Text }

// Returns a row of at most `limit` bytes, with its line ending.
pub fn encode(columns: [Field], fields: [Value], limit: u32) -> List<u8> fails EncodeError {
  row = write_row(fields, columns.size, limit) catch problem {
    fail EncodeError { problem, path: "" }
  }

  // Reading the row back is what checks each value against its column's type.
  reloaded = decoder.decode(columns, row) catch error {
    fail EncodeError { problem: error.problem, path: error.path }
  }

  if comparison.mismatches(fields, reloaded, columns, Padding.counted).first() is some(mismatch) {
    proof equality.has_name(
      mismatch,
      0,
      :record(fields),
      :record(reloaded),
      :record(columns),
      Padding.counted,
    )
    fail EncodeError { problem: :would_change, path: paths.text(columns, mismatch.path) }
  }

  // The decoder ignores modifiers, but the database doesn't.
  modifiers.check_fields(fields, columns) catch misfit {
    fail EncodeError { problem: misfit.problem, path: paths.text(columns, misfit.path) }
  }

  row
}

fn write_row(fields: [Value], column_count: Size, limit: u32) -> List<u8> fails Problem {
  spec line = written.line(fields)

  claim if succeeds {
    fields.size == column_count and result == line + ['\n'] and result.size <= limit
  }

  claim if fails Problem(problem) and fields.size == column_count {
    problem is :too_deep or (problem is :too_large and line.size + 1 > limit)
  }

  if fields.size < column_count { fail :too_few_fields }
  if fields.size > column_count { fail :too_many_fields }

  var row = List<u8>()
  for index, value in fields {
    invariant row + written.joined(written.columns(fields), '\t', index) == line

    if index > 0 { row.push('\t') }
    copy_text.add_field(edit row, literal(value, room_after(row, limit)))
  }

  row.push('\n')
  if row.size > limit { fail :too_large }
  row
}

// Returns a value's own text, of at most `limit` bytes, or none for a null.
pub fn literal(value: Value, limit: u32) -> List<u8>? fails Problem {
  write_value(value, limit) catch TooDeep(_) { fail Problem.too_deep }
}

fn write_value(value: Value, limit: u32) -> List<u8>? {
  // Each level of a type may also be an array, and the last may be a built-in range with its bound.
  max_depth 2 * types.max_nesting + 1
  claim if succeeds { result == written.text_of(value) }
  claim if fails Problem(problem) {
    problem is :too_large and written.text_of(value) is some(whole) and whole.size > limit
  }

  text: List<u8> = match value {
    :text(bytes) => bytes
    :array(array) => write_array(array, limit)
    :record(fields) => write_record(fields, limit)
    :empty_range => copy "empty".bytes
    :range(range) => write_range(range, limit)
    else => (try scalar_text(value)).into_bytes()  // A null has no text.
  }

  if text.size > limit { fail Problem.too_large }
  text
}

// Returns the text of a scalar that isn't text already, or none for any other value.
pub fn scalar_text(value: Value) -> Text? {
  claim (result is none)
    == (value is :null | :text(_) | :array(_) | :record(_) | :empty_range | :range(_))

  match value {
    :boolean(is_true) => if is_true { "t" } else { "f" }
    :integer(number) => "{number}"
    :float4(number) => numbers.float4_text(number)
    :float8(number) => numbers.float8_text(number)
    :numeric(number) => number.text()
    :bytea(bytes) => binary.bytea_text(bytes)
    :uuid(bytes) => "{uuid.from_bytes(bytes)}"
    :date(date) => calendar.date_text(date)
    :timestamp(timestamp) => calendar.timestamp_text(timestamp, :without_zone)
    :timestamptz(timestamp) => calendar.timestamp_text(timestamp, :with_zone)
    :null | :text(_) | :array(_) | :record(_) | :empty_range | :range(_) => none
  }
}

// Each part is given only the room that's left, so memory stays within a few times the limit.
fn room_after(written: [u8], limit: u32) -> u32 fails Problem {
  u32.of(Int(limit) - written.size) else fail :too_large
}

fn write_array(array: Array, limit: u32) -> List<u8> {
  var items = List<u8>(), subscripts = ""
  add_items(edit items, array, limit)
  if add_subscripts(edit subscripts, array) { concat([subscripts, "=", items]) } else { items }
}

fn add_items(edit out: List<u8>, array: Array, limit: u32) {
  spec whole = old out + written.item_text(:array(array))

  max_depth array_text.max_dimensions * types.max_nesting
  claim if succeeds { out == whole }
  claim if fails Problem(problem) { problem is :too_large and whole.size > limit }

  out.push('{')
  for index, item in array.items {
    invariant out + written.joined(written.item_texts(array.items), ',', index) + ['}'] == whole

    if index > 0 { out.push(',') }
    room = room_after(out, limit)
    if item is :array(inner) {
      add_items(edit out, inner, limit)
    } else {
      array_text.add_element(edit out, write_value(item, room))
    }
  }

  out.push('}')
}

// Appends the subscripts of each dimension, and returns whether the array needs them.
fn add_subscripts(edit out: Text, array: Array) -> Bool {
  claim out == old out + written.subscripts(array) and result == not written.starts_at_one(array)

  out.add("[{array.first_index}:{Int(array.first_index) + array.items.size - 1}]")
  inner_needs_them = array.items.first() is some(:array(inner)) and add_subscripts(edit out, inner)
  inner_needs_them or array.first_index != array_text.default_first_index
}

fn write_record(fields: [Value], limit: u32) -> List<u8> {
  spec parts = written.field_texts(fields)
  spec whole = ['('] + written.joined(parts, ',', 0) + [')']

  claim if succeeds { result == whole }
  claim if fails Problem(problem) { problem is :too_large and whole.size > limit }

  var out: List<u8> = ['(']
  for index, value in fields {
    invariant out + written.joined(parts, ',', index) + [')'] == whole

    if index > 0 { out.push(',') }
    record_text.add_field(edit out, write_value(value, room_after(out, limit)), :parenthesis)
  }

  out.push(')')
  out
}

fn write_range(range: Range, limit: u32) -> List<u8> {
  var out: List<u8> = [if range.lower is :inclusive(_) { '[' } else { '(' }]
  add_bound(edit out, range.lower, limit)
  out.push(',')
  add_bound(edit out, range.upper, limit)
  out.push(if range.upper is :inclusive(_) { ']' } else { ')' })
  out
}

fn add_bound(edit out: List<u8>, bound: Bound, limit: u32) {
  value = bound.value() else return
  record_text.add_field(
    edit out,
    write_value(value, room_after(out, limit)),
    :parenthesis_or_bracket,
  )
}
