// Wraps values in their layers, from the inside out, with the quoting that the database would use.

import uuid
import ./array_text
import ./binary
import ./calendar
import ./comparison
import ./copy_text
import ./decoder
import ./fault { Problem }
import ./numbers
import ./paths
import ./record_text
import ./types { Field }
import ./values { Array, Bound, Range, Value }

// The database can't load a line of 1 GiB. Since each layer doubles the quotes inside it, a small
// value can need far more than that.
pub const max_row_size = (1 << 30) - 2

// `path` names the value that's at fault, and is empty if it's the row as a whole.
pub data EncodeError { problem: Problem, path: Text }

// Returns a row of at most `limit` bytes, with its line ending.
pub fn encode(columns: [Field], fields: [Value], limit: u32) -> List<u8> fails EncodeError {
  row = write_row(fields, columns.size, limit) catch problem {
    fail EncodeError { problem, path: "" }
  }

  // Reading the row back is what checks each value against its column's type.
  reloaded = decoder.decode(columns, row) catch error {
    fail EncodeError { problem: error.problem, path: error.path }
  }

  if comparison.mismatches(fields, reloaded).first() is some(mismatch) {
    proof comparison.has_name(mismatch, 0, :record(fields), :record(reloaded), :record(columns))
    fail EncodeError { problem: :would_change, path: paths.text(columns, mismatch.path) }
  }

  row
}

fn write_row(fields: [Value], column_count: Size, limit: u32) -> List<u8> fails Problem {
  if fields.size < column_count { fail :too_few_fields }
  if fields.size > column_count { fail :too_many_fields }

  var row = List<u8>()
  for index, value in fields {
    if index > 0 { row.push('\t') }
    copy_text.add_field(edit row, literal(value, room_after(row, limit)))
  }

  row.push('\n')
  if row.size > limit { fail :too_large }
  row
}

// Returns a value's own text, of at most `limit` bytes, or none for a null.
pub fn literal(value: Value, limit: u32) -> List<u8>? fails Problem {
  write_value(value, limit) catch TooDeep(_) { fail Problem.too_deep }
}

fn write_value(value: Value, limit: u32) -> List<u8>? {
  max_depth 2 * types.max_nesting  // Each level of a type may also be an array.

  text: List<u8> = match value {
    :null => return none
    :boolean(is_true) => [if is_true { 't' } else { 'f' }]
    :integer(number) => "{number}".into_bytes()
    :float4(number) => numbers.float4_text(number).into_bytes()
    :float8(number) => numbers.float8_text(number).into_bytes()
    :numeric(number) => number.text().into_bytes()
    :text(bytes) => bytes
    :bytea(bytes) => binary.bytea_text(bytes).into_bytes()
    :uuid(bytes) => "{uuid.from_bytes(bytes)}".into_bytes()
    :date(date) => calendar.date_text(date).into_bytes()
    :timestamp(timestamp) => calendar.timestamp_text(timestamp, :without_zone).into_bytes()
    :timestamptz(timestamp) => calendar.timestamp_text(timestamp, :with_zone).into_bytes()
    :array(array) => write_array(array, limit)
    :record(fields) => write_record(fields, limit)
    :empty_range => copy "empty".bytes
    :range(range) => write_range(range, limit)
  }

  if text.size > limit { fail Problem.too_large }
  text
}

// Each part is given only the room that's left, so memory stays within a few times the limit.
fn room_after(written: [u8], limit: u32) -> u32 fails Problem {
  u32.of(Int(limit) - written.size) else fail :too_large
}

fn write_array(array: Array, limit: u32) -> List<u8> {
  var items = List<u8>(), subscripts = ""
  add_items(edit items, array, limit)
  if add_subscripts(edit subscripts, array) { concat([subscripts, "=", items]) } else { items }
}

fn add_items(edit out: List<u8>, array: Array, limit: u32) {
  max_depth array_text.max_dimensions * types.max_nesting

  out.push('{')
  for index, item in array.items {
    if index > 0 { out.push(',') }
    room = room_after(out, limit)
    if item is :array(inner) {
      add_items(edit out, inner, limit)
    } else {
      array_text.add_element(edit out, write_value(item, room))
    }
  }

  out.push('}')
}

// Appends the subscripts of each dimension, and returns whether the array needs them.
fn add_subscripts(edit out: Text, array: Array) -> Bool {
  out.add("[{array.first_index}:{Int(array.first_index) + array.items.size - 1}]")
  inner_needs_them = array.items.first() is some(:array(inner)) and add_subscripts(edit out, inner)
  inner_needs_them or array.first_index != array_text.default_first_index
}

fn write_record(fields: [Value], limit: u32) -> List<u8> {
  var out: List<u8> = ['(']
  for index, value in fields {
    if index > 0 { out.push(',') }
    record_text.add_field(edit out, write_value(value, room_after(out, limit)), :parenthesis)
  }

  out.push(')')
  out
}

fn write_range(range: Range, limit: u32) -> List<u8> {
  var out: List<u8> = [if range.lower is :inclusive(_) { '[' } else { '(' }]
  add_bound(edit out, range.lower, limit)
  out.push(',')
  add_bound(edit out, range.upper, limit)
  out.push(if range.upper is :inclusive(_) { ']' } else { ')' })
  out
}

fn add_bound(edit out: List<u8>, bound: Bound, limit: u32) {
  value = bound.value() else return
  record_text.add_field(
    edit out,
    write_value(value, room_after(out, limit)),
    :parenthesis_or_bracket,
  )
}
