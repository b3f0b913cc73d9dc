// Reads the text that declares a table's columns, as in
// "id int8, parts (code text, shelf_life daterange)[]", or the columns of its key.

import ./calendar
import ./cursor { Cursor }
import ./fault { Fault }
import ./numbers { Modifier }
import ./types { Field, Scalar, Type }

pub fn parse_columns(declaration: [u8]) -> List<Field> fails Fault {
  var input = start_reading(declaration)
  columns = eat_fields(edit input) catch TooDeep(_) {
    fail Fault { problem: :too_deep, offset: input.at }
  }

  input.expect_end()
  columns
}

// Reads a key's declaration, such as "site, id", and returns the index of each column that it
// names.
pub fn parse_key(declaration: [u8], columns: [Field]) -> List<Size> fails Fault {
  var input = start_reading(declaration), indexes = List<Size>()
  loop {
    decreases input.rest().size

    input.skip_spaces()
    offset = input.at
    name = eat_name(edit input)
    index = columns.find_where(column => column.name == name)
      else fail Fault { problem: :unknown_column, offset }
    if indexes.has(index) { fail Fault { problem: :duplicate_name, offset } }
    indexes.push(index)
    input.skip_spaces()
    if not input.eat(',') { break }
  }

  input.expect_end()
  indexes
}

// A declaration is bytes, since a Str that isn't UTF-8 would abort the C program that passed it.
fn start_reading(declaration: [u8]) -> Cursor fails Fault {
  if declaration.find_invalid_utf8() is some(offset) {
    fail Fault { problem: :unexpected_byte, offset }
  }

  Cursor(declaration)
}

fn eat_fields(edit input: Cursor) -> List<Field> {
  claim input.rest().size <= (old input).rest().size

  var fields = List<Field>(), names = Set<Text>()
  loop {
    decreases input.rest().size

    input.skip_spaces()
    start = input.at
    name = eat_name(edit input)
    if names.has(name) { fail Fault { problem: :duplicate_name, offset: start } }
    names.add(name)
    fields.push(Field { name, field_type: eat_type(edit input) })
    if not input.eat(',') { return fields }
  }
}

fn eat_name(edit input: Cursor) -> Text fails Fault {
  if input.peek() != '"' {
    return eat_identifier(edit input) else fail input.unexpected()
  }

  // A doubled quote looks like two quoted parts in a row.
  start = input.at
  var name = ""
  while input.eat('"') {
    size = input.rest().find('"') else fail Fault { problem: :unclosed_quote, offset: start }
    name.add("\"{input.eat_token(size + 1).text.utf8_lossy()}")
  }

  name
}

fn eat_identifier(edit input: Cursor) -> Text? {
  size = input.rest().find_where(byte => not is_identifier_byte(byte)) else input.rest().size
  if size == 0 { none } else { input.eat_token(size).text.utf8_lossy() }
}

fn is_identifier_byte(byte: u8) -> Bool {
  byte is 'a'..='z' | 'A'..='Z' | '0'..='9' | '_' | '$' | 128..=255
}

// Reads a type and the whitespace around it.
fn eat_type(edit input: Cursor) -> Type {
  max_depth types.max_nesting
  claim input.rest().size <= (old input).rest().size

  input.skip_spaces()
  base: Type = if input.eat('(') {
    fields = eat_fields(edit input)
    input.expect_byte(')')
    :record(fields)
  } else if input.eat_word("range(") {
    bound = eat_type(edit input)
    input.expect_byte(')')
    :range(bound, :continuous)
  } else {
    eat_named_type(edit input)
  }

  if eat_brackets(edit input) { :array(base) } else { base }
}

// Reads a type such as "timestamp(3) with time zone". Only a numeric or a timestamp keeps its
// modifier.
fn eat_named_type(edit input: Cursor) -> Type fails Fault {
  start = input.at
  var words = List<Text>(), modifiers = List<Cursor>()
  while eat_identifier(edit input) is some(word) {
    decreases input.rest().size

    words.push(word.lower_ascii())
    input.skip_spaces()
    if input.peek() == '(' {
      modifiers.push(input)  // It can't be read until the whole name is known.
      skip_modifier(edit input)
    }
  }

  if words.is_empty() { fail input.unexpected() }
  named = named_type(words.join(" ")) else fail Fault { problem: :unknown_type, offset: start }
  first = modifiers.first() else return named
  scalar: Scalar = match named {
    :scalar(:numeric(_)) => :numeric(read_numeric_modifier(first))
    :scalar(:timestamp(zone, _)) => :timestamp(zone, read_timestamp_modifier(first))
    else => return named
  }

  if modifiers.get(1) is some(second) { fail second.unexpected() }
  :scalar(scalar)
}

const modifier_bytes = ascii_set("0123456789,- ")

fn skip_modifier(edit input: Cursor) fails Fault {
  claim input.rest().size <= (old input).rest().size

  input.expect_byte('(')
  _ = input.eat_token(input.rest().skip(0, modifier_bytes))
  input.expect_byte(')')
  input.skip_spaces()
}

fn read_numeric_modifier(take input: Cursor) -> Modifier fails Fault {
  input.expect_byte('(')
  precision = eat_number(edit input, 1, numbers.max_precision)
  scale = if input.eat(',') {
    eat_number(edit input, -numbers.max_scale, numbers.max_scale)
  } else {
    0
  }

  input.expect_byte(')')
  Modifier { precision, scale }
}

fn read_timestamp_modifier(take input: Cursor) -> calendar.Precision fails Fault {
  input.expect_byte('(')
  precision = eat_number(edit input, 0, Int.max_value())
  input.expect_byte(')')
  min(precision, calendar.max_precision)  // The database lowers a larger one too.
}

// Reads a modifier's number and the spaces around it. In SQL, spaces may also follow a minus.
fn eat_number(edit input: Cursor, low: Int, high: Int) -> Int fails Fault {
  claim if succeeds { low <= result <= high }

  input.skip_spaces()
  start = input.at
  sign = if input.eat('-') { "-" } else { "" }
  input.skip_spaces()
  digits = input.eat_digits()
  if digits.is_empty() { fail input.unexpected() }
  input.skip_spaces()

  if concat([sign, digits]).to_int() is some(number) and low <= number <= high { return number }
  fail Fault { problem: :out_of_range, offset: start }
}

// Steps over any [] or [3][4], and returns whether there were some.
fn eat_brackets(edit input: Cursor) -> Bool fails Fault {
  var has_brackets = false
  input.skip_spaces()
  while input.eat('[') {
    _ = input.eat_digits()
    input.expect_byte(']')
    input.skip_spaces()
    has_brackets = true
  }

  has_brackets
}

fn named_type(name: Str) -> Type? {
  match name {
    "int4range" => :range(:scalar(:int4), :discrete)
    "int8range" => :range(:scalar(:int8), :discrete)
    "daterange" => :range(:scalar(:date), :discrete)
    "numrange" => :range(:scalar(:numeric(none)), :continuous)
    "tsrange" => :range(:scalar(:timestamp(:without_zone, calendar.max_precision)), :continuous)
    "tstzrange" => :range(:scalar(:timestamp(:with_zone, calendar.max_precision)), :continuous)
    else => :scalar(try named_scalar(name))
  }
}

fn named_scalar(name: Str) -> Scalar? {
  match name {
    "bool" | "boolean" => :boolean
    "int2" | "smallint" => :int2
    "int4" | "int" | "integer" => :int4
    "int8" | "bigint" => :int8
    "float4" | "real" => :float4
    "float8" | "double precision" => :float8
    "numeric" | "decimal" => :numeric(none)
    "text" | "varchar" | "character varying" => :text
    "char" | "character" | "bpchar" => :char
    "bytea" => :bytea
    "uuid" => :uuid
    "date" => :date
    "timestamp" | "timestamp without time zone" => :timestamp(:without_zone, calendar.max_precision)
    "timestamptz" | "timestamp with time zone" => :timestamp(:with_zone, calendar.max_precision)
    else => none
  }
}
