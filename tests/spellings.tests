// Builds nested values at random, and spells each layer in any way that its format allows. Nothing
// here shares code with the library.

import random { Rng }
import ../rowlit { CompareError, Schema }
import ../src/decoder { RowError }
import ../src/fault { Problem }
import ../src/values { Array, Bound, Range, Value }

type Shape = text | number | array(Shape) | record(List<Shape>) | range(Shape)

// A `damaged` node has only its text, in which the fault is marked.
type Node =
  | null
  | text(Text)
  | number(Int)
  | damaged(List<Cell>)
  | array(List<Node>)
  | record(List<Node>)
  | range(List<Node>)

const awkward_texts: List<Text> = [
  "",
  "NULL",
  "null",
  `\N`,
  `\.`,
  "empty",
  " a ",
  `"`,
  `""`,
  `\`,
  `a,b`,
  `{}`,
  "()",
  "[",
  "]",
  "\t\n\r",
  "é7",
]

fn random_shape(edit rng: Rng, depth: Int) -> Shape {
  if depth == 0 {
    return if rng.below(2) == 0 { :text } else { :number }
  }

  inner = random_shape(edit rng, depth - 1)
  match rng.below(3) {
    0 if inner is not :array(_) => :array(inner)
    1 if inner is not :number => :range(inner)  // Numbers would have to be in order.
    else => :record([random_shape(edit rng, 0), inner])
  }
}

fn declaration(shape: Shape) -> Text {
  match shape {
    :text => "text"
    :number => "int"
    :array(inner) => "{declaration(inner)}[]"
    :record(fields) => "({field_list(fields)})"
    :range(inner) => "range({declaration(inner)})"
  }
}

fn field_list(fields: [Shape]) -> Text {
  List.filled_by(fields.size, index => "f{index} {declaration(fields[index])}").join(", ")
}

fn random_node(edit rng: Rng, shape: Shape) -> Node {
  if rng.below(8) == 0 { return :null }
  match shape {
    :text => :text(awkward_texts[rng.below(awkward_texts.size)])
    :number => :number(rng.below(200) - 100)
    :array(inner) => :array(List.filled_by(rng.below(4), _ => random_node(edit rng, inner)))
    :record(fields) => :record(fields.map(field => random_node(edit rng, field)))
    :range(inner) => :range(List.filled_by(2, _ => random_node(edit rng, inner)))
  }
}

fn value_of(node: Node) -> Value {
  match node {
    :null => :null
    :text(text) => :text(copy text.bytes)
    :number(number) => :integer(number)
    :damaged(_) => panic("it has no value")
    :array(items) => :array(Array { first_index: 1, items: items.map(value_of) })
    :record(fields) => :record(fields.map(value_of))
    :range(bounds) => :range(Range { lower: bound_of(bounds[0]), upper: bound_of(bounds[1]) })
  }
}

fn bound_of(node: Node) -> Bound {
  if node is :null { :unbounded } else { :inclusive(value_of(node)) }
}

// A byte of a spelling. A mark stays on the first byte of whatever spells the byte that had it.
data Cell { byte: u8, is_marked: Bool = false }

fn cells(text: [u8], is_marked: Bool = false) -> List<Cell> {
  List.filled_by(text.size, at => Cell { byte: text[at], is_marked: is_marked and at == 0 })
}

fn marked_offset(text: [Cell]) -> Size {
  text.find_where(cell => cell.is_marked) else panic("the mark is kept")
}

fn spell(edit rng: Rng, node: Node) -> List<Cell>? {
  match node {
    :null => none
    :text(text) => cells(text)
    :number(number) => cells("{number}")
    :damaged(text) => text
    :array(items) => enclose(`{`, items.map(item => spell_element(edit rng, item)), "}")
    :record(fields) => enclose("(", fields.map(field => spell_field(edit rng, field)), ")")
    :range(bounds) => enclose("[", bounds.map(bound => spell_field(edit rng, bound)), "]")
  }
}

fn enclose(open: Str, parts: [List<Cell>], close: Str) -> List<Cell> {
  cells(open) + parts.join(cells(",")) + cells(close)
}

fn spell_element(edit rng: Rng, node: Node) -> List<Cell> {
  content =
    spell(edit rng, node) else return cells(if rng.below(2) == 0 { "NULL" } else { " nUll " })
  is_null_word = content.map(cell => cell.byte).equals_no_case_ascii("null")
  is_quoted = content.is_empty() or rng.below(2) == 0
  special = if is_quoted { `"\` } else { "\"\\\{}, \t\n\r" }

  var out = cells(if is_quoted { ` "` } else { "" })
  for at, cell in content {
    is_escaped = special.bytes.has(cell.byte)
      or (is_null_word and at == 0 and not is_quoted)
      or rng.below(20) == 0
    out += if is_escaped { cells(['\\', cell.byte], cell.is_marked) } else { [cell] }
  }

  out + cells(if is_quoted { `"` } else { " " })
}

// Quotes open and close anywhere in a field.
fn spell_field(edit rng: Rng, node: Node) -> List<Cell> {
  content = spell(edit rng, node) else return []
  if content.is_empty() { return cells(`""`) }

  var out = List<Cell>(), is_quoted = false
  for cell in content {
    if rng.below(6) == 0 {
      out += cells(`"`)
      is_quoted = not is_quoted
    }

    special = if is_quoted { `"\` } else { `"\,)]` }
    out += if is_quoted and cell.byte == '"' and rng.below(2) == 0 {
      cells(`""`, cell.is_marked)
    } else if special.bytes.has(cell.byte) or rng.below(20) == 0 {
      cells(['\\', cell.byte], cell.is_marked)
    } else {
      [cell]
    }
  }

  if is_quoted { out + cells(`"`) } else { out }
}

fn spell_column(edit rng: Rng, node: Node) -> List<Cell> {
  content = spell(edit rng, node) else return cells(`\N`)
  content.flat_map(cell => match (rng.below(20), cell.byte) {
    (0, byte) => cells("\\{Int(byte).to_radix(8, 3)}", cell.is_marked)
    (1, byte) => cells("\\x{Int(byte).hex(2)}", cell.is_marked)
    (_, '\\') => cells(`\\`, cell.is_marked)
    (_, '\t') => cells(`\t`, cell.is_marked)
    (_, '\n') => cells(`\n`, cell.is_marked)
    (_, '\r') => cells(`\r`, cell.is_marked)
    else => cells([cell.byte], cell.is_marked)
  })
}

fn spell_row(edit rng: Rng, columns: [Node]) -> List<Cell> {
  columns.map(column => spell_column(edit rng, column)).join(cells("\t"))
}

fn row_of(edit rng: Rng, columns: [Node]) -> List<u8> {
  spell_row(edit rng, columns).map(cell => cell.byte)
}

// Returns each way to replace one node, with that node's path.
fn variations(node: Node, replacements: fn(Node) -> List<Node>) -> List<(Node, Text)> {
  var found = replacements(node).map(other => (other, Text("")))
  (:array(parts) | :record(parts) | :range(parts)) = node else return found
  for at, part in parts {
    for (other, path) in variations(part, replacements) {
      var changed = copy parts
      changed[at] = other
      found.push(match node {
        :array(_) => (:array(changed), "[{at + 1}]{path}")
        :record(_) => (:record(changed), ".f{at}{path}")
        _ if other is :null => (:range(changed), "")  // The range has lost a bound.
        else => (:range(changed), "{[".lower", ".upper"][at]}{path}")
      })
    }
  }

  found
}

fn random_table(edit rng: Rng) -> (Schema, List<Node>) {
  shapes = List.filled_by(2, _ => random_shape(edit rng, rng.below(5)))
  (Schema.parse(field_list(shapes)), shapes.map(shape => random_node(edit rng, shape)))
}

test "every spelling gives the same values, and they're written as one row that reloads" (
  seed: u64,
) {
  var rng = random.new(seed)
  (schema, columns) = random_table(edit rng)
  (row, fields) = (row_of(edit rng, columns), columns.map(value_of))
  expect schema.decode(row) == fields
  expect schema.compare(row, row_of(edit rng, columns)).is_empty()

  written = schema.encode(fields)
  expect schema.decode(written) == fields
  expect written.find('\n') == written.size - 1 and not written.has('\r')
}

fn lookalikes(node: Node) -> List<Node> {
  others: List<Node> = match node {
    :text(_) => [:null, :text(""), :text("NULL")]
    :number(number) => [:null, :number(number + 1)]
    else => [:null]
  }

  others.filter(other => other != node)
}

test "one changed value is found at its path, and nothing else is" (seed: u64) {
  var rng = random.new(seed)
  (schema, columns) = random_table(edit rng)
  row = row_of(edit rng, columns)
  for (variation, path) in variations(:record(columns), lookalikes) {
    :record(changed) = variation else continue
    expect schema.compare(row, row_of(edit rng, changed)).map(found => ".{found.path}") == [path]
  }
}

// The ^ is left out, and marks the byte after it.
fn damaged_at_mark(text: Str) -> Node {
  (before, after) = text.cut('^')
  :damaged(cells(before) + cells(after else panic("it has a mark"), true))
}

fn damage(node: Node) -> List<Node> {
  if node is :number(_) { [damaged_at_mark("1^x2")] } else { [] }
}

test "a bad byte is located in the original row, however it's spelled" (seed: u64) {
  var rng = random.new(seed)
  (schema, columns) = random_table(edit rng)
  for (variation, path) in variations(:record(columns), damage) {
    :record(damaged) = variation else continue
    row = spell_row(edit rng, damaged)
    offset = marked_offset(row)
    expected = RowError { problem: :unexpected_byte, offset, path: path.trim_prefix(".") }
    expect schema.decode(row.map(cell => cell.byte)) fails expected
  }
}

// Each problem that a value can have, in each kind of text that can have it.
const bad_values: List<(Text, Text, Problem)> = [
  ("bool", " ^maybe", :not_a_boolean),
  ("int2", "\t^32768", :out_of_range),
  ("float4", " ^1e39", :out_of_range),
  ("numeric", "1.2^.3", :unexpected_byte),
  ("bytea", `\\\101\^400`, :unexpected_byte),
  ("uuid", "a0ee-b^g99", :unexpected_byte),
  ("date", " ^2027-02-29", :out_of_range),
  ("timestamp", "2027-01-08 09:^60", :out_of_range),
  ("text[]", `{"\"",^"b}`, :unclosed_quote),
  ("text[]", `{"\\"^b}`, :unexpected_byte),
  ("text[]", `{{"\""},^{b,c}}`, :ragged_array),
  ("text[]", ` ^[1:3]={a,b}`, :wrong_dimensions),
  ("text[]", `{{{{{{^{a}}}}}}}`, :too_many_dimensions),
  ("numeric[]", `{\1,"1e^"}`, :unexpected_end),
  ("(a text, b text)", `(\,,^"b"")`, :unclosed_quote),
  ("(a text, b text)", `(""""^)`, :too_few_fields),
  ("(a text, b text)", `("""",\\^,c)`, :too_many_fields),
  ("range(text)", `["""",b^,c]`, :unexpected_byte),
  ("int4range", `["1",-^)`, :unexpected_end),
  ("int4range", " ^[2,1]", :reversed_range),
]

// Puts a node of the declared type inside `depth` more layers, and returns their type and value.
fn bury(edit rng: Rng, declared: Str, node: Node, depth: Int) -> (Text, Node) {
  if depth == 0 { return (declared, node) }

  (inner_type, inner) = bury(edit rng, declared, node, depth - 1)
  match rng.below(3) {
    0 if not inner_type.ends_with("[]") => ("{inner_type}[]", :array([:null, inner, :null]))
    1 => ("range({inner_type})", :range([:null, inner]))
    else => {
      shape = random_shape(edit rng, 1)
      ("(a {declaration(shape)}, b {inner_type})", :record([random_node(edit rng, shape), inner]))
    }
  }
}

test "every problem with a value is located in the original row, at any depth" (seed: u64) {
  var rng = random.new(seed)
  for (declared, text, problem) in bad_values {
    shape = random_shape(edit rng, 1)
    (outer_type, outer) = bury(edit rng, declared, damaged_at_mark(text), rng.below(4))
    schema = Schema.parse("a {declaration(shape)}, b {outer_type}")
    row = spell_row(edit rng, [random_node(edit rng, shape), outer])
    expect schema.decode(row.map(cell => cell.byte)) fails RowError(error)
      and (error.problem, error.offset) == (problem, marked_offset(row))
  }
}

const flaws: List<(Text, Problem)> = [
  ("\u{0}", :zero_byte),
  ("\\\u{0}", :zero_byte),
  (`\0z`, :zero_byte),
  (`\000`, :zero_byte),
  (`\x0z`, :zero_byte),
  (`\x00`, :zero_byte),
  (`\400`, :bad_escape),
  (`\777`, :bad_escape),
  (`\.`, :bad_escape),
  ("\r", :line_break),
  ("\n", :line_break),
]

test "a zero byte, a bad escape or a line break is located wherever it's put" (seed: u64) {
  var rng = random.new(seed)
  (schema, columns) = random_table(edit rng)
  healthy = row_of(edit rng, columns)
  for index, column in columns {
    var text = spell(edit rng, column) else continue
    if text.is_empty() { continue }
    text[rng.below(text.size)].is_marked = true

    var marked_columns = copy columns
    marked_columns[index] = :damaged(text)
    marked = spell_row(edit rng, marked_columns)
    (bytes, offset) = (marked.map(cell => cell.byte), marked_offset(marked))
    for (flaw, problem) in flaws {
      row = concat([bytes[..offset], flaw, bytes[offset..]])
      expected = RowError { problem, offset, path: "f{index}" }
      expect schema.decode(row) fails expected
      expect schema.compare(row, healthy) fails CompareError.left(expected)
      expect schema.compare(healthy, row) fails CompareError.right(expected)
    }
  }
}

test "a row that's cut or has a byte changed is refused, or else can be written back" (seed: u64) {
  var rng = random.new(seed)
  (schema, columns) = random_table(edit rng)
  original = schema.encode(columns.map(value_of))
  noise = "\"\\,()[]\{}\t\n N1".bytes
  for _ in 0..30 {
    var row = copy original
    at = rng.below(row.size)
    if rng.below(4) == 0 { row.truncate(at) } else { row[at] = noise[rng.below(noise.size)] }
    fields = schema.decode(row) catch error {
      expect error.offset <= row.size
      continue
    }

    expect schema.decode(schema.encode(fields)) == fields
  }
}
