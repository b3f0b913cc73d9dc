// Builds nested values at random, and spells each layer in any way that its format allows. Nothing
// here shares code with the library.

import random { Rng }
import ../rowlit { Schema }
import ../src/values { Array, Bound, Range, Value }
import ./scalars { Kind, Scalar, pick, random_scalar }

pub type Shape = scalar(Kind) | array(Shape) | record(List<Shape>) | range(Shape)

// A `damaged` node has only its text, in which the fault is marked. An array has its first
// subscript, and if it has several dimensions, its items are arrays.
pub type Node =
  | null
  | scalar(Scalar)
  | damaged(List<Cell>)
  | array(i32, List<Node>)
  | record(List<Node>)
  | range(List<Node>)

pub fn random_shape(edit rng: Rng, depth: Int) -> Shape {
  if depth == 0 {
    return :scalar(if rng.below(2) == 0 { :text } else { pick(edit rng, Kind.all) })
  }

  inner = random_shape(edit rng, depth - 1)
  match rng.below(3) {
    0 if inner is not :array(_) => :array(inner)
    1 if inner is not :scalar(kind) or not kind.is_ordered => :range(inner)
    else => :record([random_shape(edit rng, 0), inner])
  }
}

pub fn declaration(shape: Shape) -> Text {
  match shape {
    :scalar(kind) => kind.name
    :array(inner) => "{declaration(inner)}[]"
    :record(fields) => "({field_list(fields)})"
    :range(inner) => "range({declaration(inner)})"
  }
}

fn field_list(fields: [Shape]) -> Text {
  List.filled_by(fields.size, index => "f{index} {declaration(fields[index])}").join(", ")
}

pub fn random_node(edit rng: Rng, shape: Shape) -> Node {
  if rng.below(8) == 0 { return :null }
  match shape {
    :scalar(kind) => :scalar(random_scalar(edit rng, kind))
    :array(_) if rng.below(6) == 0 => :array(1, [])
    :array(inner) => random_array(edit rng, inner, random_dimensions(edit rng))
    :record(fields) => :record(fields.map(field => random_node(edit rng, field)))
    :range(inner) => :range(List.filled_by(2, _ => random_node(edit rng, inner)))
  }
}

// Returns each dimension's first subscript and size.
fn random_dimensions(edit rng: Rng) -> List<(i32, Int)> {
  count = pick(edit rng, [1, 1, 1, 1, 2, 2, 3, 6])
  var sizes = List.filled_by(count, at => if at < 2 { rng.between(1, 3 - at) } else { 1 })
  if count == 3 and rng.chance(0.5) { sizes[2] = 2 }
  rng.shuffle(edit sizes)
  sizes.map(size => {
    first = pick(edit rng, [1, 1, 1, 1, 1, 0, -1, 7, -2_147_483_648, 2_147_483_647 - size])
    (i32(first), size)
  })
}

fn random_array(edit rng: Rng, element: Shape, dimensions: [(i32, Int)]) -> Node {
  (first, size) = dimensions.first() else return random_node(edit rng, element)
  :array(first, List.filled_by(size, _ => random_array(edit rng, element, dimensions[1..])))
}

fn dimensions_of(node: Node) -> List<(Int, Int)> {
  :array(first, items) = node else return []
  if items.is_empty() { [] } else { [(Int(first), items.size)] + dimensions_of(items[0]) }
}

pub fn value_of(node: Node) -> Value {
  match node {
    :null => :null
    :scalar(scalar) => scalar.value()
    :damaged(_) => panic("it has no value")
    :array(first_index, items) => :array(Array { first_index, items: items.map(value_of) })
    :record(fields) => :record(fields.map(value_of))
    :range(bounds) => :range(Range { lower: bound_of(bounds[0]), upper: bound_of(bounds[1]) })
  }
}

fn bound_of(node: Node) -> Bound {
  if node is :null { :unbounded } else { :inclusive(value_of(node)) }
}

// Returns values as text, for tests to compare, since a NaN isn't `==` to itself.
pub fn printed(fields: [Value]) -> Text { "{fields}" }

// A byte of a spelling. A mark stays on the first byte of whatever spells the byte that had it.
pub data Cell { byte: u8, is_marked: Bool = false }

pub fn cells(text: [u8], is_marked: Bool = false) -> List<Cell> {
  List.filled_by(text.size, at => Cell { byte: text[at], is_marked: is_marked and at == 0 })
}

pub fn marked_offset(text: [Cell]) -> Size {
  text.find_where(cell => cell.is_marked) else panic("the mark is kept")
}

pub fn spell(edit rng: Rng, node: Node) -> List<Cell>? {
  match node {
    :null => none
    :scalar(scalar) => cells(pick(edit rng, scalar.spellings()))
    :damaged(text) => text
    :array(_, items) => spell_subscripts(edit rng, node) + spell_braces(edit rng, items)
    :record(fields) => enclose("(", fields.map(field => spell_field(edit rng, field)), ")")
    :range(bounds) => enclose("[", bounds.map(bound => spell_field(edit rng, bound)), "]")
  }
}

fn enclose(open: Str, parts: [List<Cell>], close: Str) -> List<Cell> {
  cells(open) + parts.join(cells(",")) + cells(close)
}

fn spaces(edit rng: Rng) -> List<Cell> {
  if rng.below(4) == 0 { cells([pick(edit rng, " \t\n\r\u{b}\u{c}".bytes)]) } else { [] }
}

fn spell_subscripts(edit rng: Rng, array: Node) -> List<Cell> {
  dimensions = dimensions_of(array)
  is_optional = dimensions.all(((first, _)) => first == 1)
  if dimensions.is_empty() or (is_optional and rng.chance(0.75)) { return [] }

  subscripts = dimensions.flat_map(((first, size)) => {
    from = if first == 1 and rng.chance(0.5) { "" } else { "{first}:" }
    spaces(edit rng) + cells("[{from}{first + size - 1}]")
  })

  subscripts + spaces(edit rng) + cells("=")
}

fn spell_braces(edit rng: Rng, items: [Node]) -> List<Cell> {
  var parts = items.map(item => spell_element(edit rng, item))
  if parts.is_empty() { parts.push(spaces(edit rng)) }
  spaces(edit rng) + enclose(`{`, parts, "}") + spaces(edit rng)
}

fn spell_element(edit rng: Rng, node: Node) -> List<Cell> {
  if node is :array(_, items) { return spell_braces(edit rng, items) }

  content =
    spell(edit rng, node) else return cells(if rng.below(2) == 0 { "NULL" } else { " nUll " })
  is_null_word = content.map(cell => cell.byte).equals_no_case_ascii("null")
  is_quoted = content.is_empty() or rng.below(2) == 0
  special = if is_quoted { `"\` } else { "\"\\\{}, \t\n\r\u{b}\u{c}" }

  var out = cells(if is_quoted { ` "` } else { "" })
  for at, cell in content {
    is_escaped = special.bytes.has(cell.byte)
      or (is_null_word and at == 0 and not is_quoted)
      or rng.below(20) == 0
    out += if is_escaped { cells(['\\', cell.byte], cell.is_marked) } else { [cell] }
  }

  out + cells(if is_quoted { `"` } else { " " })
}

// Quotes open and close anywhere in a field.
fn spell_field(edit rng: Rng, node: Node) -> List<Cell> {
  content = spell(edit rng, node) else return []
  if content.is_empty() { return cells(`""`) }

  var out = List<Cell>(), is_quoted = false
  for cell in content {
    if rng.below(6) == 0 {
      out += cells(`"`)
      is_quoted = not is_quoted
    }

    special = if is_quoted { `"\` } else { `"\,)]` }
    out += if is_quoted and cell.byte == '"' and rng.below(2) == 0 {
      cells(`""`, cell.is_marked)
    } else if special.bytes.has(cell.byte) or rng.below(20) == 0 {
      cells(['\\', cell.byte], cell.is_marked)
    } else {
      [cell]
    }
  }

  if is_quoted { out + cells(`"`) } else { out }
}

fn spell_column(edit rng: Rng, node: Node) -> List<Cell> {
  content = spell(edit rng, node) else return cells(`\N`)
  content.flat_map(cell => match (rng.below(20), cell.byte) {
    (0, byte) => cells("\\{Int(byte).to_radix(8, 3)}", cell.is_marked)
    (1, byte) => cells("\\x{Int(byte).hex(2)}", cell.is_marked)
    (_, '\\') => cells(`\\`, cell.is_marked)
    (_, '\t') => cells(`\t`, cell.is_marked)
    (_, '\n') => cells(`\n`, cell.is_marked)
    (_, '\r') => cells(`\r`, cell.is_marked)
    else => cells([cell.byte], cell.is_marked)
  })
}

pub fn spell_row(edit rng: Rng, columns: [Node]) -> List<Cell> {
  columns.map(column => spell_column(edit rng, column)).join(cells("\t"))
}

pub fn row_of(edit rng: Rng, columns: [Node]) -> List<u8> {
  spell_row(edit rng, columns).map(cell => cell.byte)
}

pub fn random_table(edit rng: Rng) -> (Schema, List<Node>) {
  shapes = List.filled_by(2, _ => random_shape(edit rng, rng.below(5)))
  (Schema.parse(field_list(shapes)), shapes.map(shape => random_node(edit rng, shape)))
}
