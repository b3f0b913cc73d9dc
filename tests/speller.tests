// Builds nested values at random, and spells each layer in any way that its format allows. Nothing
// here shares code with the library.

import random { Rng }
import ../rowlit { Schema }
import ../src/values { Array, Bound, Range, Value }
import ./scalars { Kind, Scalar, pick, random_scalar }

pub type Shape =
  | scalar(Kind)
  | array(Shape)
  | record(List<Shape>)
  | range(Shape)
  | discrete_range(Kind)

// A `damaged` node has only its text, in which the fault is marked. An array has its first
// subscript, and if it has several dimensions, its items are arrays. An empty range has a value
// at which its bounds can be spelled as meeting.
pub type Node =
  | null
  | scalar(Scalar)
  | damaged(List<Cell>)
  | array(i32, List<Node>)
  | record(List<Node>)
  | range(Brackets, List<Node>)
  | empty_range(Brackets, Node)

pub data Brackets { is_inclusive: [Bool; 2], is_discrete: Bool }

pub fn random_shape(edit rng: Rng, depth: Int) -> Shape {
  if depth == 1 and rng.below(6) == 0 {
    return :discrete_range(pick(edit rng, [Kind.int4, :int8, :date]))
  }

  if depth == 0 {
    return :scalar(
      if rng.below(2) == 0 {
        pick(edit rng, [Kind.text, :text, :char])
      } else {
        pick(edit rng, Kind.all)
      }
    )
  }

  inner = random_shape(edit rng, depth - 1)
  match rng.below(3) {
    0 if inner is not :array(_) => :array(inner)
    1 => :range(inner)
    else => :record([random_shape(edit rng, 0), inner])
  }
}

pub fn declaration(shape: Shape) -> Text {
  match shape {
    :scalar(kind) => kind.name
    :array(inner) => "{declaration(inner)}[]"
    :record(fields) => "({field_list(fields)})"
    :range(:scalar(:numeric)) => "numrange"
    :range(:scalar(:timestamp)) => "tsrange"
    :range(:scalar(:timestamptz)) => "tstzrange"
    :range(inner) => "range({declaration(inner)})"
    :discrete_range(kind) => "{kind.name}range"
  }
}

pub fn field_list(fields: [Shape]) -> Text {
  List.filled_by(fields.size, index => "f{index} {declaration(fields[index])}").join(", ")
}

pub fn random_node(edit rng: Rng, shape: Shape) -> Node {
  if rng.below(8) == 0 { return :null }
  match shape {
    :scalar(kind) => :scalar(random_scalar(edit rng, kind))
    :array(_) if rng.below(6) == 0 => :array(1, [])
    :array(inner) => random_array(edit rng, inner, random_dimensions(edit rng))
    :record(fields) => :record(fields.map(field => random_node(edit rng, field)))
    :range(inner) => random_range(edit rng, inner, false)
    :discrete_range(kind) => random_range(edit rng, :scalar(kind), true)
  }
}

fn random_range(edit rng: Rng, bound: Shape, is_discrete: Bool) -> Node {
  var bounds = List.filled_by(2, _ => random_node(edit rng, bound))
  if is_above(bounds[0], bounds[1]) { bounds.reverse() }

  var brackets = Brackets { is_inclusive: [rng.chance(0.5), rng.chance(0.5)], is_discrete }
  for side in 0..2 {
    if is_discrete and moved(bounds[side], 0) is not none {
      brackets.is_inclusive[side] = side == 0
    }
  }

  if has_members(brackets, bounds) and rng.below(8) > 0 {
    :range(brackets, bounds)
  } else {
    :empty_range(brackets, bounds[0])
  }
}

fn is_above(left: Node, right: Node) -> Bool {
  left is :scalar(a) and right is :scalar(b) and a.kind.is_ordered and a.position() > b.position()
}

pub fn has_members(brackets: Brackets, bounds: [Node]) -> Bool {
  is_point = bounds[0] is not :null and plain(bounds[0]) == plain(bounds[1])
  if is_point { brackets.is_inclusive == [true, true] } else { not is_above(bounds[0], bounds[1]) }
}

// Returns a finite scalar's neighbor, if its type has one there.
pub fn moved(node: Node, distance: Int) -> Node? {
  :scalar(scalar) = node else return none
  :finite(number) = scalar.rank else return none
  next = try number.checked_add(distance)
  if not scalar.kind.low <= next <= scalar.kind.high { return none }
  :scalar(Scalar { ..scalar, rank: :finite(next) })
}

// Returns a node without what only affects its spelling, so that equal values have equal nodes.
pub fn plain(node: Node) -> Node {
  match node {
    :null | :damaged(_) => node
    :scalar(scalar) => :scalar(Scalar { ..scalar, has_other_form: false })
    :array(first, items) => :array(first, items.map(plain))
    :record(fields) => :record(fields.map(plain))
    :range(brackets, bounds) => {
      var stored = brackets
      for side, bound in bounds {
        if bound is :null { stored.is_inclusive[side] = false }
      }

      :range(stored, bounds.map(plain))
    }
    :empty_range(brackets, _) =>
      :empty_range(Brackets { ..brackets, is_inclusive: [false, false] }, :null)
  }
}

// Returns each dimension's first subscript and size.
fn random_dimensions(edit rng: Rng) -> List<(i32, Int)> {
  count = pick(edit rng, [1, 1, 1, 1, 2, 2, 3, 6])
  var sizes = List.filled_by(count, at => if at < 2 { rng.between(1, 3 - at) } else { 1 })
  if count == 3 and rng.chance(0.5) { sizes[2] = 2 }
  rng.shuffle(edit sizes)
  sizes.map(size => {
    first = pick(edit rng, [1, 1, 1, 1, 1, 0, -1, 7, -2_147_483_648, 2_147_483_647 - size])
    (i32(first), size)
  })
}

fn random_array(edit rng: Rng, element: Shape, dimensions: [(i32, Int)]) -> Node {
  (first, size) = dimensions.first() else return random_node(edit rng, element)
  :array(first, List.filled_by(size, _ => random_array(edit rng, element, dimensions[1..])))
}

pub fn dimensions_of(node: Node) -> List<(Int, Int)> {
  :array(first, items) = node else return []
  if items.is_empty() { [] } else { [(Int(first), items.size)] + dimensions_of(items[0]) }
}

// Returns what a path calls the step from a node to its part at index `at`.
pub fn step_name(node: Node, at: Int) -> Text {
  match node {
    :array(first, _) => "[{at + first}]"
    :range(_, _) => [".lower", ".upper"][at]
    else => ".f{at}"
  }
}

pub fn value_of(node: Node) -> Value {
  match node {
    :null => :null
    :scalar(scalar) => scalar.value()
    :damaged(_) => panic("it has no value")
    :array(first_index, items) => :array(Array { first_index, items: items.map(value_of) })
    :record(fields) => :record(fields.map(value_of))
    :range(brackets, bounds) => :range(Range {
      lower: bound_of(bounds[0], brackets.is_inclusive[0]),
      upper: bound_of(bounds[1], brackets.is_inclusive[1]),
    })
    :empty_range(_, _) => :empty_range
  }
}

fn bound_of(node: Node, is_inclusive: Bool) -> Bound {
  if node is :null { return :unbounded }
  if is_inclusive { :inclusive(value_of(node)) } else { :exclusive(value_of(node)) }
}

// Returns values as text, for tests to compare, since a NaN isn't `==` to itself.
pub fn printed(fields: [Value]) -> Text { "{fields}" }

// A byte of a spelling. A mark stays on the first byte of whatever spells the byte that had it.
pub data Cell { byte: u8, is_marked: Bool = false }

pub fn cells(text: [u8], is_marked: Bool = false) -> List<Cell> {
  List.filled_by(text.size, at => Cell { byte: text[at], is_marked: is_marked and at == 0 })
}

pub fn marked_offset(text: [Cell]) -> Size {
  text.find_where(cell => cell.is_marked) else panic("the mark is kept")
}

pub fn spell(edit rng: Rng, node: Node) -> List<Cell>? {
  match node {
    :null => none
    :scalar(scalar) => cells(pick(edit rng, scalar.spellings()))
    :damaged(text) => text
    :array(_, items) => spell_subscripts(edit rng, node) + spell_braces(edit rng, items)
    :record(fields) => spell_fields(edit rng, "(", fields, ")")
    :range(brackets, bounds) => spell_range(edit rng, brackets, bounds)
    :empty_range(brackets, point) => spell_empty_range(edit rng, brackets, point)
  }
}

fn enclose(edit rng: Rng, open: Str, parts: [List<Cell>], close: Str) -> List<Cell> {
  spaces(edit rng) + cells(open) + parts.join(cells(",")) + cells(close) + spaces(edit rng)
}

fn spell_fields(edit rng: Rng, open: Str, fields: [Node], close: Str) -> List<Cell> {
  parts = fields.map(field => spell_field(edit rng, field))
  enclose(edit rng, open, parts, close)
}

// A discrete range's [1,5) can also be spelled (0,5), [1,4] or (0,4].
fn spell_range(edit rng: Rng, take brackets: Brackets, take bounds: List<Node>) -> List<Cell> {
  for side in 0..2 {
    if brackets.is_discrete and rng.chance(0.5) and moved(bounds[side], -1) is some(before) {
      bounds[side] = before
      brackets.is_inclusive[side] = not brackets.is_inclusive[side]
    }
  }

  open = if brackets.is_inclusive[0] { "[" } else { "(" }
  spell_fields(edit rng, open, bounds, if brackets.is_inclusive[1] { "]" } else { ")" })
}

fn spell_empty_range(edit rng: Rng, brackets: Brackets, point: Node) -> List<Cell> {
  if point is :null or rng.chance(0.5) { return cells(pick(edit rng, ["empty", " EMPTY\t"])) }
  if brackets.is_discrete and rng.chance(0.5) and moved(point, 1) is some(next) {
    return spell_fields(edit rng, "(", [point, next], ")")
  }

  (open, close) = pick(edit rng, [("[", ")"), ("(", "]"), ("(", ")")])
  spell_fields(edit rng, open, [point, plain(point)], close)
}

fn spaces(edit rng: Rng) -> List<Cell> {
  if rng.below(4) == 0 { cells([pick(edit rng, " \t\n\r\u{b}\u{c}".bytes)]) } else { [] }
}

fn spell_subscripts(edit rng: Rng, array: Node) -> List<Cell> {
  dimensions = dimensions_of(array)
  is_optional = dimensions.all(((first, _)) => first == 1)
  if dimensions.is_empty() or (is_optional and rng.chance(0.75)) { return [] }

  subscripts = dimensions.flat_map(((first, size)) => {
    from = if first == 1 and rng.chance(0.5) { "" } else { "{first}:" }
    spaces(edit rng) + cells("[{from}{first + size - 1}]")
  })

  subscripts + spaces(edit rng) + cells("=")
}

fn spell_braces(edit rng: Rng, items: [Node]) -> List<Cell> {
  var parts = items.map(item => spell_element(edit rng, item))
  if parts.is_empty() { parts.push(spaces(edit rng)) }
  enclose(edit rng, `{`, parts, "}")
}

fn spell_element(edit rng: Rng, node: Node) -> List<Cell> {
  if node is :array(_, items) { return spell_braces(edit rng, items) }

  content =
    spell(edit rng, node) else return cells(if rng.below(2) == 0 { "NULL" } else { " nUll " })
  is_null_word = content.map(cell => cell.byte).equals_no_case_ascii("null")
  is_quoted = content.is_empty() or rng.below(2) == 0
  special = if is_quoted { `"\` } else { "\"\\\{}, \t\n\r\u{b}\u{c}" }

  var out = cells(if is_quoted { ` "` } else { "" })
  for at, cell in content {
    is_escaped = special.bytes.has(cell.byte)
      or (is_null_word and at == 0 and not is_quoted)
      or rng.below(20) == 0
    out += if is_escaped { cells(['\\', cell.byte], cell.is_marked) } else { [cell] }
  }

  out + cells(if is_quoted { `"` } else { " " })
}

// Quotes open and close anywhere in a field.
fn spell_field(edit rng: Rng, node: Node) -> List<Cell> {
  content = spell(edit rng, node) else return []
  if content.is_empty() { return cells(`""`) }

  var out = List<Cell>(), is_quoted = false
  for cell in content {
    if rng.below(6) == 0 {
      out += cells(`"`)
      is_quoted = not is_quoted
    }

    special = if is_quoted { `"\` } else { `"\,)]` }
    out += if is_quoted and cell.byte == '"' and rng.below(2) == 0 {
      cells(`""`, cell.is_marked)
    } else if special.bytes.has(cell.byte) or rng.below(20) == 0 {
      cells(['\\', cell.byte], cell.is_marked)
    } else {
      [cell]
    }
  }

  if is_quoted { out + cells(`"`) } else { out }
}

fn spell_column(edit rng: Rng, node: Node) -> List<Cell> {
  content = spell(edit rng, node) else return cells(`\N`)
  content.flat_map(cell => match (rng.below(20), cell.byte) {
    (0, byte) => cells("\\{Int(byte).to_radix(8, 3)}", cell.is_marked)
    (1, byte) => cells("\\x{Int(byte).hex(2)}", cell.is_marked)
    (_, '\\') => cells(`\\`, cell.is_marked)
    (_, '\t') => cells(`\t`, cell.is_marked)
    (_, '\n') => cells(`\n`, cell.is_marked)
    (_, '\r') => cells(`\r`, cell.is_marked)
    else => cells([cell.byte], cell.is_marked)
  })
}

pub fn spell_row(edit rng: Rng, columns: [Node]) -> List<Cell> {
  columns.map(column => spell_column(edit rng, column)).join(cells("\t"))
}

pub fn row_of(edit rng: Rng, columns: [Node]) -> List<u8> {
  spell_row(edit rng, columns).map(cell => cell.byte)
}

pub fn random_schema(edit rng: Rng) -> (Schema, List<Shape>) {
  shapes = List.filled_by(rng.between(1, 3), _ => random_shape(edit rng, rng.below(5)))
  (Schema.parse(field_list(shapes)), shapes)
}

pub fn random_table(edit rng: Rng) -> (Schema, List<Node>) {
  (schema, shapes) = random_schema(edit rng)
  (schema, shapes.map(shape => random_node(edit rng, shape)))
}
