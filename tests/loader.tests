// Loads what `encode` writes by the rules in the database's manual, without the library's decoder.
// It only takes the plain spellings that the database itself exports.

import random
import ./speller { Node, dimensions_of, random_table, value_of }

// Splits text at each `separator` that isn't escaped, or quoted if `has_quotes`.
fn pieces(text: [u8], separator: u8, has_quotes: Bool) -> List<List<u8>> {
  var found: List<List<u8>> = [[]], is_quoted = false, is_escaped = false
  for byte in text {
    if byte == separator and not is_quoted and not is_escaped {
      found.push([])
    } else {
      found[found.size - 1].push(byte)
    }

    if byte == '"' and has_quotes and not is_escaped { is_quoted = not is_quoted }
    is_escaped = byte == '\\' and not is_escaped
  }

  found
}

fn between(text: [u8], open: Str, close: Str) -> List<u8> {
  expect text.size >= open.size + close.size and text.starts_with(open) and text.ends_with(close)
  text[open.size..text.size - close.size]
}

// Replaces each escape with its byte, which may not appear in any other way.
fn unescaped(text: [u8], escapes: [(Text, u8)]) -> List<u8> {
  var content = List<u8>(), at = 0
  while at < text.size {
    if escapes.first_where(((escape, _)) => text[at..].starts_with(escape))
        is some((escape, byte)) {
      content.push(byte)
      at += escape.size
    } else {
      expect not escapes.any(((_, byte)) => byte == text[at])
      content.push(text[at])
      at += 1
    }
  }

  content
}

const row_escapes: List<(Text, u8)> = [
  (`\\`, '\\'),
  (`\b`, 8),
  (`\t`, 9),
  (`\n`, 10),
  (`\v`, 11),
  (`\f`, 12),
  (`\r`, 13),
]

// A piece needs quotes if it's empty, or has whitespace, a quote, a backslash or a `special` byte.
fn unquoted(piece: [u8], quote: Str, special: Str) -> List<u8> {
  if piece.starts_with(`"`) {
    return unescaped(between(piece, `"`, `"`), [(quote, '"'), (`\\`, '\\')])
  }

  expect not piece.is_empty()
  expect not piece.any(byte => byte is '"' | '\\' | ' ' | 9..=13 or special.bytes.has(byte))
  piece
}

fn expect_row(row: [u8], columns: [Node]) {
  fields = pieces(between(row, "", "\n"), '\t', false)
  expect fields.size == columns.size
  for at, field in fields {
    expect (field == `\N`.bytes) == (columns[at] is :null)
    if columns[at] is not :null { expect_value(unescaped(field, row_escapes), columns[at]) }
  }
}

fn expect_value(text: [u8], node: Node) {
  match node {
    :scalar(scalar) => expect text == scalar.spellings()[0].bytes
    :array(_, items) => expect_items(between(text, subscripts(node), ""), items)
    :record(fields) => expect_fields(between(text, "(", ")"), fields, "()")
    :range(brackets, bounds) => {
      open = if brackets.is_inclusive[0] and bounds[0] is not :null { "[" } else { "(" }
      close = if brackets.is_inclusive[1] and bounds[1] is not :null { "]" } else { ")" }
      expect_fields(between(text, open, close), bounds, "()[]")
    }
    :empty_range(_, _) => expect text == "empty".bytes
    :null | :damaged(_) => panic("it has no text")
  }
}

fn expect_fields(text: [u8], fields: [Node], special: Str) {
  found = pieces(text, ',', true)
  expect found.size == fields.size
  for at, piece in found {
    expect piece.is_empty() == (fields[at] is :null)
    if not piece.is_empty() { expect_value(unquoted(piece, `""`, special), fields[at]) }
  }
}

fn subscripts(array: Node) -> Text {
  dimensions = dimensions_of(array)
  if dimensions.all(((first, _)) => first == 1) { return "" }
  dimensions.map(((first, size)) => "[{first}:{first + size - 1}]").join("") + "="
}

// An element, with the number of braces that open just before it and close just after it.
data Element { opened: Int, node: Node, closed: Int }

fn elements_of(items: [Node]) -> List<Element> {
  var found = items.flat_map(item => match item {
    :array(_, inner) => elements_of(inner)
    else => [Element { opened: 0, node: item, closed: 0 }]
  })

  found[0].opened += 1
  found[found.size - 1].closed += 1
  found
}

fn expect_items(text: [u8], items: [Node]) {
  expect (text == `{}`.bytes) == items.is_empty()
  if items.is_empty() { return }

  (found, elements) = (pieces(text, ',', true), elements_of(items))
  expect found.size == elements.size
  for at, element in elements {
    piece = between(found[at], `{`.repeat(element.opened), "}".repeat(element.closed))
    expect piece.equals_no_case_ascii("NULL") == (element.node is :null)
    if element.node is not :null { expect_value(unquoted(piece, `\"`, `{}`), element.node) }
  }
}

test "healthy values are written as one row, which loads as them without the decoder" (seed: u64) {
  var rng = random.new(seed)
  for _ in 0..4 {
    (schema, columns) = random_table(edit rng)
    expect_row(schema.encode(columns.map(value_of)), columns)
  }
}
