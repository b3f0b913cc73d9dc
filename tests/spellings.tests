// Tries the library on random rows, healthy and damaged.

import random { Rng }
import ../rowlit { CompareError, Schema }
import ../src/decoder { RowError }
import ../src/fault { Problem }
import ./helpers { remove_mark }
import ./scalars { Scalar, pick, text_scalar }
import ./speller {
  Brackets, Node, cells, declaration, has_members, marked_offset, moved, plain, printed,
  random_node, random_shape, random_table, row_of, spell, spell_row, step_name, value_of,
}

// Returns each way to replace one node, with that node's path.
fn variations(node: Node, replacements: fn(Node) -> List<Node>) -> List<(Node, Text)> {
  var found = replacements(node).map(other => (other, Text("")))
  (:array(_, parts) | :record(parts) | :range(_, parts)) = node else return found
  for at, part in parts {
    for (other, path) in variations(part, replacements) {
      // A null in place of a whole row of an array's items would make it ragged.
      if node is :array(_, _) and part is :array(_, _) and other is :null { continue }

      var changed = copy parts
      changed[at] = other
      whole_path = step_name(node, at) + path
      found.push(match node {
        :array(first, _) => (:array(first, changed), whole_path)
        // It lost a bound.
        :range(brackets, _) if other is :null => (:range(brackets, changed), "")
        :range(brackets, _) if not has_members(brackets, changed) => continue
        :range(brackets, _) => (:range(brackets, changed), whole_path)
        else => (:record(changed), whole_path)
      })
    }
  }

  found
}

test "every spelling gives the same values, and they're written as one row that reloads" (
  seed: u64,
) {
  var rng = random.new(seed)
  (schema, columns) = random_table(edit rng)
  (row, fields) = (row_of(edit rng, columns), columns.map(value_of))
  expect printed(schema.decode(row)) == printed(fields)
  expect schema.compare(row, row_of(edit rng, columns)).is_empty()
  expect schema.compare(row, row_of(edit rng, columns.map(plain))).is_empty()

  written = schema.encode(fields)
  expect printed(schema.decode(written)) == printed(fields)
  expect written.find('\n') == written.size - 1 and not written.has('\r')
}

fn lookalikes(node: Node) -> List<Node> {
  others: List<Node> = match node {
    :scalar(Scalar { kind: :text, .. }) => [
      :null,
      :scalar(text_scalar("")),
      :scalar(text_scalar(" ")),
      :scalar(text_scalar("NULL")),
    ]
    else => [Node.null] + [-1, 1].filter_map(distance => moved(node, distance))
  }

  others.filter(other => other != node)
}

test "one changed value is found at its path, and nothing else is" (seed: u64) {
  var rng = random.new(seed)
  (schema, columns) = random_table(edit rng)
  row = row_of(edit rng, columns)
  for (variation, path) in variations(:record(columns), lookalikes) {
    :record(changed) = variation else continue
    expect schema.compare(row, row_of(edit rng, changed)).map(found => ".{found.path}") == [path]
  }
}

fn damaged_at_mark(marked: Str) -> Node {
  (text, offset) = remove_mark(marked)
  :damaged(cells(text[..offset]) + cells(text[offset..], true))
}

fn damage(node: Node) -> List<Node> {
  if node is :scalar(scalar) and scalar.kind.is_ordered { [damaged_at_mark("1^x2")] } else { [] }
}

test "a bad byte is located in the original row, however it's spelled" (seed: u64) {
  var rng = random.new(seed)
  (schema, columns) = random_table(edit rng)
  for (variation, path) in variations(:record(columns), damage) {
    :record(damaged) = variation else continue
    row = spell_row(edit rng, damaged)
    offset = marked_offset(row)
    expected = RowError { problem: :unexpected_byte, offset, path: path.trim_prefix(".") }
    expect schema.decode(row.map(cell => cell.byte)) fails expected
  }
}

// Each problem that a value can have, in each kind of text that can have it.
const bad_values: List<(Text, Text, Problem)> = [
  ("bool", " ^maybe", :not_a_boolean),
  ("int2", "\t^32768", :out_of_range),
  ("float4", " ^1e39", :out_of_range),
  ("numeric", "1.2^.3", :unexpected_byte),
  ("bytea", `\\\101\^400`, :unexpected_byte),
  ("uuid", "a0ee-b^g99", :unexpected_byte),
  ("date", " ^2027-02-29", :out_of_range),
  ("timestamp", "2027-01-08 09:^60", :out_of_range),
  ("timestamptz", "2027-01-08 09:30^.5+01", :unexpected_byte),
  ("timestamptz", "2027-01-08 09:30+0005^:30", :unexpected_byte),
  ("text[]", `{"\"",^"b}`, :unclosed_quote),
  ("text[]", `{"\\"^b}`, :unexpected_byte),
  ("text[]", `{{"\""},^{b,c}}`, :ragged_array),
  ("text[]", ` ^[1:3]={a,b}`, :wrong_dimensions),
  ("text[]", `{{{{{{^{a}}}}}}}`, :too_many_dimensions),
  ("numeric[]", `{\1,"1e^"}`, :unexpected_end),
  ("(a text, b text)", `(\,,^"b"")`, :unclosed_quote),
  ("(a text, b text)", `(""""^)`, :too_few_fields),
  ("(a text, b text)", `("""",\\^,c)`, :too_many_fields),
  ("range(text)", `["""",b^,c]`, :unexpected_byte),
  ("int4range", `["1",-^)`, :unexpected_end),
  ("int4range", " ^[2,1]", :reversed_range),
]

// Puts a node of the declared type inside `depth` more layers, and returns their type and value.
fn bury(edit rng: Rng, declared: Str, node: Node, depth: Int) -> (Text, Node) {
  if depth == 0 { return (declared, node) }

  (inner_type, inner) = bury(edit rng, declared, node, depth - 1)
  match rng.below(3) {
    0 if not inner_type.ends_with("[]") => ("{inner_type}[]", :array(1, [:null, inner, :null]))
    1 => {
      brackets = Brackets { is_inclusive: [false, rng.chance(0.5)], is_discrete: false }
      ("range({inner_type})", :range(brackets, [:null, inner]))
    }
    else => {
      shape = random_shape(edit rng, 1)
      ("(a {declaration(shape)}, b {inner_type})", :record([random_node(edit rng, shape), inner]))
    }
  }
}

test "every problem with a value is located in the original row, at any depth" (seed: u64) {
  var rng = random.new(seed)
  for (declared, text, problem) in bad_values {
    shape = random_shape(edit rng, 1)
    (outer_type, outer) = bury(edit rng, declared, damaged_at_mark(text), rng.below(4))
    schema = Schema.parse("a {declaration(shape)}, b {outer_type}")
    row = spell_row(edit rng, [random_node(edit rng, shape), outer])
    expect schema.decode(row.map(cell => cell.byte)) fails RowError(error)
      and (error.problem, error.offset) == (problem, marked_offset(row))
  }
}

const flaws: List<(Text, Problem)> = [
  ("\u{0}", :zero_byte),
  ("\\\u{0}", :zero_byte),
  (`\0z`, :zero_byte),
  (`\000`, :zero_byte),
  (`\x0z`, :zero_byte),
  (`\x00`, :zero_byte),
  (`\400`, :bad_escape),
  (`\777`, :bad_escape),
  (`\.`, :bad_escape),
  ("\r", :line_break),
  ("\n", :line_break),
]

test "a zero byte, a bad escape or a line break is located wherever it's put" (seed: u64) {
  var rng = random.new(seed)
  (schema, columns) = random_table(edit rng)
  healthy = row_of(edit rng, columns)
  for index, column in columns {
    var text = spell(edit rng, column) else continue
    if text.is_empty() { continue }
    text[rng.below(text.size)].is_marked = true

    var marked_columns = copy columns
    marked_columns[index] = :damaged(text)
    marked = spell_row(edit rng, marked_columns)
    (bytes, offset) = (marked.map(cell => cell.byte), marked_offset(marked))
    for (flaw, problem) in flaws {
      row = concat([bytes[..offset], flaw, bytes[offset..]])
      expected = RowError { problem, offset, path: "f{index}" }
      expect schema.decode(row) fails expected
      expect schema.compare(row, healthy) fails CompareError.left(expected)
      expect schema.compare(healthy, row) fails CompareError.right(expected)
    }
  }
}

test "a wrong number of fields hides no flaw that's in a column" (seed: u64) {
  var rng = random.new(seed)
  (schema, columns) = random_table(edit rng)
  for count in 1..=columns.size + 2 {
    if count == columns.size { continue }

    // Once a tab is lost or gained, a field needn't have its column's type.
    fields = List.filled_by(count, _ => row_of(edit rng, [pick(edit rng, columns)]))
    miscount = RowError {
      problem: if count < columns.size { :too_few_fields } else { :too_many_fields },
      offset: fields.first_items(columns.size).join(['\t']).size,
      path: "",
    }

    whole = fields.join(['\t'])
    expect schema.decode(concat([whole, pick(edit rng, ["", "\n", "\r\n"])])) fails miscount
    for index in 0..count {
      offset = fields[..index + 1].join(['\t']).size
      for (flaw, problem) in flaws {
        later = pick(edit rng, ["x", "\u{0}", `\`])
        row = concat([whole[..offset], flaw, whole[offset..], later])
        expected = if index < columns.size {
          RowError { problem, offset, path: "f{index}" }
        } else {
          miscount
        }

        expect schema.decode(row) fails expected
      }
    }
  }
}

test "a row that's cut or has a byte changed is refused, or else can be written back" (seed: u64) {
  var rng = random.new(seed)
  (schema, columns) = random_table(edit rng)
  original = schema.encode(columns.map(value_of))
  noise = "\"\\,()[]\{}\t\n N1".bytes
  for _ in 0..30 {
    var row = copy original
    at = rng.below(row.size)
    if rng.below(4) == 0 { row.truncate(at) } else { row[at] = noise[rng.below(noise.size)] }
    fields = schema.decode(row) catch error {
      expect error.offset <= row.size
      continue
    }

    expect printed(schema.decode(schema.encode(fields))) == printed(fields)
  }
}
