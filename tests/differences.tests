// Changes a random row in many places at once, and notes each difference as it makes it.

import random { Rng }
import ../rowlit { Difference, literal }
import ./speller {
  Node, Shape, dimensions_of, has_members, plain, random_node, random_schema, row_of, value_of,
}

// Returns a changed copy of the node at `path`, and adds its differences to `made`.
fn change(edit rng: Rng, shape: Shape, node: Node, path: Str, edit made: List<Difference>) -> Node {
  other = match rng.below(if node is :scalar(_) | :null { 3 } else { 12 }) {
    0 => random_node(edit rng, shape)
    1 => near_miss(edit rng, node)
    else => node
  }

  if outline(other) != outline(node) {
    made.push(Difference { path, left: value_of(node), right: value_of(other) })
    return other
  }

  match (node, shape) {
    (:array(_, _), :array(element)) => change_items(edit rng, element, node, path, edit made)
    (:record(fields), :record(shapes)) =>
      :record(change_fields(edit rng, shapes, fields, "{path}.", edit made))
    (_, :range(bound)) => change_bounds(edit rng, bound, node, path, edit made)
    (_, :discrete_range(kind)) => change_bounds(edit rng, :scalar(kind), node, path, edit made)
    else => plain(node)
  }
}

fn change_items(
  edit rng: Rng,
  element: Shape,
  node: Node,
  path: Str,
  edit made: List<Difference>,
) -> Node {
  :array(first, items) = node else return change(edit rng, element, node, path, edit made)
  :array(first, List.filled_by(items.size, at => {
    change_items(edit rng, element, items[at], "{path}[{at + first}]", edit made)
  }))
}

fn change_fields(
  edit rng: Rng,
  shapes: [Shape],
  fields: [Node],
  prefix: Str,
  edit made: List<Difference>,
) -> List<Node> {
  List.filled_by(fields.size, at => {
    change(edit rng, shapes[at], fields[at], "{prefix}f{at}", edit made)
  })
}

fn change_bounds(
  edit rng: Rng,
  bound: Shape,
  node: Node,
  path: Str,
  edit made: List<Difference>,
) -> Node {
  :range(brackets, bounds) = node else return node
  var changed = copy bounds
  for side, name in ["lower", "upper"] {
    var tried = copy changed, inside = List<Difference>()
    tried[side] = change(edit rng, bound, bounds[side], "{path}.{name}", edit inside)
    if is_same_sort(tried[side], bounds[side]) and has_members(brackets, tried) {
      changed = tried
      made += inside
    }
  }

  :range(brackets, changed)
}

// Whether one bound can replace another without changing the range's brackets.
fn is_same_sort(left: Node, right: Node) -> Bool {
  match (left, right) {
    (:null, _) | (_, :null) => false
    (:scalar(a), :scalar(b)) => (a.rank is :finite(_)) == (b.rank is :finite(_))
    else => true
  }
}

// Returns the same parts in another shape or with other brackets, where the type allows that.
fn near_miss(edit rng: Rng, node: Node) -> Node {
  match node {
    :array(_, items) if not items.is_empty() =>
      reshaped(node, rng.below(min(dimensions_of(node).size + 1, 6)), rng.chance(0.5))
    :range(brackets, bounds) if not brackets.is_discrete => {
      var other = brackets
      side = rng.below(2)
      other.is_inclusive[side] = not other.is_inclusive[side]
      if has_members(other, bounds) { :range(other, bounds) } else { node }
    }
    else => node
  }
}

// Changes the size or the first subscript of one dimension, or adds one after the last.
fn reshaped(node: Node, dimension: Int, is_resized: Bool) -> Node {
  :array(first, items) = node else return :array(1, [node])
  if dimension > 0 {
    :array(first, items.map(item => reshaped(item, dimension - 1, is_resized)))
  } else if is_resized and items.size > 1 {
    :array(first, items[1..])
  } else {
    :array(if first == 0 { 1 } else { 0 }, items)
  }
}

// Returns a node without what's in its parts. Nodes whose outlines differ are one difference.
fn outline(node: Node) -> Node {
  match plain(node) {
    :array(first, items) =>
      :array(first, items.map(item => if item is :array(_, _) { outline(item) } else { Node.null }))
    :record(_) => :record([])
    :range(brackets, bounds) =>
      :range(brackets, bounds.map(bound => if bound is :null { Node.null } else { :record([]) }))
    other => other
  }
}

test "every difference is listed once and in order, with its path and both values" (seed: u64) {
  var rng = random.new(seed)
  (schema, shapes) = random_schema(edit rng)
  columns = shapes.map(shape => random_node(edit rng, shape))
  row = row_of(edit rng, columns)
  for _ in 0..4 {
    var made = List<Difference>()
    changed = change_fields(edit rng, shapes, columns, "", edit made)
    found = schema.compare(row, row_of(edit rng, changed))
    expect "{found}" == "{made}"

    // Whoever reads a report can see that the two values differ.
    expect found.all(difference => literal(difference.left) != literal(difference.right))
  }
}
