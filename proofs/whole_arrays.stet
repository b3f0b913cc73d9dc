// Lemmas that a written array comes apart into its own extents and elements.

import ../src/grammar { Block, Extent }
import ../src/loadable
import ../src/meaning
import ../src/types { Type }
import ../src/values { Array, Value }
import ../src/written
import ./layers

pub proof fn array_splits(array: Array, extents: [Extent], element_type: Type) {
  require loadable.fits_in_shape(:array(array), extents, element_type), extents.size <= 6
  claim written.text_of(:array(array)) is some(text)
    and grammar.array_parts(text) == some((extents, elements(:array(array))))

  braces = written.item_text(:array(array))
  subscripts_by_extents(array, extents, element_type)
  block_ends(:array(array), extents, element_type, 6, [])
  if written.starts_at_one(array) {
    element_count(:array(array), extents, element_type)
    prove sizes(extents).map(size => Extent { first_index: 1, size }) == extents
  } else {
    extents_read_back(extents, ['='] + braces)
  }
}

// ---- Subscripts ----

spec fn extents_text(extents: [Extent]) -> [u8] {
  outer = extents.first() else return []
  last = outer.first_index + outer.size - 1
  ['[']
    + signed_decimal(outer.first_index)
    + [':']
    + signed_decimal(last)
    + [']']
    + extents_text(extents[1..])
}

proof fn subscripts_by_extents(array: Array, extents: [Extent], element_type: Type) {
  require loadable.fits_in_shape(:array(array), extents, element_type)
  decreases extents.size
  claim written.subscripts(array) == extents_text(extents)
  claim if written.starts_at_one(array) {
    every extent in extents { extent.first_index == 1 }
  }

  claim every extent in extents { loadable.is_valid(extent) }

  if array.items[0] is :array(inner) { subscripts_by_extents(inner, extents[1..], element_type) }
}

proof fn extents_read_back(extents: [Extent], later: [u8]) {
  require later is ['=', ..], every extent in extents { loadable.is_valid(extent) }
  decreases extents.size
  claim grammar.extents(extents_text(extents) + later) == some((extents, later))

  outer = extents.first() else return
  last = outer.first_index + outer.size - 1
  rest = extents_text(extents[1..]) + later
  subscript_reads_back(outer.first_index, [':'] + signed_decimal(last) + [']'] + rest)
  subscript_reads_back(last, [']'] + rest)
  prove grammar.after_spaces(rest) == rest
  extents_read_back(extents[1..], later)
}

proof fn subscript_reads_back(number: Int, later: [u8]) {
  require -(1 << 31) <= number < (1 << 31) - 1, later is [':' | ']', ..]
  claim grammar.subscript(signed_decimal(number) + later) == some((number, later))
}

// ---- Elements ----

// An array's elements, quoted, in the order that they're written.
pub spec fn elements(value: Value) -> [[u8]] {
  if value is :array(array) {
    array.items.flat_map(item => elements(item))
  } else {
    [written.item_text(value)]
  }
}

pub spec fn all_elements(items: [Value]) -> [[u8]] { items.flat_map(item => elements(item)) }

spec fn sizes(extents: [Extent]) -> [Int] { extents.map(extent => extent.size) }

spec fn volume(extents: [Extent]) -> Int {
  claim result >= 1

  if extents is [outer, ..] { max(outer.size, 1) * volume(extents[1..]) } else { 1 }
}

proof fn element_count(value: Value, extents: [Extent], element_type: Type) {
  require loadable.fits_in_shape(value, extents, element_type)
  decreases extents.size
  claim elements(value).size == volume(extents)

  :array(array) = value else return
  prove every item in array.items { elements(item).size == volume(extents[1..]) } by {
    element_count(item, extents[1..], element_type)
  }

  equal_widths(array.items, volume(extents[1..]))
}

proof fn equal_widths(items: [Value], width: Int) {
  require every item in items { elements(item).size == width }
  claim all_elements(items).size == items.size * width

  if not items.is_empty() { equal_widths(items[1..], width) }
}

pub proof fn share_is_item(array: Array, extents: [Extent], element_type: Type, index: Int) {
  require loadable.fits_in_shape(:array(array), extents, element_type),
    0 <= index < array.items.size
  claim meaning.share(elements(:array(array)), index, array.items.size)
    == elements(array.items[index])
  claim if extents.size == 1 { elements(:array(array)).size == array.items.size }

  (items, width) = (array.items, volume(extents[1..]))
  prove every item in items { elements(item).size == width } by {
    element_count(item, extents[1..], element_type)
  }

  equal_widths(items, width)
  equal_widths(items[..index], width)

  // So the item's own elements come after just `index` whole shares.
  prove all_elements(items)
    == all_elements(items[..index]) + elements(items[index]) + all_elements(items[index + 1..])
}

// ---- Braces ----

proof fn block_ends(item: Value, extents: [Extent], element_type: Type, depth: Int, later: [u8]) {
  require loadable.fits_in_shape(item, extents, element_type), extents.size <= depth
  require item is :array(_) or later is [',' | '}', ..]
  decreases (extents.size, 0)
  claim grammar.block(written.item_text(item) + later, depth)
    == some(Block { sizes: sizes(extents), elements: elements(item), rest: later })

  if item is :array(array) {
    remaining_blocks_end(array.items, 0, extents[1..], element_type, depth - 1, later)
    starts_well(array.items[0])
    prove sizes(extents) == [array.items.size] + sizes(extents[1..])
  } else {
    layers.is_one_element(written.text_of(item) else ['N', 'U', 'L', 'L'], later)
  }
}

proof fn remaining_blocks_end(
  items: [Value],
  from: Int,
  extents: [Extent],
  element_type: Type,
  depth: Int,
  later: [u8],
) {
  require 0 <= from < items.size, extents.size <= depth
  require every item in items { loadable.fits_in_shape(item, extents, element_type) }
  decreases (extents.size, items.size - from)

  spec rest = written.joined(written.item_texts(items), ',', from + 1) + ['}'] + later
  claim grammar.remaining_blocks(written.item_text(items[from]) + rest, depth) == some(Block {
    sizes: [items.size - from] + sizes(extents),
    elements: all_elements(items[from..]),
    rest: later,
  })

  block_ends(items[from], extents, element_type, depth, rest)
  prove all_elements(items[from..]) == elements(items[from]) + all_elements(items[from + 1..])
  if from + 1 < items.size {
    remaining_blocks_end(items, from + 1, extents, element_type, depth, later)
    starts_well(items[from + 1])
  }
}

proof fn starts_well(item: Value) {
  claim written.item_text(item) is not [] | [' ' | '\t'..='\r' | '}', ..]
}
