// Declares keys, and checks which rows share one.

import ../rowlit { Key, Schema }
import ../src/fault { Fault, Problem }

fn key_for(columns: Str, names: [u8]) -> Key { Key.parse(Schema.parse(columns), names) }

const odd_columns = `id int, site text, "a, ""b""" (c int)[], Größe numrange, "id" text`

fn names_in(declaration: Str) -> List<Text> { key_for(odd_columns, declaration).names() }

test names_in {
  "id"               => ["id"]
  "site,id"          => ["site", "id"]
  "  id  , Größe\n"  => ["id", "Größe"]
  `"a, ""b""", site` => [`"a, ""b"""`, "site"]
  `"id", id`         => [`"id"`, "id"]
}

test "a missing, unknown or repeated name is refused at the ^" {
  (marked, problem) = each(
    ("^", Problem.unexpected_end),
    ("  ^", :unexpected_end),
    ("id,^", :unexpected_end),
    ("^,id", :unexpected_byte),
    ("id, ^,site", :unexpected_byte),
    ("id ^site", :unexpected_byte),
    ("id^.c", :unexpected_byte),
    (`id, ^"site`, :unclosed_quote),
    ("id, ^nope", :unknown_column),
    ("^ID", :unknown_column),
    (`^"site"`, :unknown_column),
    ("^c", :unknown_column),
    ("id, ^id", :duplicate_name),
    ("id,site,^id,nope", :duplicate_name),
  )

  offset = marked.bytes.find_or_end('^')
  expect key_for(odd_columns, marked.replace("^", "")) fails Fault { problem, offset }
}

test "a name that isn't UTF-8 is never taken for one that is" {
  expect key_for("a\u{fffd} int", ['a', 0xf6]) fails Fault { problem: :unexpected_byte, offset: 1 }
}
