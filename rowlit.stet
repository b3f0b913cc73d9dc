// Reads, compares and writes the rows of a PostgreSQL text export.
//
// "deep recursion" and "deep values" let a claim leave out running out of stack. `stet prove` may
// say that one doesn't need "deep values", but the release for C does.

must only panic explicitly
must terminate

import ./proofs/keys
import ./proofs/round_trip
import ./src/comparison { Padding }
import ./src/declarations
import ./src/decoder { RowError }
import ./src/encoder { EncodeError }
import ./src/equality
import ./src/fault { Fault, Problem }
import ./src/grammar
import ./src/key_bytes
import ./src/loadable
import ./src/meaning
import ./src/paths
import ./src/types { Field }
import ./src/values { Value }
import ./src/written

// A table's columns. It never changes, so several threads can use one at once.
pub type Schema { columns: List<Field> }

// The columns that identify a table's rows. It keeps its own copy of the table's columns, and never
// changes, so several threads can use one at once.
pub type Key { whole: Schema, indexes: List<Size>, columns: List<Field> }
  claim every index in @indexes { index < @whole.columns.size }
  claim @columns == @indexes.map(index => @whole.columns[index])

// The values that two rows have at a path, such as parts[2].shelf_life.upper.
pub data Difference { path: Text, left: Value, right: Value }

// Which of two rows couldn't be decoded. If neither could, it's the left.
pub type CompareError = left(RowError) | right(RowError)

// Reads a declaration in UTF-8, such as "id int8, parts (code text, shelf_life daterange)[]".
export fn Schema.parse(declaration: [u8]) -> Schema fails Fault {
  claim never panics except ["deep recursion"]

  Schema { columns: declarations.parse_columns(declaration) }
}

// Returns a value for each column. `row` is one line of an export, with or without its line ending.
export fn Schema.decode(self, row: [u8]) -> List<Value> fails RowError {
  spec line = grammar.line_of(row)

  claim never panics except ["deep recursion", "deep values"]

  // A valid row gives just the values that it stands for, and any other row is refused.
  claim identical(meaning.of_row(row, @columns), if succeeds { some(result) } else { none })
  claim if fails RowError(error) { error.offset <= line.size }

  // A zero byte, a bad escape or a line break is reported where it begins in `row` itself.
  claim if fails RowError(error) and grammar.is_flaw(error.problem) {
    grammar.is_first_flaw(line, error.problem, error.offset)
  }

  // A wrong number of fields never hides one that's in a column.
  claim if grammar.line_fields(line).size != @columns.size {
    fails RowError(error)
      and grammar.is_flaw(error.problem) == grammar.has_flaw_in_fields(line, @columns.size)
  }

  decoder.decode(@columns, row)
}

// Returns every difference between two rows' values, so none if they're only spelled differently.
// The spaces at the end of a `char` are ignored, though a difference's values still have them.
export fn Schema.compare(self, left: [u8], right: [u8]) -> List<Difference> fails CompareError {
  claim never panics except ["deep recursion", "deep values"]
  claim if @decode(left) returns ours and @decode(right) returns theirs {
    succeeds
      and result.is_empty() == equality.are_equal_rows(ours, theirs, @columns, Padding.ignored)
  } else {
    fails
  }

  claim if @decode(left) returns ours and @decode(right) returns theirs {
    succeeds
      and lists(
        result,
        equality.differences(
          :record(ours),
          :record(theirs),
          :record(@columns),
          [],
          Padding.ignored,
        ),
        @columns,
      )
  }

  // Rows that stand for the same values never differ, however each of their layers is quoted.
  claim if meaning.of_row(left, @columns) is some(ours)
      and identical(meaning.of_row(right, @columns), some(ours)) {
    succeeds and result.is_empty()
  }

  claim if fails CompareError.left(error) { @decode(left) fails RowError(own) and own == error }
  claim if fails CompareError.right(error) { @decode(right) fails RowError(own) and own == error }

  left_values = @decode(left) catch error { fail CompareError.left(error) }
  right_values = @decode(right) catch error { fail CompareError.right(error) }
  proof equality.equals_itself(:record(left_values), :record(@columns), Padding.ignored)

  var differences = List<Difference>()
  mismatches = comparison.mismatches(left_values, right_values, @columns, Padding.ignored)
  spec places = equality.places(mismatches)
  for _index, found in take mismatches {
    invariant lists(differences, places[.._index], @columns)

    proof equality.has_name(
      found,
      0,
      :record(left_values),
      :record(right_values),
      :record(@columns),
      Padding.ignored,
    )
    path = paths.text(@columns, found.path)
    differences.push(Difference { path, left: found.left, right: found.right })
  }

  differences
}

// Whether `differences` are just these places, in order, each with its name and its two values.
spec fn lists(differences: [Difference], places: [equality.Place], columns: [Field]) -> Bool {
  differences.size == places.size and every index, difference in differences {
    paths.name_in(:record(columns), places[index].path) == some(['.'] + difference.path.bytes)
      and identical(difference.left, places[index].left)
      and identical(difference.right, places[index].right)
  }
}

// Returns the line, with its line feed, that loads as these values. It needs one for each column.
export fn Schema.encode(self, fields: [Value]) -> List<u8> fails EncodeError {
  spec is_loadable =
    loadable.all_fit(fields, @columns) and written.line(fields).size < (1 << 30) - 2

  claim never panics except ["deep recursion", "deep values"]

  // It loads as equal values, with the same padding.
  claim if succeeds {
    meaning.of_row(result, @columns) is some(loaded)
      and equality.are_equal_rows(fields, loaded, @columns, Padding.counted)
  }

  // No modifier makes the database round or refuse a number or a time in it, however deep that is.
  claim if succeeds {
    loadable.survives_modifiers(:record(fields), :record(@columns))
  }

  // It's exactly one row: its only line break is the last byte, and its only tabs are between
  // fields.
  claim if succeeds {
    result is [.., '\n']
      and result[..result.size - 1].all(byte => byte is not '\n' | '\r')
      and result.count_of('\t') == @columns.size - 1
  }

  // Values that their columns can hold are accepted, and load as the very same ones. So a null, an
  // empty string and the word NULL stay apart. That no type's values are too deep is only tested.
  claim if is_loadable {
    if succeeds {
      identical(meaning.of_row(result, @columns), some(fields))
    } else {
      fails EncodeError(error) and error.problem is :too_deep
    }
  }

  proof written.is_one_line(fields, 0)
  proof equality.equals_itself(:record(fields), :record(@columns), Padding.counted)
  proof if is_loadable {
    round_trip.row_reads_back(fields, @columns)
    loadable.what_fits_survives(:record(fields), :record(@columns))
  }

  encoder.encode(@columns, fields, encoder.max_row_size)
}

// Reads the names of a key's columns in UTF-8, such as "site, id".
export fn Key.parse(schema: Schema, declaration: [u8]) -> Key fails Fault {
  claim never panics

  indexes = declarations.parse_key(declaration, schema.columns)
  Key { whole: schema, indexes, columns: indexes.map(index => schema.columns[index]) }
}

// Returns the names of the key's columns, in the key's order and as a path has them.
export fn Key.names(self) -> List<Text> {
  claim never panics

  @columns.map(column => column.name)
}

// Returns a table of just the key's columns, in the key's order and with their modifiers. It
// encodes what the key's `decode` returns.
export fn Key.schema(self) -> Schema {
  claim never panics

  Schema { columns: @columns }
}

// Returns the values of a row's key columns, in the key's order. All of the row has to decode, and
// none of those can be null.
export fn Key.decode(self, row: [u8]) -> List<Value> fails RowError {
  claim never panics except ["deep recursion", "deep values"]

  claim if @whole.decode(row) fails RowError(error) { fails RowError(own) and own == error }
  claim if @whole.decode(row) returns all {
    if @indexes.any(index => all[index] is :null) {
      fails RowError(error) and @reports_first_null(error, row, all)
    } else {
      succeeds and identical(result, @indexes.map(index => all[index]))
    }
  }

  fields = @whole.decode(row)
  if @indexes.filter(index => fields[index] is :null).min() is some(first) {
    fail decoder.error_at_column(@whole.columns, row, first, :null_key)
  }

  @indexes.map(index => fields[index])
}

// Whether an error is at the start of the row's first field that's a null in a key column.
spec fn Key.reports_first_null(self, error: RowError, row: [u8], fields: [Value]) -> Bool {
  require fields.size == @whole.columns.size

  error.problem is :null_key and any first in @indexes {
    fields[first] is :null
      and (every index in @indexes { index >= first or fields[index] is not :null })
      and error.path == @whole.columns[first].name
      and error.offset == grammar.start_of_field(grammar.line_of(row), first)
  }
}

// Returns bytes for a hash table, which two rows share just when their key columns hold equal
// values. It fails as `decode` does. The bytes don't sort usefully, and aren't for storing.
export fn Key.bytes(self, row: [u8]) -> List<u8> fails RowError {
  claim never panics except ["deep recursion", "deep values"]
  claim if @decode(row) fails RowError(error) { fails RowError(own) and own == error }
  claim if @decode(row) returns fields {
    succeeds and result == key_bytes.fields_bytes(fields, @columns, 0)
  }

  key_bytes.of(@decode(row), @columns)
}

// Two rows have the same key exactly when each of their key columns holds equal values.
pub proof fn same_key_means_equal_values(key: Key, left: [u8], right: [u8]) {
  claim if key.whole.decode(left) returns ours
      and key.whole.decode(right) returns theirs
      and key.bytes(left) returns our_key
      and key.bytes(right) returns their_key {
    (our_key == their_key) == every index in key.indexes {
      equality.are_equal(
        ours[index],
        theirs[index],
        key.whole.columns[index].field_type,
        Padding.ignored,
      )
    }
  }

  if key.decode(left) returns ours and key.decode(right) returns theirs {
    keys.same_fields(ours, theirs, key.columns, 0, [], [])
  }
}

// Returns a value's text as a query would show it, without a row's escapes, or none for a null.
export fn literal(value: Value) -> List<u8>? fails Problem {
  claim never panics except ["deep recursion", "deep values"]

  encoder.literal(value, encoder.max_row_size)
}

// Returns a problem in words, such as "a quote that's never closed".
export fn describe(problem: Problem) -> Str { problem.message }
