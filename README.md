# rowlit

rowlit is a library for C programs that check a copy of a PostgreSQL table against the original, by
comparing their text exports. Comparing the bytes isn't enough, since one value has many spellings,
and each array, record or range adds its own quoting to whatever is inside it.

Your program keeps the files, and passes in rows with their column types. The library reads them into
typed values, names the path of each difference between two rows, and writes rows for reloading. It
locates an error by its byte offset in the row as you passed it. A row is one line of `COPY ... TO`
with its default options, or one of the data lines of `pg_dump`.

The library comes with rowcheck, a command that uses it to compare two whole exports and to repair a
copy. Much of the library is proved correct, and the [last section](#whats-proved-checked-and-tested)
says what is and what's only tested.

## Build it

You need the Stet toolchain and a C compiler. Run these commands, and all the others here, in this folder:

```sh
stet release --lib c rowlit.stet -o dist/c
cc -O2 -iquote dist/c hosts/c/rowcheck/*.c dist/c/librowlit.a -pthread -o dist/rowcheck
```

The first command writes the library and its header to dist/c. It also runs the proofs and the tests,
so it takes a few minutes the first time. The second builds rowcheck.

## Call it from C

This program, hosts/c/example.c, compares a row with three copies of it:

```c
#include "rowlit.h"

#include <stdio.h>
#include <string.h>

static rowlit_Bytes bytes(const char *s) { return (rowlit_Bytes){(const uint8_t *)s, strlen(s)}; }

static void compare(const rowlit_Schema *schema, const char *row, const char *copy) {
  rowlit_DifferenceListOrCompareError found = rowlit_Schema_compare(schema, bytes(row), bytes(copy));
  if (found.kind == rowlit_DifferenceListOrCompareError_failed) {
    bool is_left = found.failed.kind == rowlit_CompareError_left;
    const rowlit_RowError *error = is_left ? &found.failed.left : &found.failed.right;
    rowlit_Str problem = rowlit_describe(error->problem);
    printf("the %s is damaged at byte %lld: %.*s\n", is_left ? "row" : "copy",
           (long long)error->offset, (int)problem.size, problem.data);
    rowlit_drop_CompareError(&found.failed);
    return;
  }

  if (found.ok.size == 0) puts("equal");
  for (size_t i = 0; i < found.ok.size; i++) {
    rowlit_Text path = found.ok.data[i].path;
    printf("different at %.*s\n", (int)path.size, path.data);
  }
  rowlit_drop_DifferenceList(&found.ok);
}

int main(void) {
  rowlit_SchemaOrFault schema = rowlit_Schema_parse(bytes("id int, lots text[]"));
  if (schema.kind == rowlit_SchemaOrFault_failed) return 2;

  const char *row = "7\t{A1,NULL}";
  compare(&schema.ok, row, "7\t{\"A1\",null}");      // Only the spelling differs.
  compare(&schema.ok, row, "7\t{A1,\"NULL\"}");      // The word NULL isn't a null.
  compare(&schema.ok, row, "7\t{A1,\"never ends}");  // A quote isn't closed.
  rowlit_drop_Schema(&schema.ok);
}
```

```sh
cc -iquote dist/c hosts/c/example.c dist/c/librowlit.a -pthread -o dist/example
dist/example
```

```text
equal
different at lots[2]
the copy is damaged at byte 6: a quote that's never closed
```

| Function | What it returns |
|-|-|
| `rowlit_Schema_parse` | A table's columns. Make this once, and share it between threads if you like |
| `rowlit_Schema_decode` | A value for each column, or else a problem with its offset and path |
| `rowlit_Schema_compare` | Each difference's path and both values, or else which row is damaged, and where. If both are, it's the first, so decode the second to find its error |
| `rowlit_Schema_encode` | The line that reloads as the values that you give |
| `rowlit_Key_parse` | A table's key, from its columns' names. Threads can share it too, and it may outlive the schema |
| `rowlit_Key_bytes` | A row's key, for your hash table. The bytes don't sort usefully, and may change in a later version. It fails as `decode` does, or else with `null_key` at the row's first null key column |
| `rowlit_Key_decode` | The values of a row's key columns, in the key's order. It fails in the same way |
| `rowlit_Key_names`, `rowlit_Key_schema` | Those columns' names, and a schema of just those columns, which encodes their values |
| `rowlit_literal` | One value's text, for a report. Any control bytes in it are yours to escape |
| `rowlit_describe` | A problem in words |

The generated dist/c/rowlit.h has the types. For more examples, hosts/c/rowcheck/rows.c decodes and
encodes rows, and hosts/c/api_test.c reads and builds values. In your own program, keep these in mind:

- **Memory.** Free each result or failure with its `rowlit_drop_` function, if it has one. Text that the
  library returns has no zero byte after it.
- **Cut rows.** The library takes a row with or without its line ending, so it can't tell that an export
  was cut short. Treat a last line without a line feed as damaged, as rowcheck does.
- **Errors.** A bad row or declaration is an ordinary failure. But the process aborts if it runs out of
  memory, or if you build a struct that the header rules out, such as one with an unknown `kind`. To
  carry on even then, make the call in `rowlit_TRY`.
- **Stack.** Running out of stack aborts too, outside `rowlit_TRY`, so give each thread that calls the
  library at least 256 KiB. The release's own output advises about 1 MB, but 256 KiB is tested, by making
  the deepest calls on a stack of that size.
- **Speed and size.** Comparing two files of a million rows like those in demo/ takes about 5 s on one
  core. A row is decoded whole, and each value in it takes 56 bytes besides its text. So comparing two
  20 MB rows of ten million integers takes about 1.4 GB, or 3 GB if they all differ.

## Compare two exports with rowcheck

Give rowcheck the table's [columns](#column-types), the main site's export and the copy's export. This
page calls those files MAIN and COPY. Here it compares two exports of three equipment kits:

```sh
dist/rowcheck compare "$(cat demo/columns.txt)" demo/main.tsv demo/recovery.tsv
```

```text
line 2: supplies[1].lots[2]: NULL <> 'NULL'
line 2: supplies[1].lots[3]: '' <> NULL
line 2: supplies[1].usable.upper: '2029-01-01' <> '2028-01-01'
demo/recovery.tsv, line 3, byte 39: supplies[1].doses[2]: a byte that doesn't belong here
```

The first rows are spelled differently but are equal, so they aren't listed. The second rows differ in
three places, and the copy's third row is damaged. rowcheck exits with 0 if all is well, 1 if `compare`
finds that rows differ, and 2 on any error, as it does here.

`rowcheck rewrite COLUMNS FILE` prints a file's rows for `COPY ... FROM`, and stops at the first bad one.

### Pair rows by key

Without a key, `compare` pairs rows by line number, so both exports need the same order. With one, they
may be in any order. A key is one or more columns, spelled as they're declared and with commas between,
such as `site, id`.

```sh
dist/rowcheck compare --key id "$(cat demo/columns.txt)" demo/main.tsv demo/shuffled.tsv
```

```text
id='2': only in demo/main.tsv
id='3': supplies[1].doses[2]: '500' <> '550'
id='9': only in demo/shuffled.tsv
```

Three commands take a key:

| `rowcheck COMMAND --key KEY COLUMNS MAIN COPY` | What it prints |
|-|-|
| `compare` | The differences and the rows that only MAIN has, in MAIN's order, and then the rows that only COPY has, in its order |
| `reload` | Each row of MAIN that COPY lacks or has differently, as `rewrite` would, in MAIN's order |
| `surplus` | The key of each row that only COPY has, as a row of just the key's columns, in COPY's order |

Either file may be a pipe, so both are held in memory. Two shuffled files of a million rows like the
demo's take under 600 MB with the key `id`, and about 10 s if few rows differ. If every row does,
`reload` takes about 18 s on four cores. `compare` then takes 17 to 30 s with one difference in each
row, and longer with several.

### Repair a copy

`surplus` says which rows to delete from the copy, and `reload` gives the rows to put in:

```sh
dist/rowcheck surplus --key id "$(cat demo/columns.txt)" demo/main.tsv demo/shuffled.tsv
dist/rowcheck reload --key id "$(cat demo/columns.txt)" demo/main.tsv demo/shuffled.tsv
```

```text
9
2	Airway kit	\N	{"(ETT-7,\\"{A1,NULL,\\"\\"\\"\\"}\\",,\\"[2026-01-01,2029-01-01)\\")"}
3	Infusion pump	\N	{"(NACL,{},\\"{250,500}\\",empty)"}
```

If they report no error, both exit with 0, whether or not they print rows. If either file has a
[bad row](#bad-rows), or a row that they would print can't be written, they print nothing at all and
exit with 2.

Apply the two outputs together, and only if both commands succeeded. Here the copy is the table
`kits`, whose primary key is `id`, and nothing has changed it since copy.tsv was exported. First set
`expected_rows` to the number of rows that the main site says it exported:

```sh
main_is_whole() {
  [ "$(wc -l < main.tsv)" -eq "$expected_rows" ] && return
  echo "main.tsv doesn't have the expected number of rows" >&2
  return 1
}

columns=$(cat demo/columns.txt)
main_is_whole &&
dist/rowcheck surplus --key id "$columns" main.tsv copy.tsv > surplus.tsv &&
dist/rowcheck reload --key id "$columns" main.tsv copy.tsv > reload.tsv &&
psql -v ON_ERROR_STOP=1 <<'SQL'
BEGIN;
CREATE TEMP TABLE surplus AS SELECT id FROM kits WITH NO DATA;
CREATE TEMP TABLE reloaded (LIKE kits);
\copy surplus FROM 'surplus.tsv'
\copy reloaded FROM 'reload.tsv'
DELETE FROM kits USING surplus WHERE kits.id = surplus.id;
INSERT INTO kits SELECT * FROM reloaded ON CONFLICT (id) DO UPDATE
  SET name = excluded.name, checked = excluded.checked, supplies = excluded.supplies;
COMMIT;
SQL
```

**An export that's cut between two rows looks whole.** If MAIN is cut like that, `surplus` lists good
rows for you to delete, which is why the script counts them first. Check that COPY's export finished
too, by its exit code or its number of rows. Take most care with a pipe, since rowcheck can't see its
writer fail.

An export that fails may also write nothing. So if MAIN has no bytes and COPY has some, `surplus` prints
nothing, reports `MAIN: the export is empty` before COPY's bad rows, and exits with 2. If the main
table is truly empty, empty its copy by hand.

### Bad rows

In every command, a row is bad if it doesn't decode, or if it's a last line without a line feed. For the
latter, rowcheck says that the export is cut short, at the byte just after that line's end. An empty
file has no rows.

`compare` reports each damaged or cut line of either file once, and exits with 2. It never lists one as
`only in` its file. Without a key, the reports go by line number, and MAIN's comes first within a line.

With a key, a row is also bad if it has a null key column, or if it repeats the key of an earlier row of
its file. That earlier row still counts, and a null deeper inside a key column is an ordinary value.
Each bad row is reported and otherwise treated as absent, and the command exits with 2.

### How differences are printed

Each difference takes one line. Two arrays are compared item by item if they have the same size and
first subscript in every dimension. Otherwise they're one difference, with both whole values.

A value or a key that has any byte below 32, or byte 127, is printed as SQL's `E'...'`, as in
`E'it''s\n\x1b'`. Inside that, a line feed is `\n`, a carriage return `\r`, a tab `\t`, a backslash `\\`
and a quote `''`. Any other such byte is `\x` and two lowercase hexadecimal digits.

## Column types

Declare each column's name and type, with commas between, as in demo/columns.txt. A name may be in
double quotes.

| Kind | Write |
|-|-|
| Numbers | `int2`, `int4`, `int8`, `float4`, `float8`, `numeric`, or SQL's names, such as `bigint` |
| Times, in the ISO date style | `date`, `timestamp`, `timestamptz` |
| Other scalars | `text`, `varchar`, `char`, `bool`, `bytea`, `uuid` |
| An array, of one to six dimensions | `TYPE[]` |
| A record | `(name TYPE, name TYPE)` |
| A range | `int4range`, `int8range`, `numrange`, `daterange`, `tsrange`, `tstzrange`, `range(TYPE)` |

Declare any other type as `text`, such as an enum, `jsonb`, `interval`, a multirange or a whole
`box[]`. It's then unquoted like the rest, and compared byte for byte.

### Padding

The spaces at the end of a `char`, `character` or `bpchar` are ignored in `compare` and in a key, at
any depth, so a `char(8)` can be a good copy of a `char(6)`. Every other space counts, as all do in a
`text` or a `varchar`. A `char` decodes as text with its padding, and is reported and written with it.

Padding is each byte 32 after the value's last other byte, however it's escaped. So:
- A `char` of only spaces equals an empty string, though never a null.
- Keys that differ only in padding pair across files, and are a repeat within one. `reload` leaves alone
  a row that differs only in padding.
- A range's bounds meet if they differ only in padding, so `["A ",A)` is `empty` in a `range(char)`, as
  it is in the database.

### Modifiers

`encode` refuses a number or time that its modifier wouldn't let reload as it is, at any depth, with
the path of the first one. A value that fits is written as you gave it, so 1.230 keeps its zero in a
`numeric(5,2)`. `decode` and `compare` ignore modifiers.

| Type | What can be declared | What `encode` refuses |
|-|-|-|
| `numeric(p,s)`, `decimal(p,s)` | p from 1 to 1000, and s from -1000 to 1000, or 0 if it's left out | A value that rounding to s places would change, with `would_change`. Any other that's infinite, or at least 10^(p-s) in magnitude, with `out_of_range`. NaN fits |
| `timestamp(p)`, `timestamptz(p)` | A p that isn't negative, where above 6 means 6 | A value that rounding to p places of a second would change, with `would_change` |

Any other type's modifier is accepted and ignored. To give a range's bounds one, write
`range(numeric(5,2))`.

## Limits

- A `varchar` or `char` length isn't applied, since counting characters needs the encoding. The
  database may pad, trim or refuse such text.
- Both exports need the same encoding, which isn't checked. It can't be one like Shift JIS, which reuses
  ASCII bytes inside a character, since such text may be changed without warning.
- If both files are pipes, they must be written at the same time. A script that fills one named pipe
  before it opens the other can leave itself and rowcheck waiting forever.
- Output mustn't be appended to its own input. With `rewrite COLUMNS f >> f`, the file can keep growing.
- A reversed range of `bool`, `uuid` or `bytea` is accepted. No export has one, and the database
  refuses it openly.
- A value that you build thousands of levels deep, which no row decodes to, may run out of stack.

## What's proved, checked and tested

The library is written in Stet, whose compiler proves that the claims in the code hold for every input.
Taking off and putting on the quoting, comparing rows and making keys are proved, as listed below.
Nothing in rowcheck is proved. The main claims are in rowlit.stet.

The proofs take the database's format from our own definitions, in src/grammar.stet and
src/meaning.stet. They start from the column types and the key that the library read from your
declarations. **That reading is only tested, and so is reading or writing a single number, time,
boolean, `bytea` or `uuid`,** except that every integer is proved to reload. So it rests partly on
tests that equal rows compare as equal and share a key, that no difference is missed, and that a
written row reloads as the values that you gave.

**Proved for every input:**
- **Reading.** `decode` takes the quoting off any nesting of arrays, records and ranges just as those
  definitions say, and refuses just the rows that they call invalid. Rows that stand for the same values
  compare as equal.
- **Ranges.** An `int4range`, an `int8range` or a range of finite dates keeps its members when it's
  read. Any range but an `int4range`, `int8range` or `daterange` keeps its bounds, unless they're equal
  and not both included, which makes it `empty`. Only a range of numbers or times is refused for the
  order or size of its bounds.
- **Comparing.** For two rows that decode, `compare` lists every difference once and in order, with its
  path and both values, and nothing else. The list is empty exactly when their values are equal.
  Numerics go by value, so 1.50 equals 1.5, and arrays of different shapes are one difference. If a row
  doesn't decode, `compare` fails with `decode`'s error.
- **Padding.** At any depth, two `char` values are equal exactly when they're the same without their
  trailing spaces, and two other texts exactly when they're the same bytes.
- **Offsets.** An error that names a zero byte, a bad row escape or a line break points at the first of
  those in the row that you passed in. A wrong number of fields never hides one that's in a column. Any
  other error's offset is proved not to be beyond the row's end. That it points at the fault, such as a
  bad digit deep inside an array, is only tested.
- **Writing.** What `encode` returns is exactly one row: its only line break is the last byte, and its
  only tabs are between the columns. Values that fit their columns decode from it as the very same
  values, so a null, an empty string and the word NULL stay apart at every depth. `encode` refuses such
  values only if the row is too large or they're nested too deep. src/loadable.stet defines what fits.
  It counts a number, time, boolean, `bytea` or `uuid` only if its own text reads back as it, and a
  range only if reading would leave it as it is.
- **Modifiers.** In a row that `encode` accepts, no numeric or timestamp at any depth has a digit that
  its type's modifier would round away, and no numeric is too large for its modifier.
- **Keys.** Two rows that have keys get the same bytes exactly when their values in each key column are
  equal, in the sense that `compare` uses. A row that doesn't decode fails with `decode`'s error. Any
  other has a key unless a key column is null, and then it fails at the start of the first such field,
  with that column as its path.
- **Crashes.** Every call ends, and none aborts, unless it runs out of stack or memory, or you pass a
  struct that the header rules out, such as a numeric whose exponent is 200,000.

**Checked on every call:** `encode` reads its row back, and fails unless it gets equal values, with
the same padding. That covers whatever the proof of writing doesn't, such as a value of the wrong type.
Neither that proof nor this check knows a text's declared length, the database's encoding, or the
order of bounds that aren't numbers or times. So the database may still change or refuse such a value.

**Also only tested:**
- That no value of a declared type is too deep to write.
- The names and the schema that a key gives back.
- Which ranges of numbers or times are refused, and a discrete range's `[low,high)` form or its
  infinite bounds.
- Which problem an error names, and its path, except as said above.
- `literal`, the stack that a call needs, and its time on long damaged rows.
- All of rowcheck, including its reports of cut and damaged lines, how it prints values, its pairing by
  key and its repairs. slow/million_rows.py measures their time and memory.

tests/ draws random rows of every kind of type, with arrays of up to six dimensions and ranges of
every form. A speller that shares no code with the library spells them in many ways, changes them in
several places at once and damages them, and a separate loader checks what `encode` writes.

test/hosts.sh makes the release for C and tests that. It also runs this page's build and examples,
and its repair script with a stand-in for `psql`.

No test runs against a PostgreSQL server, so a misreading of its format that the code, the
definitions and the tests all share would go unnoticed. The SQL above was run by hand on
PostgreSQL 15, where it repaired a table of 100,000 rows.
