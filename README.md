# rowlit

A library for C programs that reads, compares and writes the rows of a PostgreSQL text export
(`COPY ... TO`, or the data lines of `pg_dump`). It peels arrays, records and ranges that are quoted
inside one another into typed values, names the path of each difference between two rows, and locates
an error by its byte offset in the row as you passed it. Your program keeps the files.

## Build it and try it

```sh
stet build --lib c rowlit.stet -o dist/c
cc -O2 -iquote dist/c hosts/c/rowcheck.c dist/c/librowlit.a -pthread -o dist/rowcheck
dist/rowcheck compare "$(cat demo/columns.txt)" demo/main.tsv demo/recovery.tsv
```

The demo's first rows are spelled differently but are equal, so only the others are reported:

```text
line 2: supplies[1].lots[2]: NULL <> 'NULL'
line 2: supplies[1].lots[3]: '' <> NULL
line 2: supplies[1].usable.upper: '2029-01-01' <> '2028-01-01'
demo/recovery.tsv, line 3, byte 39: supplies[1].doses[2]: a byte that doesn't belong here
```

`dist/rowcheck rewrite "$(cat demo/columns.txt)" demo/main.tsv` prints rows for `COPY ... FROM`.

## Call it

```c
#include "rowlit.h"
#include <stdio.h>
#include <string.h>

static rowlit_Bytes bytes(const char *s) { return (rowlit_Bytes){(const uint8_t *)s, strlen(s)}; }

int main(void) {
  rowlit_SchemaOrFault schema = rowlit_Schema_parse(bytes("id int, lots text[]"));
  if (schema.kind == rowlit_SchemaOrFault_failed) return 2;

  rowlit_DifferenceListOrCompareError found =
      rowlit_Schema_compare(&schema.ok, bytes("7\t{A1,NULL}"), bytes("7\t{\"A1\",\"NULL\"}"));
  rowlit_drop_Schema(&schema.ok);
  if (found.kind == rowlit_DifferenceListOrCompareError_failed) {
    rowlit_drop_CompareError(&found.failed);
    return 2;
  }

  for (size_t i = 0; i < found.ok.size; i++) {
    rowlit_Text path = found.ok.data[i].path;
    printf("%.*s\n", (int)path.size, path.data);  // lots[2]
  }
  rowlit_drop_DifferenceList(&found.ok);
}
```

| Function | What it returns |
|-|-|
| `rowlit_Schema_parse` | A table's columns. Make this once, and share it between threads if you like |
| `rowlit_Schema_decode` | A value for each column, or else a problem with its offset and path |
| `rowlit_Schema_compare` | Each difference's path and both values, or else which row is damaged, and where |
| `rowlit_Schema_encode` | The line that reloads as the values that you give |
| `rowlit_literal` | One value's text, for a report |
| `rowlit_describe` | A problem in words |

The generated dist/c/rowlit.h has the types, and hosts/c/api_test.c reads and builds values. Free each
result or failure with its `rowlit_drop_` function, if it has one. Text has no zero byte after it. A
bad row or declaration is an ordinary failure, but the process aborts if it runs out of memory, or if
you build a struct that the header rules out, such as one with an unknown `kind`. To carry on even
then, make the call in `rowlit_TRY`.

Comparing two files of a million rows like the demo's takes about 5 s on one core. A row is decoded
whole, and each value in it takes 56 bytes besides its text.

## Column types

Declare each column's name and type, with commas between, as in demo/columns.txt. A name may be in
double quotes.

| Kind | Write |
|-|-|
| Numbers | `int2`, `int4`, `int8`, `float4`, `float8`, `numeric`, or SQL's names, such as `bigint` |
| Times, in the ISO date style | `date`, `timestamp`, `timestamptz` |
| Other scalars | `text`, `varchar`, `char`, `bool`, `bytea`, `uuid` |
| An array, of one to six dimensions | `TYPE[]` |
| A record | `(name TYPE, name TYPE)` |
| A range | `int4range`, `int8range`, `numrange`, `daterange`, `tsrange`, `tstzrange`, `range(TYPE)` |

Declare any other type as `text`, such as an enum, `jsonb`, `interval`, a multirange or a whole
`box[]`. It's then unquoted like the rest, and compared byte for byte.

## What's proved, checked and tested

**Proved for every input:**
- In each layer (a row's field, an array's element, a record's field, a range's bound), a null or a
  text that's written ends where it should and reads back the same. So no layer confuses a null, an
  empty string and the word NULL. A row's field, which can't hold a zero byte, gets no line break.
- Removing one layer's quotes or escapes gives the bytes that src/grammar.stet defines.
- Two rows that decode compare as equal exactly when their values are equal, and a row that doesn't
  decode never does. The steps found for a difference lead to its two values, which are unequal.
- An error that names a zero byte, a bad escape or a line break has the offset at which just that
  begins in the row that you passed in, and none of the three comes earlier in the row.
- When `compare` blames a row, its error is the one that `decode` gives for that row.
- When an offset is carried out through one layer's quotes or escapes, the text from there on spells
  just the rest of the value.
- Every call ends, and no index or sum in the library's own code goes out of range. Four assumptions
  are left as calls of `panic`.

**Checked on every call:** `encode` reads its row back, and fails unless it gets equal values.

**Only tested:** taking a whole array, record or range apart and putting the layers together, and so
the exact offset of any other error; that every difference is listed when there are several; the names
in a path; reading and writing scalars; when two numerics are equal; the stored form of a range; and
the C side. tests/spellings.tests tries random nested values, healthy and damaged, against a speller
that shares no code with the library. Nothing has been compared with a running PostgreSQL server.
