# Notes

## Open questions
None.

## Rules that must always hold
1. A null, an empty string and the word NULL are never taken for one another, however deep they are.
2. Rows that differ only in quoting, or in the trailing spaces of a `char` at any depth, compare as equal.
3. No difference between two rows is missed, even one in any other space, and each is named by its path.
4. Whatever is wrong with a row, and whatever escapes come before it, the offset points at the fault
   in the row that I passed in.
5. A row that's written for me reloads as exactly one row, and as the values that I gave. For a number
   or a time at any depth, that holds under the modifier that I declared.
6. A damaged row gets an error, and never crashes or hangs my checker. `compare` reports every damaged
   line of either file, with or without a key. An export that's cut inside a row is never called a good
   copy, and that row is never written.
7. Two rows have the same key exactly when their key columns hold equal values, however those are
   spelled or nested.
8. If both commands succeed, and I delete the `surplus` keys from the copy, and put in the `reload`
   rows in place of any with their keys, the copy equals the main table. No row that was already right
   is touched.
9. Given a bad row, `reload` and `surplus` print nothing. Given an empty MAIN, `surplus` never lists a key.
10. Each difference takes exactly one line of the report, whatever bytes its values hold.

## Other rules
### Values
- A `0` equals a `-0`, and a NaN equals a NaN, as in the database. A row that's written keeps a float's
  sign.
- A record whose fields are all null differs from a null, and a missing bound from an infinite one.
- An `int4range`, `int8range` or `daterange` is read as `[low,high)`, though an infinite date keeps its
  bracket. `encode` refuses any range that reading would change, with `would_change`.
- Two ranges are one difference, with both whole values, if their brackets differ, or if just one is
  empty or lacks a bound.
- A `timestamptz` needs a numeric zone or Z, and is written in UTC. A `timestamp` can't have a zone.
  Neither can be finer than a microsecond. Seconds may be left out, but a dot straight after the
  minutes, as in `09:30.5`, is a byte that doesn't belong. So is a colon after a zone's four digits,
  as in `+0530:15`, or even `+0000:00`.
- `\.` is an error, so the caller leaves out the line that ends a dump's data. So is a row that ends
  in a lone backslash.
- `encode` refuses a row of 1 GiB, as the database would.

### Errors and paths
- A row with several faults reports one. A layer's own punctuation is checked before what's inside it.
  But a row with the wrong number of fields reports its first zero byte, bad row escape or line break,
  in the column that's counted from the row's start. If that's beyond the last, it has too many fields.
- An offset counts from 0, in `decode` and for either side of `compare`. It's at the bad byte, or at
  the backslash that begins the escape that's bad or that spells the bad byte. A wrong digit in a
  `bytea` is a bad byte of its own, even after one of that type's backslashes.
- An offset is at the start of a number, date or boolean that doesn't exist, and of a reversed range.
  But it's at a part that's always too large, such as month 13 or hour 24. For a value that ends too
  soon, it's just after the last byte, and for an unclosed quote, it's at that quote.
- A bad row escape, a line break or a zero byte has its column as its path, however deep it is.
- Subscripts in a path are the array's own, so they usually start at 1.
- `encode` applies modifiers last, so a row that also has another kind of fault is refused for that.

### Declarations
- Up to 31 records or ranges can enclose one scalar. Arrays don't count, and nor does a built-in range,
  such as `int4range`.
- A numeric's or a timestamp's modifier may follow any word of the type's name, but there's only one.
  A number in it that's outside its limits, or 64 bits, is `out_of_range` at that number's start.
- A key's names match the declaration's byte for byte, so `id`, `ID` and `"id"` are three names. An
  unknown or repeated one is refused at its start, and a missing one where it should have begun.

### rowcheck
- A cut line is reported only as cut, whatever else is wrong with it. Without a key, neither a cut or
  damaged line nor the other file's line of that number is compared, or listed as only in one file.
  Later lines still are.
- With a key, rowcheck reports MAIN's bad rows, then COPY's, and then any rows that it would print but
  can't write. `surplus` writes only a row's key, so the other columns needn't fit their modifiers.
  If it refuses an empty MAIN, it has no key to print, so it reports none as one that it can't write.
- Only values are escaped in a report. A column's or a file's name is printed as the user gave it.
- rowcheck stops at the first write that fails. So its output has no gap, though its last line may
  then be cut short.
