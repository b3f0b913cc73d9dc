# Notes

## Open questions
None.

## Rules that must always hold
1. A null, an empty string and the word NULL are never taken for one another, however deep they are.
2. Rows that differ only in quoting compare as equal.
3. No difference between two rows is missed, and each is named by its path.
4. Whatever is wrong with a row, and whatever escapes come before it, the offset points at the fault
   in the row that I passed in.
5. A row that's written for me reloads as the values that I gave, and as exactly one row.
6. A damaged row gets an error. It never crashes or hangs my checker.
7. Every row that decodes today keeps giving the same values, unless they're a misreading. A row that
   the database loads as other values may be refused instead, and so is any with a colon after a
   zone's four digits, even `+0000:00`.
8. An export that's cut inside a row is never called a good copy, and that row is never written.
9. A number or time that's written for me reloads as the value that I gave, under the modifier that I
   declared, however deep it is.
10. Two rows have the same key exactly when their key columns hold equal values, however those are
    spelled or nested.
11. If both commands succeed, and I delete the `surplus` keys from the copy, and put in the `reload`
    rows in place of any with their keys, the copy equals the main table. No row that was already right
    is touched.
12. Given a bad row, `reload` and `surplus` print nothing.
13. Two `char` values that differ only in trailing spaces are never reported as different, however
    deep they are.
14. Any other difference in a space is still reported, by its path.
15. Given an empty MAIN, `surplus` never lists a key.
16. `compare` reports every damaged line of either file, with or without a key.
17. Each difference takes exactly one line of the report, whatever bytes its values hold.

## Other rules
- A row is a line of PostgreSQL's text export, `COPY ... TO`, with the default options.
- Numbers that the database calls equal are good copies of one another, such as `1.50` and `1.5`, `0`
  and `-0`, or two NaNs. A row that's written keeps a numeric's places and a float's sign.
- Text is compared byte for byte, apart from a `char`'s padding.
- A row with several faults reports one. A layer's own punctuation is checked before what's inside it.
  But a row with the wrong number of fields reports its first zero byte, bad row escape or line break,
  in the column that's counted from the row's start. If that's beyond the last, it has too many fields.
- An offset counts from 0, in `decode` and for either side of `compare`. It's at the bad byte, or at
  the backslash that begins the escape that's bad or that spells the bad byte. A wrong digit in a
  `bytea` is a bad byte of its own, even after one of that type's backslashes.
- An offset is at the start of a number, date or boolean that doesn't exist, and of a reversed range.
  But it's at a part that's always too large, such as month 13 or hour 24. For a value that ends too
  soon, it's just after the last byte, and for an unclosed quote, it's at that quote.
- A bad row escape, a line break or a zero byte has its column as its path, however deep it is.
- Subscripts in a path are the array's own, so they usually start at 1.
- Arrays that differ in their number of dimensions, or in any dimension's size or first subscript, are
  one difference, at the array, with both whole values. So are ranges whose brackets differ, or of which
  just one is empty or lacks a bound.
- A record whose fields are all null differs from a null, and a missing bound from an infinite one.
- An `int4range`, `int8range` or `daterange` is read as `[low,high)`, though an infinite date keeps
  its bracket. A range whose bounds meet is `empty` unless it includes both. `encode` refuses a range
  in any other form, with `would_change`.
- Only a range of numbers or times is refused for being reversed.
- `encode` applies modifiers last, so a row that also has another kind of fault is refused for that.
- Text isn't padded or cut to its length. A `char` decodes as text, and keeps its padding wherever
  it's returned, printed or written.
- The padding of a `char`, `character` or `bpchar` is each byte 32 after its last other byte, however
  that's escaped. So a value of only spaces equals an empty string, though never a null.
- Keys that differ only in a `char`'s padding are the same key, so they pair across files and are a
  repeat within one. `reload` leaves alone a row that differs only in padding.
- A range's bounds meet if they differ only in a `char`'s padding. So `["A ",A)` is `empty` in a
  `range(char)`, as it is in the database.
- A numeric's or a timestamp's modifier may follow any word of the type's name, but there's only one.
  A number in it that's outside its limits, or 64 bits, is `out_of_range` at that number's start.
- A `timestamptz` needs a numeric zone or Z, and is written in UTC. A `timestamp` can't have a zone.
  Neither can be finer than a microsecond. Seconds may be left out, but a dot straight after the
  minutes, as in `09:30.5`, is a byte that doesn't belong. So is a colon after a zone's four digits,
  as in `+0530:15`.
- `\.` is an error, so the caller leaves out the line that ends a dump's data. So is a row that ends
  in a lone backslash.
- Types nest up to 32 deep, not counting arrays. `encode` refuses a row of 1 GiB, as the database would.
- A key's names match the declaration's byte for byte, so `id`, `ID` and `"id"` are three names. An
  unknown or repeated one is refused at its start, and a missing one where it should have begun.
- A row that doesn't decode has no key, wherever the damage is. Nor has one with a null key column,
  which fails at the start of the row's first such field. A null deeper inside is an ordinary value.
- Without a key, rowcheck pairs rows by line number, so both exports need the same order. It exits with
  0 if all is well, 1 if rows differ and 2 on any error, and `rewrite` stops at the first bad row.
- rowcheck reports a cut line only as cut, whatever else is wrong with it. Without a key, neither a cut
  or damaged line nor the other file's line of that number is compared, or listed as only in one file.
  Later lines still are.
- With a key, a row is bad if it has no key, is cut short, or repeats the key of an earlier row of its
  file. The first row with that key still counts. Each bad row is otherwise treated as absent.
- With a key, rowcheck reports MAIN's bad rows, then COPY's, and then any rows that it would print but
  can't write. `surplus` writes only a row's key, so the other columns needn't fit their modifiers.
  If it refuses an empty MAIN, it has no key to print, so it reports none as one that it can't write.
- Only values are escaped in a report. A column's or a file's name is printed as the user gave it.
- rowcheck stops at the first write that fails. So its output has no gap, though its last line may
  then be cut short.
