# Notes

## Open questions
- **Which database?** SPEC.md names none. Its arrays, records and ranges are PostgreSQL's, so a row
  is a line of `COPY ... TO` text with the default options, as `pg_dump` writes it.
- **Is `1.50` a good copy of `1.5`?** Taken as yes, since the database calls them equal. So are `0`
  and `-0`, and two NaNs. A row that's written keeps the places and the sign that it was read with.
- **Which encoding?** None is assumed. Text is compared byte for byte, so both exports need the same
  one, and it can't be one that reuses ASCII bytes inside a character, as Shift JIS does.

## Rules that must always hold
1. A null, an empty string and the word NULL are never taken for one another, however deep they are.
2. Rows that differ only in quoting compare as equal.
3. No difference between two rows is missed, and each is named by its path.
4. An error's offset points at the fault in the row that I passed in, with its escapes still there.
5. A row that's written for me reloads as the values that I gave, and as exactly one row.
6. A damaged row gets an error. It never crashes or hangs my checker.

## Other rules
- A row with several faults reports one. A layer's own punctuation is checked before what's inside it.
- An offset is at the start of the escape that spells the bad byte. It's at the start of a number,
  date or boolean that doesn't exist, and of a reversed range. For a value that ends too soon, it's just
  after the last byte, and for an unclosed quote, it's at that quote.
- A bad row escape, a line break or a zero byte has its column as its path, however deep it is.
- Subscripts in a path are the array's own, so they usually start at 1.
- Arrays whose sizes or first subscripts differ are one difference, at the array. So are ranges whose
  brackets differ, or of which just one is empty or lacks a bound.
- A record whose fields are all null differs from a null, and a missing bound from an infinite one.
- An `int4range`, `int8range` or `daterange` is read as `[low,high)`. A range whose bounds meet is
  `empty` unless it includes both. `encode` refuses a range in any other form, with `would_change`.
- Only a range of numbers or times is refused for being reversed.
- A modifier such as the 20 in `varchar(20)` is accepted and not applied. Nothing is padded, cut or
  rounded to it, and trailing spaces count, even in a `char`.
- A `timestamptz` needs a numeric zone or Z, and is written in UTC. A `timestamp` can't have a zone.
  Neither can be finer than a microsecond.
- `\.` is an error, so the caller leaves out the line that ends a dump's data. So is a row that ends
  in a lone backslash.
- Types nest up to 32 deep, not counting arrays. `encode` refuses a row of 1 GiB, as the database would.
- rowcheck pairs rows by line number, so both exports need the same order. It exits with 0 if all is
  well, 1 if rows differ and 2 on any error, and `rewrite` stops at the first bad row.
