# Notes

## Open questions
- **Which database?** SPEC.md names none. Its arrays, records and ranges are PostgreSQL's, so a row
  is a line of `COPY ... TO` text with the default options, as `pg_dump` writes it.
- **Is `1.50` a good copy of `1.5`?** Taken as yes, since the database calls them equal. So are `0`
  and `-0`, and two NaNs. A row that's written keeps the places and the sign that it was read with.
- **Which encoding?** None is assumed. Text is compared byte for byte, so both exports need the same
  one, and it can't be one that reuses ASCII bytes inside a character, as Shift JIS does.

## Rules that must always hold
1. A null, an empty string and the word NULL are never taken for one another, however deep they are.
2. Rows that differ only in quoting compare as equal.
3. No difference between two rows is missed, and each is named by its path.
4. An error's offset points at the fault in the row that I passed in, with its escapes still there.
5. A row that's written for me reloads as the values that I gave, and as exactly one row.
6. A damaged row gets an error. It never crashes or hangs my checker.
