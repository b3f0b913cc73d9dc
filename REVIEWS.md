# Reviews

## 2027-01-08, at 27cc6f2

**No bug found.**

### What I tried
All of it went through the C library or rowcheck, against models that I wrote for this review.
- **Scalars:** 830,000 floats against C's own reader, including halfway cases and subnormals, 600,000
  dates and zoned times, including both ends of the calendar, and 200,000 numerics under modifiers.
- **Nesting:** 40,000 random nested values, each spelled in two ways. 25,000 planted bad bytes all got
  the exact offset and path. 200,000 cut or damaged rows caused no crash, and valgrind found no leak
  or bad read in 8,000 of them.
- **Keys:** `reload` and `surplus` on 600 pairs of tables, with nested, respelled and padded keys.
- **Values built in C:** malformed numerics, extreme times and subscripts, wrong types and null bounds.
- **Size:** values of 50 to 100 MB, a row that grows past 1 GiB, 1,600 columns, records 22 deep, and a
  million keys that are nearly or wholly the same. No run took over 8 s.
- **Files:** CRLF, a folder, a full disk, a pipe whose writer fails, and one pipe given twice.

Nothing was checked against a PostgreSQL server, since none would start for this session's user.

### For the owner to decide
I saw each of these, and each is documented or could be intended. The most harmful is first.

1. **A MAIN that's empty, or cut between rows, makes `surplus` list good rows for deletion.** With
   `id int, n text`, a COPY with ids 1 to 3, and `<(false)` as MAIN, it prints all three keys and exits
   with 0. So the README's script would empty the table. The README warns of this, but its script has
   no such check. Should rowcheck refuse an empty MAIN, or take the number of rows to expect?
2. **Text that's too long for its column is written without warning.** With `n varchar(2)`, `reload`
   prints `ab` and two spaces, and exits with 0. The database trims such spaces, so the row would still
   differ after each repair. The README lists this under Limits. Is that exception to rules 5 and 11
   acceptable?
3. **An export in Shift JIS can be changed without warning.** `rewrite` turns the text with bytes
   `95 5c 41` into `95 41`, and exits with 0. NOTES.md rules out such encodings, but the README doesn't.
4. **Without a key, a damaged line that only one file has gets no error.** With `id int, n text`,
   comparing `1<TAB>a` with a file that also has `x<TAB>b` prints `line 2: only in` that file, and exits
   with 1. With a key, it gives the offset and exits with 2. Does rule 6 cover such a line?
5. **Arrays that differ in an inner dimension are reported item by item.** `{{1,2},{3,4}}` and
   `{{1,2,0},{3,4,0}}` differ at `a[1]` and at `a[2]`, though NOTES.md can be read as promising one
   difference, at `a`. In a `text[]`, `{"{a}"}` and `{{a}}` give the puzzling `a[1]: '{a}' <> '{a}'`.
6. **`compare` prints a value's line breaks as they are.** So the text `x\nline 7: a: ` adds a line
   that looks like another difference. That matters if a program reads the report by lines.
