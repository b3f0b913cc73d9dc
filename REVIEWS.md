# Reviews

The owner has decided all ten points below. Four are accepted, and README.md has them under Limits: a
text's length, Shift JIS, two pipes, and output that's appended to its input. The others are fixed, except
that rowcheck still can't recognize a MAIN that's cut between rows.

## 2027-01-08, at 27cc6f2

**No bug found.**

### What I tried
All of it went through the C library or rowcheck, against models that I wrote for this review.
- **Scalars:** 830,000 floats against C's own reader, including halfway cases and subnormals, 600,000
  dates and zoned times, including both ends of the calendar, and 200,000 numerics under modifiers.
- **Nesting:** 40,000 random nested values, each spelled in two ways. 25,000 planted bad bytes all got
  the exact offset and path. 200,000 cut or damaged rows caused no crash, and valgrind found no leak
  or bad read in 8,000 of them.
- **Keys:** `reload` and `surplus` on 600 pairs of tables, with nested, respelled and padded keys.
- **Values built in C:** malformed numerics, extreme times and subscripts, wrong types and null bounds.
- **Size:** values of 50 to 100 MB, a row that grows past 1 GiB, 1,600 columns, records 22 deep, and a
  million keys that are nearly or wholly the same. No run took over 8 s.
- **Files:** CRLF, a folder, a full disk, a pipe whose writer fails, and one pipe given twice.

Nothing was checked against a PostgreSQL server, since none would start for this session's user.

### For the owner to decide
I saw each of these, and each is documented or could be intended. The most harmful is first.

1. **A MAIN that's empty, or cut between rows, makes `surplus` list good rows for deletion.** With
   `id int, n text`, a COPY with ids 1 to 3, and `<(false)` as MAIN, it prints all three keys and exits
   with 0. So the README's script would empty the table. The README warns of this, but its script has
   no such check. Should rowcheck refuse an empty MAIN, or take the number of rows to expect?
2. **Text that's too long for its column is written without warning.** With `n varchar(2)`, `reload`
   prints `ab` and two spaces, and exits with 0. The database trims such spaces, so the row would still
   differ after each repair. The README lists this under Limits. Is that exception to rules 5 and 11
   acceptable?
3. **An export in Shift JIS can be changed without warning.** `rewrite` turns the text with bytes
   `95 5c 41` into `95 41`, and exits with 0. NOTES.md rules out such encodings, but the README doesn't.
4. **Without a key, a damaged line that only one file has gets no error.** With `id int, n text`,
   comparing `1<TAB>a` with a file that also has `x<TAB>b` prints `line 2: only in` that file, and exits
   with 1. With a key, it gives the offset and exits with 2. Does rule 6 cover such a line?
5. **Arrays that differ in an inner dimension are reported item by item.** `{{1,2},{3,4}}` and
   `{{1,2,0},{3,4,0}}` differ at `a[1]` and at `a[2]`, though NOTES.md can be read as promising one
   difference, at `a`. In a `text[]`, `{"{a}"}` and `{{a}}` give the puzzling `a[1]: '{a}' <> '{a}'`.
6. **`compare` prints a value's line breaks as they are.** So the text `x\nline 7: a: ` adds a line
   that looks like another difference. That matters if a program reads the report by lines.

## 2027-01-08, at 60be20a

**No bug found,** but the library can't be built as a release. That's point 1 below.

### What I tried
I looked where the review above didn't. All of it went through the C library or rowcheck.
- **Every short spelling:** 8 million arrays, records, ranges and fields, made of up to six or seven
  quotes, brackets, escapes and the like, against PostgreSQL 15's readers as I rewrote them from memory.
  No value differed. Only the library takes `{{}}`, as an empty array, and only it refuses an octal
  escape above `\377`.
- **Offsets of broken punctuation:** 44,000 unclosed quotes, cut values, wrong counts and the like,
  wrapped in up to four more layers. Each kept its problem, and its offset followed it exactly. So did
  one that was 4.3 GB into a row.
- **Rule 7:** 780,000 mutated values, against builds of three earlier commits. Of those that decoded
  then, only three kinds are read differently now, and NOTES.md gives each: `09:30.5`, `+0530:15` and
  `["A ",A)`.
- **The C host:** read-only rows at either edge of a mapped page, null pointers with size 0, every
  rounding mode, flushed subnormals and float traps. Memory ran out in 4,000 runs under `rowlit_TRY`,
  and the shared schema and key still worked after each. Helgrind found no race among eight threads,
  and 20,000 short threads leaked nothing.
- **A 256 KiB stack:** types 32 deep are accepted, and deeper ones refused. Under `rowlit_TRY`, a value
  that's a million deep or that contains itself gives `rowlit_OUT_OF_STACK`.
- **Keys and files:** a million evenly spaced keys of seven kinds, with no run over 6 s. Also named
  pipes, a closed standard output, and rowcheck's output as its own input.

Again, nothing was checked against a PostgreSQL server, since this session's user can't start one.

### For the owner to decide
I saw each of these, and none gives a wrong answer. The six points above are still open.

1. **`stet release --lib c rowlit.stet -o dist/c` fails, and builds nothing.** It says "not proved: it
   may run out of stack" of six `never panics` claims, at lines 47, 70, 134, 202, 236 and 263 of
   rowlit.stet. `stet prove --thorough` passes, so the gate doesn't see this, and the README's rule on
   crashes already leaves out the stack. But users only have the README's `stet build`, which Stet's
   guide says isn't for shipping, and whose rowlit.h calls every claim "not proved". Should a release
   work, and the README say to use it?
2. **Two named pipes that are written one after the other hang rowcheck.** After `mkfifo m c`, run
   `(seq 20000 > m; seq 20000 > c) &`, and then `rowcheck reload --key id 'id int' m c`. Both wait
   until they're killed, with no message, though 100 rows work. One script that exports both tables
   would do this. `diff` hangs too, but the README says only that either file may be a pipe.
3. **Without a key, a damaged line hides the damage in the other file's line.** With `id int`, comparing
   `x` with `y` reports only the first file, and exits with 2. rowlit.stet says so of the library's
   `compare`, but with a key, rowcheck reports both. Does rule 6 ask for both?
4. **`rewrite` doesn't stop if its output is appended to its input.** With `seq 20000 > f`,
   `rowcheck rewrite 'id int' f >> f` grew f from 109 KB until my limit of 20 MB ended it. `cat` refuses
   to do that. Should rowcheck?
