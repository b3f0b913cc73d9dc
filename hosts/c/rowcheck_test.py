"""Runs the built checker. test/hosts.sh builds it, and starts this in the package's folder."""
import itertools
import random
import re
import unittest
from pathlib import Path

from helpers import (
    EMPTY_MAIN,
    bad_byte,
    bash,
    by_key,
    by_line,
    compare_rows,
    cut_short,
    lines,
    rewrite,
    rowcheck,
    rowcheck_with_full_pipe,
    would_change,
)

DEMO = Path("demo")
DEMO_COLUMNS = (DEMO / "columns.txt").read_text()
KEYED_COMMANDS = ["compare", "reload", "surplus"]


class CommandLineTest(unittest.TestCase):
    def test_a_line_of_any_other_form_gets_the_usage(self):
        usage = lines(
            "usage: rowcheck compare COLUMNS FILE FILE",
            "       rowcheck rewrite COLUMNS FILE",
            "       rowcheck compare|reload|surplus --key KEY COLUMNS MAIN COPY",
        )
        for arguments in [
            [],
            ["reload", "id int", "m", "c"],
            ["rewrite", "--key", "id", "id int", "m", "c"],
            ["rewrite", "id int", "m", "c"],
            ["compare", "id int", "m"],
            ["compare", "--key", "id", "id int", "m"],
            ["compare", "--keys", "id", "id int", "m", "c"],
            ["surplus", "--key", "id", "id int", "m", "c", "c"],
        ]:
            with self.subTest(arguments):
                self.assertEqual(rowcheck(*arguments, m="1\n", c="1\n"), (2, "", usage))

    def test_the_columns_and_then_the_key_and_both_files_are_checked_before_any_row(self):
        unknown_type = "a type that isn't known, which can be declared as text"
        for arguments, error in [
            (["nope", "id money", "gone", "m"], f"columns, byte 3: {unknown_type}"),
            (["nope", "id int", "gone", "m"], "key, byte 0: a name that isn't one of the columns"),
            (["id", "id int", "m", "gone"], "gone: No such file or directory"),
        ]:
            self.assertEqual(rowcheck("compare", "--key", *arguments, m="x\n"), (2, "", lines(error)))

    def test_bad_columns_are_reported(self):
        self.assertEqual(
            rewrite("1\n", b"gr\xf6sse int"),
            (2, "", "columns, byte 2: a byte that doesn't belong here\n"),
        )

    def test_up_to_31_ranges_can_enclose_a_scalar(self):
        def columns(depth):
            return "a " + "range(" * depth + "int" + ")" * depth

        self.assertEqual(rewrite("\\N\n", columns(31)), (0, "\\N\n", ""))
        self.assertEqual(
            rewrite("\\N\n", columns(32)), (2, "", "columns, byte 194: nesting that's too deep\n")
        )


class RowcheckTest(unittest.TestCase):
    def test_the_demo_reports_its_differences_and_its_damaged_row(self):
        offset = (DEMO / "recovery.tsv").read_text().splitlines()[2].index("O")
        self.assertEqual(
            rowcheck("compare", DEMO_COLUMNS, "demo/main.tsv", "demo/recovery.tsv", demo=DEMO),
            (
                2,
                "line 2: supplies[1].lots[2]: NULL <> 'NULL'\n"
                "line 2: supplies[1].lots[3]: '' <> NULL\n"
                "line 2: supplies[1].usable.upper: '2029-01-01' <> '2028-01-01'\n",
                bad_byte("demo/recovery.tsv", 3, offset, "supplies[1].doses[2]"),
            ),
        )

    def test_an_export_is_rewritten_unchanged_but_in_utc(self):
        main = (DEMO / "main.tsv").read_text()
        self.assertEqual(
            rewrite(main, DEMO_COLUMNS), (0, main.replace("09:30:00+01", "08:30:00+00"), "")
        )

    def test_a_missing_row_is_a_difference(self):
        self.assertEqual(by_line("1\n", "01\r\n2\n", "a int"), (1, "line 2: only in c\n", ""))

    def test_each_quote_in_a_printed_value_is_doubled(self):
        for text in ["", "'", "''", "'a", "a'", "a'b''c"]:
            quoted = text.replace("'", "''")
            self.assertEqual(
                compare_rows("a text", text, "\\N"), (1, f"line 1: a: '{quoted}' <> NULL\n", "")
            )

    def test_a_value_is_printed_in_its_usual_spelling(self):
        report = lines(
            r"line 1: b: '\x0a' <> '\x41'",
            "line 1: at: '2027-01-08 08:30:00+00' <> '2027-01-08 09:30:00+00'",
            "line 1: r.upper: '4' <> '5'",
        )
        left, right = "\\n\t2027-01-08 09:30+01\t[1,3]", "A\t2027-01-08 09:30Z\t(0,4]"
        self.assertEqual(
            compare_rows("b bytea, at timestamptz, r int4range", left, right), (1, report, "")
        )

    def test_a_cut_row_is_not_rewritten(self):
        self.assertEqual(
            rewrite("1\tSaline\n2\tInsulin 10", "id int, name text"),
            (2, "1\tSaline\n", cut_short("m", 2, 12)),
        )
        self.assertEqual(rewrite("", "id int, name text"), (0, "", ""))

    def test_a_cut_row_is_not_compared(self):
        files = {
            "cut": "1\tSaline\n2\tInsulin 10",
            "whole": "1\tSaline\n2\tInsulin 100\n",
            "shorter": "1\tSaline\n",
        }
        for other in files:
            for names in [("cut", other), (other, "cut")]:
                self.assertEqual(
                    rowcheck("compare", "id int, name text", *names, **files),
                    (2, "", cut_short("cut", 2, 12) * names.count("cut")),
                )

    def test_only_whole_rows_are_used_wherever_an_export_is_cut(self):
        for columns, rows in [
            ("a int, b text", ["1\tSaline\n", "22\t\\N\r\n", "3\t\n", "4\ta\\nb\\\\\n"]),
            ("a text", ["\n", "x\r\n", "\n"]),
            ("a int[]", ["{1,20}\n", "{}\n"]),
        ]:
            whole = "".join(rows)
            for index, row in enumerate(rows):
                for size in range(len(row)):
                    before = "".join(rows[:index])
                    cut = before + row[:size]
                    errors = cut_short("m", index + 1, size) if size else ""
                    lost = range(index + (2 if size else 1), len(rows) + 1)
                    missing = "".join(f"line {line}: only in c\n" for line in lost)
                    with self.subTest(cut):
                        self.assertEqual(
                            rewrite(cut, columns),
                            (2 if size else 0, before.replace("\r", ""), errors),
                        )
                        for names in [("m", "c"), ("c", "m")]:
                            self.assertEqual(
                                rowcheck("compare", columns, *names, m=cut, c=whole),
                                (2 if size else 1, missing, errors),
                            )

    def test_rewriting_stops_at_a_value_that_would_be_rounded(self):
        self.assertEqual(
            rewrite("1.230\n1.234\n1.5\n", "dose numeric(5,2)"),
            (2, "1.230\n", would_change("m", 2, "dose")),
        )

    def test_a_failed_write_leaves_no_gap_in_any_kind_of_output(self):
        count = 50_000
        for width in [1, 100, 100_000]:  # The widest row doesn't fit in the pipe.
            rows = "".join(f"{n}\t{'lot' * (width if n == 7 else 5)}\n" for n in range(count))
            half = len(rows) // 2
            for kind, command, files in [
                ("rewritten rows", "rewrite", {}),
                ("differences", "compare", {"m": "-1\t\\N\n" * count}),
                ("differences between bad rows", "compare", {"m": "-1\t'\nbad\n" * (count // 2)}),
                ("missing rows", "compare", {"m": ""}),
            ]:
                with self.subTest(kind, width=width):
                    arguments = [command, "a int, b text", *files, "/dev/stdin"]
                    _, whole, _ = rowcheck(*arguments, stdin=rows, **files)
                    status, output, errors = rowcheck_with_full_pipe(
                        *arguments, stdin=rows[:half], later_stdin=rows[half:], **files
                    )
                    self.assertTrue(whole.startswith(output))
                    self.assertEqual(status, 2)
                    self.assertRegex(errors.splitlines()[-1], "^standard output: ")

    def test_a_row_with_a_million_records(self):
        columns = "a (b int, c text[])[]"
        row = "{" + ",".join(rf'"({n},\\"{{x,NULL}}\\")"' for n in range(1_000_000)) + "}\n"
        self.assertTrue(rewrite(row, columns) == (0, row, ""))
        self.assertEqual(
            by_line(row, row.replace("(999999,", "(,"), columns),
            (1, "line 1: a[1000000].b: '999999' <> NULL\n", ""),
        )

    def test_a_long_run_of_damage_is_refused_in_time(self):
        count = 4_000_000
        for columns, row, offset in [
            ("a int[]", "{" * count, 6),
            ("a int[]", "[1]" * count + "={1}", 0),
            ("a int[]", "{" + "{}," * count, 1 + 3 * count),
            ("a text[]", "{a" + " " * count, 2 + count),
            ("a (b text)", "(" * count, count),
            ("a range(text)", "[" + '"' * (count + 1), 1),
            ("a float8", "9" * count, 0),
            ("a numeric", "." + "0" * count, 0),
        ]:
            status, output, errors = rewrite(lines(row), columns)
            self.assertEqual((status, output), (2, ""))
            self.assertTrue(errors.startswith(f"m, line 1, byte {offset}: a: "), errors)

    def test_an_error_under_a_million_quotes(self):
        depth = 20
        row = "(1x)"
        for _ in range(depth - 1):
            row = '("' + row.replace('"', '""') + '")'
        self.assertEqual(
            rewrite(lines(row), "a " + "(a " * depth + "int" + ")" * depth),
            (2, "", bad_byte("m", 1, row.index("x"), "a" + ".a" * depth)),
        )


class KeyTest(unittest.TestCase):
    def expect_bad_rows(self, main, copy, errors, report):
        self.assertEqual(by_key("compare", main, copy), (2, report, errors))
        self.assertEqual(by_key("reload", main, copy), (2, "", errors))
        self.assertEqual(by_key("surplus", main, copy), (2, "", errors))

    def test_rows_are_paired_in_any_order(self):
        rows = ["1\tSaline", "2\tInsulin", "3\tGauze"]
        files = lines(*rows), lines("9\tTape", "3\t\\N", "01\tSaline")
        report = lines("id='2': only in m", "id='3': name: 'Gauze' <> NULL", "id='9': only in c")
        self.assertEqual(by_key("compare", *files), (1, report, ""))
        self.assertEqual(by_key("reload", *files), (0, "2\tInsulin\n3\tGauze\n", ""))
        self.assertEqual(by_key("surplus", *files), (0, "9\n", ""))
        for command in KEYED_COMMANDS:
            self.assertEqual(by_key(command, lines(*rows), lines(*reversed(rows))), (0, "", ""))
            self.assertEqual(by_key(command, "", ""), (0, "", ""))

    def test_a_key_is_printed_as_main_has_it(self):
        self.assertEqual(
            by_key("compare", "1.50\t1\n", "1.5\t2\n", "dose", "dose numeric, n int"),
            (1, "dose='1.50': n: '1' <> '2'\n", ""),
        )
        label = """"a,b"='{it''s,NULL}'"""
        self.assertEqual(
            by_key(
                "compare",
                """{"it's",null}\t1\t2\n""",
                "{it's,NULL}\t3\t4\n",
                '"a,b"',
                '"a,b" text[], x int, y int',
            ),
            (1, lines(f"{label}: x: '1' <> '3'", f"{label}: y: '2' <> '4'"), ""),
        )

    def test_a_key_of_several_columns_keeps_its_own_order(self):
        table = (
            lines("7\tNorth\t1"),
            lines("7\tNULL\t1", "7\t\t1", "7\tNorth\t2"),
            "site, id",
            "id int, site text, n int",
        )
        report = lines(
            "site='North', id='7': n: '1' <> '2'",
            "site='NULL', id='7': only in c",
            "site='', id='7': only in c",
        )
        self.assertEqual(by_key("compare", *table), (1, report, ""))
        self.assertEqual(by_key("reload", *table), (0, "7\tNorth\t1\n", ""))
        self.assertEqual(by_key("surplus", *table), (0, "NULL\t7\n\t7\n", ""))

    def test_a_bad_key_is_reported(self):
        for key, error in [
            ("id, nope", "key, byte 4: a name that isn't one of the columns"),
            ("id, id", "key, byte 4: a name that's used twice"),
            ("id,", "key, byte 3: a value that ends too soon"),
            ("", "key, byte 0: a value that ends too soon"),
        ]:
            for command in KEYED_COMMANDS:
                self.assertEqual(by_key(command, "", "", key), (2, "", lines(error)))

    def test_a_repeated_key_is_a_bad_row(self):
        self.expect_bad_rows(
            lines("1\ta", "2\tb", "+1\ta", "1\tz"),
            lines("2\tx", "1\ta"),
            lines("m, line 3: the same key as line 1", "m, line 4: the same key as line 1"),
            lines("id='2': name: 'b' <> 'x'"),
        )

    def test_a_cut_or_damaged_row_is_treated_as_absent(self):
        self.expect_bad_rows(
            "1\ta\n2\tb",
            lines("2\tb", "x\tc"),
            cut_short("m", 2, 3) + bad_byte("c", 2, 0, "id"),
            lines("id='1': only in m", "id='2': only in c"),
        )

    def test_any_one_bad_row_is_trouble_and_hides_no_good_one(self):
        good = lines("1\ta", "2\tb")
        for bad, error in [
            ("\\N\ta\n" + good, "line 1, byte 0: id: a key column that's null"),
            ("2\t\\0\n" + good, "line 1, byte 2: name: a zero byte, which no value's text can hold"),
            (good + "2\tb\n", "line 3: the same key as line 2"),
            (good + "2\tb", "line 3, byte 3: the export is cut short"),
        ]:
            other = good + "3\tc\n"
            self.expect_bad_rows(bad, other, f"m, {error}\n", "id='3': only in c\n")
            self.expect_bad_rows(other, bad, f"c, {error}\n", "id='3': only in m\n")

    def test_a_row_that_would_be_rounded_is_not_reloaded(self):
        table = lines("1\t1.5", "2\t1.234"), lines("3\t1"), "id", "id int, dose numeric(5,2)"
        self.assertEqual(by_key("reload", *table), (2, "", would_change("m", 2, "dose")))
        self.assertEqual(by_key("surplus", *table), (0, "3\n", ""))

    def test_only_what_would_be_printed_has_to_fit_its_modifier(self):
        table = "1\t1.234\n", lines("1\t1.2340", "2\t1.234"), "id", "id int, dose numeric(5,2)"
        self.assertEqual(by_key("reload", *table), (0, "", ""))
        self.assertEqual(by_key("surplus", *table), (0, "2\n", ""))

    def test_every_row_that_cannot_be_written_is_reported_after_the_bad_ones(self):
        rows = lines("1\t1.5", "2\t1.234", "3\t\\N", "4\t1000", "5\t2")
        key = "dose", "id int, dose numeric(5,2)"
        one_row = "9\t9\n"  # `surplus` would refuse an empty MAIN before it wrote any key.
        for command, name, files in [("reload", "m", (rows, "")), ("surplus", "c", (one_row, rows))]:
            errors = (
                f"{name}, line 3, byte 2: dose: a key column that's null\n"
                + would_change(name, 2, "dose")
                + f"{name}, line 4: dose: a number that's out of range\n"
            )
            self.assertEqual(by_key(command, *files, *key), (2, "", errors))

    def test_a_repair_makes_the_copy_equal_and_touches_nothing_else(self):
        # Each value is a list of its spellings, of which the first is the one that's written.
        lots = [
            ["{}", "{ }"],
            ["{NULL}", "{null}"],
            ['{""}', '[1:1]={""}'],
            ['{"NULL"}', r"{\\NULL}"],
        ]
        notes = [[r"\N"], [""], ["NULL", r"\116ULL"], [r"a\tb", r"a\011b"], [r"\\.", r"\134."]]
        columns = "id int, note text, lots text[]"

        for seed in range(60):
            rng = random.Random(seed)
            ids = range(rng.choice([1, 3, 100]))
            keys = [(lot, n) for lot in range(len(lots)) for n in ids]

            def table():
                chosen = rng.sample(keys, rng.randint(0, len(keys)))
                return {key: rng.randrange(len(notes)) for key in chosen}

            def export(rows, pick):
                return "".join(
                    f"{pick([n, f'+0{n}'])}\t{pick(notes[note])}\t{pick(lots[lot])}\n"
                    for (lot, n), note in rows.items()
                )

            main, copy = table(), table()
            arguments = export(main, rng.choice), export(copy, rng.choice), "lots, id", columns
            wrong = {key: note for key, note in main.items() if copy.get(key) != note}
            extra = [key for key in copy if key not in main]
            reload = export(wrong, lambda spellings: spellings[0])
            surplus = lines(*(f"{lots[lot][0]}\t{n}" for lot, n in extra))
            with self.subTest(seed=seed):
                self.assertEqual(by_key("reload", *arguments), (0, reload, ""))
                self.assertEqual(
                    by_key("surplus", *arguments),
                    (2, "", EMPTY_MAIN) if copy and not main else (0, surplus, ""),
                )

                kept = {key: note for key, note in copy.items() if key not in [*extra, *wrong]}
                repaired = export(kept, rng.choice) + reload
                self.assertEqual(
                    by_key("compare", arguments[0], repaired, "lots, id", columns), (0, "", "")
                )

    def test_both_files_may_be_pipes(self):
        for command, expected in [("reload", "1\n"), ("surplus", "100001\n")]:
            script = f"rowcheck {command} --key id 'id int' <(seq 1 100000) <(seq 100001 -1 2)"
            self.assertEqual(bash(script), (0, expected, ""))

    def test_a_failed_write_stops_each_command(self):
        rows = lines(*range(100_000))
        one_row = "-1\n"  # `surplus` would refuse an empty MAIN, and have nothing to write.
        for command, names in [
            ("compare", ["/dev/stdin", "/dev/null"]),
            ("reload", ["/dev/stdin", "/dev/null"]),
            ("surplus", ["m", "/dev/stdin"]),
        ]:
            arguments = [command, "--key", "id", "id int", *names]
            with self.subTest(command):
                _, whole, _ = rowcheck(*arguments, stdin=rows, m=one_row)
                status, output, errors = rowcheck_with_full_pipe(*arguments, stdin=rows, m=one_row)
                self.assertTrue(whole.startswith(output))
                self.assertEqual(status, 2)
                self.assertRegex(errors, r"\Astandard output: .*\n\Z")


class PaddingTest(unittest.TestCase):
    def test_a_char_ignores_its_padding(self):
        for declared in ["char(6)", "char", "CHARACTER(6)", "bpchar", "char(1)"]:
            for other in ["1\tE1      ", "1\tE1", "1\tE1" + r"\040\x20"]:
                self.assertEqual(
                    compare_rows(f"id int, code {declared}", "1\tE1    ", other), (0, "", "")
                )

        self.assertEqual(compare_rows("id int, code char(3)", "1\t   ", "1\t"), (0, "", ""))

    def test_every_space_counts_in_other_text(self):
        for declared in ["text", "varchar(6)", "character varying(6)"]:
            self.assertEqual(
                compare_rows(f"code {declared}", "E1  ", "E1"),
                (1, "line 1: code: 'E1  ' <> 'E1'\n", ""),
            )

    def test_a_difference_keeps_its_padding(self):
        self.assertEqual(
            compare_rows("code char(6)", "E1    ", "E2"), (1, "line 1: code: 'E1    ' <> 'E2'\n", "")
        )

    def test_padding_is_ignored_at_any_depth(self):
        self.assertEqual(
            compare_rows(
                "parts (code char(4), note text)[]",
                '{"(A1  ,x )","(B2  ,y)"}',
                '{"(A1,x)","(B3,y)"}',
            ),
            (
                1,
                lines("line 1: parts[1].note: 'x ' <> 'x'", "line 1: parts[2].code: 'B2  ' <> 'B3'"),
                "",
            ),
        )
        self.assertEqual(
            compare_rows(
                "bins char(3)[], shelves range(char(3))",
                '{{"A  "},{"B  "}}\t["A  ","M  "]',
                "{{A},{B}}\t[A,M]",
            ),
            (0, "", ""),
        )

    def test_padding_is_ignored_in_an_array_that_is_a_bound_but_its_shape_is_not(self):
        columns, padded = "r range(char(3)[])", r'[{\\"A \\"},)'
        self.assertEqual(compare_rows(columns, padded, "[{A},)"), (0, "", ""))
        self.assertEqual(
            compare_rows(columns, padded, "[{{A}},)"),
            (1, """line 1: r.lower: '{"A "}' <> '{{A}}'\n""", ""),
        )

    def test_rewriting_neither_adds_nor_removes_a_space(self):
        row = 'E1  \t{"A ",B}\n'
        self.assertEqual(rewrite(row, "code char(6), bins char(3)[]"), (0, row, ""))

    def test_padding_neither_unpairs_a_row_nor_gets_it_repaired(self):
        table = (
            lines("A1  \tx \tnew", "B2  \ty \told", "C3  \tz \told"),
            lines("D4    \tw  \told", "B2    \ty  \told", "A1    \tx  \told"),
            "code",
            "code char(4), bin char(2), note text",
        )
        report = lines(
            "code='A1  ': note: 'new' <> 'old'", "code='C3  ': only in m", "code='D4    ': only in c"
        )
        self.assertEqual(by_key("compare", *table), (1, report, ""))
        self.assertEqual(by_key("reload", *table), (0, "A1  \tx \tnew\nC3  \tz \told\n", ""))
        self.assertEqual(by_key("surplus", *table), (0, "D4    \n", ""))

    def test_keys_that_differ_only_in_padding_are_a_repeat(self):
        for command in KEYED_COMMANDS:
            self.assertEqual(
                by_key(command, lines("E1  ", "E1"), lines("E1 "), "code", "code char(4)"),
                (2, "", "m, line 2: the same key as line 1\n"),
            )


class ShapeTest(unittest.TestCase):
    def test_arrays_of_different_shapes_are_one_difference(self):
        for columns, left, right in [
            ("a int[]", "{{1,2},{3,4}}", "{{1,2,0},{3,4,0}}"),
            ("a int[]", "{{1,2},{3,4}}", "[1:2][0:1]={{1,2},{3,4}}"),
            ("a text[]", '{"{a}"}', "{{a}}"),
        ]:
            self.assertEqual(
                compare_rows(columns, left, right), (1, f"line 1: a: '{left}' <> '{right}'\n", "")
            )

    def test_arrays_of_the_same_shape_are_compared_item_by_item(self):
        self.assertEqual(
            compare_rows("a int[]", "{{1,2},{3,4}}", "{{1,2},{3,5}}"),
            (1, "line 1: a[2][2]: '4' <> '5'\n", ""),
        )
        self.assertEqual(
            compare_rows("p (t int[], n int)[]", '{"({NULL},1)"}', '{"({{7}},2)"}'),
            (1, lines("line 1: p[1].t: '{NULL}' <> '{{7}}'", "line 1: p[1].n: '1' <> '2'"), ""),
        )


class ControlByteTest(unittest.TestCase):
    CONTROL_BYTE = r"[\x00-\x1f\x7f]"
    SQL_LITERAL = r"E?'(?:[^']|'')*'"

    def read_sql_literal(self, literal):
        """Returns the text that SQL reads, but knows only the escapes that a report may have."""
        escapes = {"''": "'"}
        if literal.startswith("E"):
            escapes |= {r"\n": "\n", r"\r": "\r", r"\t": "\t", r"\\": "\\"}
            escapes |= {rf"\x{n:02x}": chr(n) for n in [*range(32), 127] if n not in b"\n\r\t"}

        pattern = r"''|\\x..|\\." if literal.startswith("E") else r"''"
        return re.sub(pattern, lambda found: escapes[found[0]], literal.removeprefix("E")[1:-1])

    def test_a_value_that_has_one_is_escaped(self):
        for columns, left, right, report in [
            ("a text", r"x\nline 7: a: ", "y", r"E'x\nline 7: a: ' <> 'y'"),
            ("a text", r"it's\\\t\033\177", r"it's\\t", r"E'it''s\\\t\x1b\x7f' <> 'it''s\t'"),
            ("a text[]", r'{"x\ny"}', "{}", r"""E'{"x\ny"}' <> '{}'"""),
        ]:
            with self.subTest(left):
                self.assertEqual(
                    compare_rows(columns, left, right), (1, f"line 1: a: {report}\n", "")
                )

    def test_a_key_is_escaped_only_in_a_report(self):
        table = lines("k"), lines("k", r"x\ry"), "a", "a text"
        self.assertEqual(by_key("compare", *table), (1, lines(r"a=E'x\ry': only in c"), ""))
        self.assertEqual(by_key("surplus", *table), (0, lines(r"x\ry"), ""))

    def test_each_difference_is_one_line_that_reads_back_whatever_its_bytes(self):
        rng = random.Random(0)
        texts = [chr(byte) for byte in range(1, 256)] + [
            "".join(rng.choices("\n\r\t\x01\x1b\x1f\x7f\\\\''nx0aE ~\x80\xff", k=rng.randint(2, 8)))
            for _ in range(2000)
        ]
        texts = list(dict.fromkeys(texts))
        fields = ["".join(f"\\{ord(byte):03o}" for byte in text) for text in texts]
        main = lines(*(f"{field}\t{field}\t\\N" for field in fields))
        copy = lines(*(f"{field}\t\\N\t{field}" for field in fields))
        for options, other, forms in [
            ([], copy, [r"line \d+: a: (V) <> NULL", r"line \d+: b: NULL <> (V)"]),
            (["--key", "k"], copy, [r"k=(V): a: (V) <> NULL", r"k=(V): b: NULL <> (V)"]),
            (["--key", "k"], "", [r"k=(V): only in m"]),
        ]:
            status, output, errors = rowcheck(
                "compare", *options, "k text, a text, b text", "m", "c", m=main, c=other
            )
            *report, end = output.split("\n")
            self.assertEqual((status, end, errors), (1, "", ""))
            self.assertEqual(len(report), len(texts) * len(forms))
            for line, (text, form) in zip(report, itertools.product(texts, forms)):
                self.assertNotRegex(line, self.CONTROL_BYTE)
                for literal in re.fullmatch(form.replace("V", self.SQL_LITERAL), line).groups():
                    self.assertEqual(self.read_sql_literal(literal), text)
                    self.assertEqual(literal[0] == "E", bool(re.search(self.CONTROL_BYTE, text)))


class FailedExportTest(unittest.TestCase):
    copy = lines("1\ta", "2\tb", "3\tc")

    def test_surplus_refuses_an_empty_main(self):
        self.assertEqual(by_key("surplus", "", self.copy), (2, "", EMPTY_MAIN))
        self.assertEqual(by_key("surplus", "", ""), (0, "", ""))
        self.assertEqual(by_key("surplus", "2\tb\n", self.copy), (0, "1\n3\n", ""))

    def test_surplus_refuses_a_pipe_that_gives_nothing(self):
        self.assertEqual(
            bash("rowcheck surplus --key id 'id int' /dev/stdin <(seq 3) < <(false)"),
            (2, "", "/dev/stdin: the export is empty\n"),
        )

    def test_a_main_with_any_byte_is_not_empty(self):
        self.assertEqual(by_key("surplus", "\n", "k\n", "a", "a text"), (0, "k\n", ""))
        self.assertEqual(by_key("surplus", "k", "k\n", "a", "a text"), (2, "", cut_short("m", 1, 1)))

    def test_a_copy_that_cannot_be_read_is_reported_in_place_of_an_empty_main(self):
        self.assertEqual(
            rowcheck("surplus", "--key", "id", "id int", "m", "d", m="", d=DEMO),
            (2, "", "d: Is a directory\n"),
        )

    def test_the_other_commands_take_an_empty_main(self):
        report = lines(*(f"id='{n}': only in c" for n in [1, 2, 3]))
        self.assertEqual(by_key("compare", "", self.copy), (1, report, ""))
        self.assertEqual(by_key("reload", "", self.copy), (0, "", ""))

    def test_an_empty_main_gets_no_key_listed_whatever_the_copy_holds(self):
        rows = ["1\t1\n", "2\t\\N\r\n", "1.234\t3\n", "\\N\t4\n", "x\t5\n", "\n"]
        key = "dose", "dose numeric(5,2), n int"
        for seed in range(100):
            rng = random.Random(seed)
            copy = "".join(rng.choices(rows, k=rng.randint(0, 4)))
            copy += rng.choice(["", "7", "7\t7"] if copy else ["7", "7\t7", "7\t7\n"])
            _, _, bad_rows = by_key("compare", "", copy, *key)
            with self.subTest(copy):
                self.assertEqual(by_key("surplus", "", copy, *key), (2, "", EMPTY_MAIN + bad_rows))


class DamagedLineTest(unittest.TestCase):
    def test_one_that_only_one_file_has_is_reported_and_not_listed(self):
        main, copy = lines("1\ta"), lines("1\ta", "x\tb", "3\tc")
        for order in [("m", "c"), ("c", "m")]:
            self.assertEqual(
                rowcheck("compare", "id int, n text", *order, m=main, c=copy),
                (2, "line 3: only in c\n", bad_byte("c", 2, 0, "id")),
            )

    def test_one_that_faces_a_damaged_or_cut_line_is_reported(self):
        for main, copy, errors in [
            ("x\n", "1y\n", bad_byte("m", 1, 0, "id") + bad_byte("c", 1, 1, "id")),
            ("x\n", "1", bad_byte("m", 1, 0, "id") + cut_short("c", 1, 1)),
            ("1", "1y\n", cut_short("m", 1, 1) + bad_byte("c", 1, 1, "id")),
        ]:
            with self.subTest(main=main, copy=copy):
                self.assertEqual(by_line(main, copy, "id int"), (2, "", errors))

    def test_a_report_keeps_its_place_in_the_output(self):
        both = "line 1: id: '1' <> '0'\n" + bad_byte("m", 3, 0, "id") + "line 4: only in m\n"
        self.assertEqual(
            bash("rowcheck compare 'id int' m c 2>&1", m=lines(1, 2, "x", 4), c=lines(0, 2, 3)),
            (2, both, ""),
        )

    def test_each_is_reported_once_and_in_order_whatever_it_faces(self):
        # Each kind of line has its text after the id, and the offset and path of any damage.
        kinds = {
            "good": ("\t{1}\n", None),
            "damaged": ("\t{1,2x}\n", (6, "a[2]")),
            "damaged id": ("x\t{1}\n", (1, "id")),
            "cut": ("\t{1}", None),
            "cut and damaged": ("x\t{", None),
        }
        files = [
            file
            for size in range(3)
            for file in itertools.product(kinds, repeat=size)
            if not any(kind.startswith("cut") for kind in file[:-1])
        ]

        def export(file):
            return "".join(f"{line}{kinds[kind][0]}" for line, kind in enumerate(file, 1))

        def error(name, line, kind):
            text, damage = kinds[kind]
            if kind.startswith("cut"):
                return cut_short(name, line, 1 + len(text))
            return bad_byte(name, line, *damage)

        for main, copy in itertools.product(files, repeat=2):
            found = [
                (line, name, kind, line > len(other))
                for name, file, other in [("m", main, copy), ("c", copy, main)]
                for line, kind in enumerate(file, 1)
            ]
            bad = [(name, line, kind) for line, name, kind, _ in found if kind != "good"]
            errors = "".join(error(*each) for each in sorted(bad, key=lambda each: each[1]))
            listed = "".join(
                f"line {line}: only in {name}\n"
                for line, name, kind, is_alone in found
                if is_alone and kind == "good"
            )

            exports, columns = (export(main), export(copy)), "id int, a int[]"
            with self.subTest("without a key", main=main, copy=copy):
                self.assertEqual(
                    by_line(*exports, columns), (2 if bad else 1 if listed else 0, listed, errors)
                )

            with self.subTest("with a key", main=main, copy=copy):
                status, _, reported = by_key("compare", *exports, "id", columns)
                self.assertEqual(reported, "".join(error(*each) for each in bad))
                self.assertEqual(status == 2, bool(bad))


unittest.main()
