"""Runs the scripts in README.md. test/hosts.sh builds the checker first."""
import re
import unittest
from pathlib import Path

from helpers import folder_with, lines, run

README = Path("README.md").read_text()


def script_with(word):
    """Returns the one shell script in README.md that has a word."""
    scripts = re.findall(r"```sh\n(.*?)```", README, re.DOTALL)
    [script] = [script for script in scripts if word in script]
    return script


class BuildTest(unittest.TestCase):
    def test_it_is_proved_and_gives_its_output(self):
        [shown] = re.findall(r"```text\n(.*?)```", README, re.DOTALL)
        setup = 'stet() { [ "$1" = release ] && set -- "$@" --no-tests; command stet "$@" >&2; }\n'
        with folder_with() as folder:
            script = script_with("stet").replace("dist/", f"{folder}/").rstrip() + " 2>&1"
            status, output, errors = run(
                ["sh", "-ec", f"cd -P package\n{setup}{script}"], timeout=500, package=Path(".")
            )
            self.assertEqual((status, output), (2, shown), errors)

            header = (folder / "c/rowlit.h").read_text()
            self.assertEqual(header.count("not proved"), 0)
            self.assertTrue("Claims proved" in header)


class RepairScriptTest(unittest.TestCase):
    def deleted(self, main, copy, expected_rows):
        """Returns the keys that the script gives psql to delete, or None if it stops first."""
        setup = f"expected_rows={expected_rows}\npsql() {{ echo psql; cat surplus.tsv; }}\n"
        files = {"main.tsv": main, "copy.tsv": copy, "demo": Path("demo"), "dist": Path("dist")}
        status, output, errors = run(["sh", "-c", setup + script_with("psql")], **files)
        _, psql_ran, keys = output.partition("psql\n")
        self.assertEqual(bool(psql_ran), status == 0, errors)
        return keys if psql_ran else None

    def test_it_deletes_nothing_wherever_an_export_stops(self):
        main = lines(*(f"{n}\tKit\t\\N\t{{}}" for n in [1, 2, 3]))
        copy = main + "9\tOld\t\\N\t{}\n"
        self.assertEqual(self.deleted(main, copy, 3), "9\n")
        for size in range(len(main)):
            with self.subTest(main[:size]):
                self.assertIsNone(self.deleted(main[:size], copy, 3))

    def test_it_deletes_nothing_without_the_right_count(self):
        row = "1\tKit\t\\N\t{}\n"
        for main, expected_rows in [(row, ""), (row, "one"), (row, 0), ("", 0)]:
            with self.subTest(main, expected_rows=expected_rows):
                self.assertIsNone(self.deleted(main, "9\tOld\t\\N\t{}\n", expected_rows))


unittest.main()
