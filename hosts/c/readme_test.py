"""Runs the scripts in README.md. test/hosts.sh builds the checker first."""
import re
import unittest
from pathlib import Path

from helpers import folder_with, lines, run

README = Path("README.md").read_text()


def script_with(word):
    """Returns the one shell script in README.md that has a word."""
    scripts = re.findall(r"```sh\n(.*?)```", README, re.DOTALL)
    [script] = [script for script in scripts if word in script]
    return script


class ExampleTest(unittest.TestCase):
    """Makes the README's build, but in a folder of its own in place of dist/."""

    @classmethod
    def setUpClass(cls):
        cls.dist = cls.enterClassContext(folder_with())
        no_tests = 'stet() { [ "$1" = release ] && set -- "$@" --no-tests; command stet "$@"; }\n'
        status, output = cls.run_in_package(no_tests + script_with("stet release"))
        assert status == 0, output

    @classmethod
    def run_in_package(cls, script):
        """Returns a script's exit code, and its output and reports as a terminal would show them."""
        script = "exec 2>&1\ncd -P package\n" + script.replace("dist/", f"{cls.dist}/")
        status, output, _ = run(["sh", "-ec", script], timeout=500, package=Path("."))
        return status, output

    def test_the_build_is_proved(self):
        header = (self.dist / "c/rowlit.h").read_text()
        self.assertEqual(header.count("not proved"), 0)
        self.assertTrue("Claims proved" in header)

    def test_each_example_gives_the_output_that_follows_it(self):
        examples = re.findall(r"```sh\n([^`]*)```\n\n```text\n([^`]*)```", README)
        exit_codes = [0, 2, 1, 0]  # The C program, `compare` without and with a key, and the repair.
        for (script, shown), status in zip(examples, exit_codes, strict=True):
            with self.subTest(script):
                self.assertEqual(self.run_in_package(script), (status, shown))

    def test_the_c_program_is_shown_as_it_is(self):
        self.assertIn(f"```c\n{Path('hosts/c/example.c').read_text()}```", README)


class RepairScriptTest(unittest.TestCase):
    def deleted(self, main, copy, expected_rows):
        """Returns the keys that the script gives psql to delete, or None if it stops first."""
        setup = f"expected_rows={expected_rows}\npsql() {{ echo psql; cat surplus.tsv; }}\n"
        files = {"main.tsv": main, "copy.tsv": copy, "demo": Path("demo"), "dist": Path("dist")}
        status, output, errors = run(["sh", "-c", setup + script_with("psql")], **files)
        _, psql_ran, keys = output.partition("psql\n")
        self.assertEqual(bool(psql_ran), status == 0, errors)
        return keys if psql_ran else None

    def test_it_deletes_nothing_wherever_an_export_stops(self):
        main = lines(*(f"{n}\tKit\t\\N\t{{}}" for n in [1, 2, 3]))
        copy = main + "9\tOld\t\\N\t{}\n"
        self.assertEqual(self.deleted(main, copy, 3), "9\n")
        for size in range(len(main)):
            with self.subTest(main[:size]):
                self.assertIsNone(self.deleted(main[:size], copy, 3))

    def test_it_deletes_nothing_without_the_right_count(self):
        row = "1\tKit\t\\N\t{}\n"
        for main, expected_rows in [(row, ""), (row, "one"), (row, 0), ("", 0)]:
            with self.subTest(main, expected_rows=expected_rows):
                self.assertIsNone(self.deleted(main, "9\tOld\t\\N\t{}\n", expected_rows))


unittest.main()
