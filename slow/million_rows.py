#!/usr/bin/env python3
"""Checks that each command with a key takes under 30 seconds and 1 GB on two shuffled files of a
million rows like the demo's. Run it in the package's folder, after test/hosts.sh has built rowcheck.
"""
import os
import random
import subprocess
import sys
import tempfile
import time
from pathlib import Path

COUNT = 1_000_000
COLUMNS = Path("demo/columns.txt").read_text()
ROWCHECK = Path("dist/rowcheck").resolve()
DEMO = [row.split("\t", 1)[1] for row in Path("demo/main.tsv").read_text().splitlines(True)]


def main_row(n):
    return f"{n}\t{DEMO[n % 3]}"


def renamed(n):
    return main_row(n).replace("\t", "\tOld ", 1)


def write(path, numbers, row):
    with open(path, "w") as file:
        file.writelines(map(row, random.sample(numbers, len(numbers))))


def run(folder, command, status, line_count):
    start = time.monotonic()
    with open(folder / "output", "w") as output:
        arguments = [ROWCHECK, command, "--key", "id", COLUMNS, "m", "c"]
        _, ending, usage = os.wait4(subprocess.Popen(arguments, cwd=folder, stdout=output).pid, 0)

    seconds, megabytes = time.monotonic() - start, usage.ru_maxrss * 1024 / 1e6
    print(f"  {command}: {seconds:.1f} s, {megabytes:.0f} MB", flush=True)
    assert os.waitstatus_to_exitcode(ending) == status
    with open(folder / "output") as output:
        assert sum(1 for _ in output) == line_count
    return seconds < 30 and megabytes < 1000


with tempfile.TemporaryDirectory() as name:
    folder, results = Path(name), []
    write(folder / "m", range(COUNT), main_row)
    for title, shift, changed in [
        ("a few rows differ", 1, range(7, 8)),
        ("every row differs", 0, range(COUNT)),
        ("no key is shared", COUNT, range(0)),
    ]:
        print(title)
        numbers = range(shift, shift + COUNT)
        write(folder / "c", numbers, lambda n: renamed(n) if n in changed else main_row(n))
        results.append(run(folder, "compare", 1, 2 * shift + len(changed)))
        results.append(run(folder, "reload", 0, shift + len(changed)))
        results.append(run(folder, "surplus", 0, shift))

sys.exit(0 if all(results) else "too slow or too large")
