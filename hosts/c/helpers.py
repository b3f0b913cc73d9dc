"""What the tests of the built checker share. They run in the package's folder."""
import contextlib
import os
import select
import subprocess
import tempfile
from pathlib import Path

ROWCHECK = Path("dist/rowcheck").resolve()

# ---- Running commands ----


@contextlib.contextmanager
def folder_with(**files):
    """Makes a temporary folder that has each named file. A Path is linked, and text is written."""
    with tempfile.TemporaryDirectory() as folder:
        for name, contents in files.items():
            if isinstance(contents, Path):
                Path(folder, name).symlink_to(contents.resolve())
            else:
                Path(folder, name).write_text(contents)
        yield Path(folder)


def run(command, stdin="", timeout=60, **files):
    """Runs a command beside some files, and returns its exit code, its output and its reports.

    Latin-1 gives a character for each byte, so a test sees exactly what was printed.
    """
    with folder_with(**files) as folder:
        done = subprocess.run(
            command, input=stdin.encode(), cwd=folder, capture_output=True, timeout=timeout
        )
    return done.returncode, done.stdout.decode("latin-1"), done.stderr.decode("latin-1")


def rowcheck(*arguments, stdin="", **files):
    return run([ROWCHECK, *arguments], stdin, **files)


def bash(script, **files):
    """Runs a script in which `rowcheck` is a command."""
    return run(["bash", "-c", 'rowcheck() { "$0" "$@"; }\n' + script, ROWCHECK], **files)


def rowcheck_with_full_pipe(*arguments, stdin, later_stdin="", **files):
    """Like `rowcheck`, but nothing reads the output as it comes, so writes fail once its pipe is full.

    If there's `later_stdin`, the pipe is emptied before that's sent, so writes could succeed again.
    """
    reader, writer = os.pipe()
    os.set_blocking(writer, False)
    with folder_with(**files) as folder, open(reader, "rb") as pipe:
        with tempfile.TemporaryFile("w+") as errors:
            child = subprocess.Popen(
                [ROWCHECK, *arguments],
                cwd=folder,
                bufsize=0,
                stdin=subprocess.PIPE,
                stdout=writer,
                stderr=errors,
            )
            os.close(writer)
            output = b""
            if later_stdin:
                with contextlib.suppress(BrokenPipeError):
                    child.stdin.write(stdin.encode())
                assert select.select([pipe], [], [], 60)[0], "nothing was written"
                output = pipe.read1(1 << 20)

            child.communicate((later_stdin or stdin).encode(), timeout=60)
            errors.seek(0)
            return child.returncode, (output + pipe.read()).decode(), errors.read()


# ---- rowcheck's commands, on a main file named m and its copy named c ----


def rewrite(main, columns):
    return rowcheck("rewrite", columns, "m", m=main)


def by_line(main, copy, columns):
    return rowcheck("compare", columns, "m", "c", m=main, c=copy)


def by_key(command, main, copy, key="id", columns="id int, name text"):
    return rowcheck(command, "--key", key, columns, "m", "c", m=main, c=copy)


def compare_rows(columns, left, right):
    """Compares two files of one row each."""
    return by_line(lines(left), lines(right), columns)


# ---- Files' contents and reports ----

EMPTY_MAIN = "m: the export is empty\n"


def lines(*rows):
    return "".join(f"{row}\n" for row in rows)


def cut_short(name, line, byte):
    return f"{name}, line {line}, byte {byte}: the export is cut short\n"


def bad_byte(name, line, byte, path):
    return f"{name}, line {line}, byte {byte}: {path}: a byte that doesn't belong here\n"


def would_change(name, line, path):
    return f"{name}, line {line}: {path}: a value that would reload as a different one\n"
