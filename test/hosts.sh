#!/bin/sh
# Releases the library for C, and tests it from there. It runs in the package's folder.
set -e

# A release can refuse claims that `stet prove` accepts. The Stet tests are run outside this script.
stet release --lib c rowlit.stet -o dist/c --no-tests
compile() {
  cc -O2 -Wall -Wextra -Werror -iquote dist/c "hosts/c/$1.c" dist/c/librowlit.a -pthread -o "dist/$1"
}

compile api_test
dist/api_test

compile rowcheck
python3 -B hosts/c/rowcheck_test.py
python3 -B hosts/c/readme_test.py
