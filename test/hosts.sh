#!/bin/sh
# Releases the library for C, and tests it from there. It runs in the package's folder.
set -e

# A release can refuse claims that `stet prove` accepts. The Stet tests are run outside this script.
stet release --lib c rowlit.stet -o dist/c --no-tests
compile() {
  program=$1
  shift
  cc -O2 -Wall -Wextra -Werror -iquote dist/c "$@" dist/c/librowlit.a -pthread -o "dist/$program"
}

compile api_test hosts/c/api_test.c
dist/api_test

compile rowcheck hosts/c/rowcheck/*.c
python3 -B hosts/c/rowcheck_test.py
python3 -B hosts/c/readme_test.py
