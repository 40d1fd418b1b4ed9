#!/bin/sh
# Compares the library with its plain version on large systems, with each width of vectors.
set -eu

stet build tests/comparing.stet -o tmp/comparing
tmp/comparing
stet build tests/comparing.stet --no-avx512 -o tmp/comparing
tmp/comparing
