#!/bin/sh
# Checks that fewer cores give the same outlines and measures as all of them, which full-size.sh
# compares with the plain version. STET_CORES can't raise the number above what the machine has.
set -e

stet build tests/any_cores.stet -o tmp/any-cores
tmp/any-cores > tmp/any-cores.expected
for count in 1 2 3 7; do
  STET_CORES=$count tmp/any-cores > tmp/any-cores.found
  cmp tmp/any-cores.expected tmp/any-cores.found || { echo "differs on $count cores" >&2; exit 1; }
done
