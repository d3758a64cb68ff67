#!/bin/sh
# Builds tests/full_size.stet with and without AVX-512, and runs both.
set -e

stet build tests/full_size.stet -o tmp/full-size
tmp/full-size

stet build tests/full_size.stet --no-avx512 -o tmp/full-size-narrow
tmp/full-size-narrow
