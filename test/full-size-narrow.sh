#!/bin/sh
# Builds tests/full_size.stet without AVX-512, and runs it.
set -e

stet build tests/full_size.stet --no-avx512 -o tmp/full-size-narrow
tmp/full-size-narrow
