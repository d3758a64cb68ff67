#!/bin/sh
# Builds tests/full_size.stet for the processor's widest vectors, and runs it.
set -e

stet build tests/full_size.stet -o tmp/full-size
tmp/full-size
