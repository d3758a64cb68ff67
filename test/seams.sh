#!/bin/sh
# Builds tests/seams.stet, and runs it.
set -e

stet build tests/seams.stet -o tmp/seams
tmp/seams
