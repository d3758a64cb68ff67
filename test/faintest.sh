#!/bin/sh
# Builds tests/full_size.stet, and runs its checks that give a number for the faintest step.
set -e

stet build tests/full_size.stet -o tmp/faintest
tmp/faintest --faintest
