#!/bin/sh
# Tries the README's example in a program of its own. Such a program has to prove each of the
# package's `proved require` lines again, which can fail even though they're proved here.
set -e

package=$PWD
folder=$(mktemp -d)
trap 'rm -rf "$folder"' EXIT

stet new "$folder/user" tool empty
cd "$folder/user"
rm -f src/*.tests
sed -n '/^```stet/,/^```$/p' "$package/README.md" | grep -v '```' > src/main.stet
stet add "$package" local/outlines
stet prove
stet run src/main.stet | grep -x '57 points from 10,7, closed: true'
