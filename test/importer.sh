#!/bin/sh
# Tries the README's example in a program of its own, and compares what it prints with the output
# that the README shows. Such a program has to prove each of the package's `proved require` lines
# again, which can fail even though they're proved here.
set -e

package=$PWD
folder=$(mktemp -d)
trap 'rm -rf "$folder"' EXIT

stet new "$folder/user" tool empty
cd "$folder/user"
rm -f src/*.tests
sed -n '/^```stet/,/^```$/p' "$package/README.md" | grep -v '```' > src/main.stet
stet add "$package" local/outlines
stet prove
stet run src/main.stet > "$folder/printed"
sed -n '/^```text/,/^```$/p' "$package/README.md" | grep -v '```' | diff - "$folder/printed"
