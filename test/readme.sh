#!/bin/sh
# Builds README.md's example in a program that imports the package, and compares what it prints.
# With --prove, it also proves that program.
set -eu

package=$PWD
folder=$(mktemp -d)
trap 'rm -rf "$folder"' EXIT
cd "$folder"

stet new . tool empty
stet add "$package" local/ancestry
sed -n '/^```stet$/,/^```$/p' "$package/README.md" | grep -v '^```' > src/main.stet
if [ "${1-}" = --prove ]; then stet prove; fi

# Each line that prints has a comment with what it prints.
sed -n 's|.*Console\.print(.*)  // ||p' src/main.stet > expected.txt
test -s expected.txt
stet build -o example
./example > printed.txt
diff expected.txt printed.txt
