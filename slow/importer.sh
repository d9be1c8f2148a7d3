#!/bin/sh
# Proves and runs README.md's example in a program that imports the package. Such a program proves
# some of our claims again without proofs/found, so it can fail though our own proofs pass.
# Run it from the top of the project. With nothing cached, it takes over a minute.
set -eu

package=$PWD
folder=$(mktemp -d)
trap 'rm -rf "$folder"' EXIT
cd "$folder"

stet new . tool empty
stet add "$package" local/ancestry
sed -n '/^```stet$/,/^```$/p' "$package/README.md" | grep -v '^```' > src/main.stet
stet prove

# Each line that prints has a comment with what it prints.
sed -n 's|.*Console\.print(.*)  // ||p' src/main.stet > expected.txt
test -s expected.txt
stet run > printed.txt
diff expected.txt printed.txt
