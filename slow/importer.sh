#!/bin/sh
# Proves README.md's example in a program that imports the package. Such a program proves some of
# our claims again without proofs/found, so it can fail though our own proofs pass.
# Run it from the top of the project. With nothing cached, it takes over a minute.
exec test/readme.sh --prove
