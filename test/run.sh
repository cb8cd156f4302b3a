#!/bin/sh
# Tests the output and exit codes of the built program, $PROGRAM. It runs in an empty folder.
set -eu

printf '1 2 3\n1 3\n2 1\n3 1\n4 2\n' | "$PROGRAM" init job -
test -f job/graph
