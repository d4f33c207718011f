#!/bin/sh
# Runs the built program, $PROGRAM, on the example. It starts in an empty folder.
set -eu

example="$(dirname "$0")/../example"
test "$("$PROGRAM" "$example")" = "27 numbers"
"$PROGRAM" --help | grep -q usage
