#!/bin/sh
# Runs the built program, $PROGRAM, on the example. It starts in an empty folder.
set -eu

example="$(dirname "$0")/../example"
"$PROGRAM" "$example" plan
grep -qx '911,Yaviche,emergency,Emergencias,911,dialed,4200' plan/exchange.csv
"$PROGRAM" --help | grep -q usage
