#!/bin/sh
# Runs the built program, $PROGRAM, in an empty folder.
set -eu

mkdir in
printf 'village,number,name,sim\nTalea,21,Luz,1\n' > in/subscribers.csv
test "$("$PROGRAM" in)" = "1 number"
"$PROGRAM" --help | grep -q usage
