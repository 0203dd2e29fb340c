#!/bin/sh
# Runs the built program, $PROGRAM, in an empty folder.
set -e

"$PROGRAM" play - > out <<'SCRIPT'
laptops ann bob
ann: add length wall 12.5
ann: crash
ann: restart
bob: add count doors 4
settle
show
SCRIPT
diff - out <<'OUTPUT'
ann, bob:
  @ann.1  length  wall   12.5
  @bob.1  count   doors     4
  totals: length 12.5, area 0, count 4
OUTPUT

code=0
"$PROGRAM" play missing 2> err || code=$?
test "$code" = 2
grep -q 'no such file or folder' err
