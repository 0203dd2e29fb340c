#!/bin/sh
# Runs the built program, $PROGRAM, on a takeoff far larger than a real one.
set -e

# Bob is away for 100,000 additions, which is much more than Ann's log keeps.
awk 'BEGIN {
  print "laptops ann bob cy"
  print "bob: offline"
  print "bob: add area roof 95.2"
  for (i = 1; i <= 100000; i++) {
    print "ann: add length wall-" i " 1.5"
    if (i % 50 == 0) print "settle"
  }
  for (i = 1; i <= 50000; i++) print "cy: remove wall-" i
  print "bob: online"
  print "run 30"
  print "settle"
  print "show"
}' > script
"$PROGRAM" play script > out
test "$(head -n 1 out)" = "ann, bob, cy:"
test "$(tail -n 1 out)" = "  totals: length 75000, area 95.2, count 0"
test "$(wc -l < out)" -eq 50003

# 65,536 walls are combined in pairs, and the pairs in pairs, until they're one item.
awk 'BEGIN {
  print "laptops ann bob"
  for (i = 1; i <= 65536; i++) print "ann: add length wall " i
  for (size = 1; size < 65536; size *= 2) {
    for (i = 1; i <= 65536; i += 2 * size) print "ann: combine @ann." i " @ann." i + size
  }
  print "settle\nshow\nbob: correct wall 2\nsettle\nshow\nann: separate wall\nsettle\nshow"
}' > script
timeout 60 "$PROGRAM" play script > out
test "$(grep totals out | cut -d ' ' -f 5 | tr -d '\n')" = "65536,2,131072,"
test "$(wc -l < out)" -eq 65544

"$PROGRAM" stress --edits 10000
"$PROGRAM" stress --laptops 20 --loss 50 --repeat 50 --delay 30 --keep 5
"$PROGRAM" stress --laptops 100 --edits 100

# A script with far too many laptops is refused before they take any memory.
echo "laptops $(seq -s ' ' 60000)" > script
code=0
"$PROGRAM" play script 2> err || code=$?
test "$code" = 1
test "$(cat err)" = "takeoff: line 1: a takeoff has at most 100 laptops"
