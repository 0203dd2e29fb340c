#!/bin/sh
# Runs the built program, $PROGRAM, on long scripts in which a laptop is away and the log is large.
# Each takes about a second, and would take minutes if a range's cost grew with the changes in it.
set -e

# With --keep $1, plays 100,000 rounds of the lines in $4, between those in $3 and $5, and expects
# the total length $2. Lines are separated by ";", and & stands for the round's number.
play_rounds() {
  {
    echo "laptops ann bob cy;$3"
    seq 100000 | sed "s/.*/$4/"
    echo "$5;settle;show"
  } | tr ';' '\n' > script
  timeout 30 "$PROGRAM" play script --keep "$1" > out || { echo "exit code $? for: $*"; exit 1; }
  test "$(head -n 1 out)" = "ann, bob, cy:"
  test "$(tail -n 1 out)" = "  totals: length $2, area 0, count 0"
}

wall="ann: add length wall 1"
play_rounds 100000 100000 "cy: offline;$wall" "ann: correct wall &;settle" "cy: online"
play_rounds 100000 100000 "cy: crash;$wall" "ann: correct wall &;run 5" "cy: restart"
