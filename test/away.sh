#!/bin/sh
# Runs the built program, $PROGRAM, on long scripts in which a laptop is away and the log is large.
# Each takes about a second, and would take minutes if a range's cost grew with the changes in it.
set -e

# With --keep $1, plays 100,000 rounds of the lines in $4, between those in $3 and $5, and expects
# the total length $2. Lines are separated by ";", and & stands for the round's number.
play_rounds() {
  {
    echo "laptops ann bob cy;$3"
    seq 100000 | sed "s/.*/$4/"
    echo "$5;settle;show"
  } | tr ';' '\n' > script
  timeout 30 "$PROGRAM" play script --keep "$1" > out || { echo "exit code $? for: $4"; exit 1; }
  test "$(head -n 1 out)" = "ann, bob, cy:"
  test "$(tail -n 1 out)" = "  totals: length $2, area 0, count 0"
}

wall="ann: add length wall 1"
play_rounds 100000 100000 "cy: offline;$wall" "ann: correct wall &;settle" "cy: online"
play_rounds 100000 100000 "cy: crash;$wall" "ann: correct wall &;run 5" "cy: restart"

# It's the same whatever keeps changing, whoever changes it, and wherever in the log the other
# changes are. With the smaller --keep the log is full, so each range starts at a later change.
start="cy: offline;ann: add length kerb 1;$wall;bob: add length twin 1;settle"
for keep in 50000 1000000; do
  play_rounds $keep 200001 "$start" "ann: correct wall &;bob: correct twin &;settle" "cy: online"
  play_rounds $keep 100002 "$start" "ann: correct wall &;bob: correct wall 1;settle" "cy: online"
  play_rounds $keep 100002 "$start;bob: offline" "ann: correct wall &;run 5" \
    "bob: online;cy: online"
done

# And it's the same when a long log is only sent again and again, with a tie and a removal in it.
corrections=$(seq 50000 | sed 's/.*/ann: correct wall &/')
middle="ann: combine wall twin;ann: separate wall;ann: remove kerb"
play_rounds 1000000 50001 "$start;$corrections;$middle;$corrections" "run 5" "cy: online"
