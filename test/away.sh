#!/bin/sh
# Runs the built program, $PROGRAM, on long scripts in which a laptop is away and the log is large.
# Each takes about a second, and would take minutes if a range's cost grew with the changes in it.
set -e

laptops="ann bob cy"
. "$(dirname "$0")/rounds.sh"

wall="ann: add length wall 1"
play_rounds 100000 "cy: offline;$wall" "ann: correct wall &;settle" "cy: online" --keep 100000
play_rounds 100000 "cy: crash;$wall" "ann: correct wall &;run 5" "cy: restart" --keep 100000

# It's the same whatever keeps changing, whoever changes it, and wherever in the log the other
# changes are. With the smaller --keep the log is full, so each range starts at a later change.
start="cy: offline;ann: add length kerb 1;$wall;bob: add length twin 1;settle"
for keep in 50000 1000000; do
  play_rounds 200001 "$start" "ann: correct wall &;bob: correct twin &;settle" \
    "cy: online" --keep $keep
  play_rounds 100002 "$start" "ann: correct wall &;bob: correct wall 1;settle" \
    "cy: online" --keep $keep
  play_rounds 100002 "$start;bob: offline" "ann: correct wall &;run 5" \
    "bob: online;cy: online" --keep $keep
done

# And it's the same when a long log is only sent again and again, with a tie and a removal in it.
corrections=$(seq 50000 | sed 's/.*/ann: correct wall &/')
middle="ann: combine wall twin;ann: separate wall;ann: remove kerb"
play_rounds 50001 "$start;$corrections;$middle;$corrections" "run 5" "cy: online" --keep 1000000
