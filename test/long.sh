#!/bin/sh
# Runs the built program, $PROGRAM, on long scripts that keep coming back to one name. Each takes
# about a second, and would take minutes if a line's cost grew with the lines before it.
set -e

laptops="ann bob"
. "$(dirname "$0")/rounds.sh"

play_rounds 0 "" "ann: add length wall 1;ann: remove wall"
play_rounds 100000 "" "ann: add length wall 2;ann: correct @ann.& 1"
play_rounds 100000 "ann: add length wall 1" "ann: correct wall &"

# The name's other items are ones that the laptop has heard were removed, or has never heard of.
play_rounds 0 "" "ann: add length wall 1;settle;bob: correct wall 2;ann: remove @ann.&"
play_rounds 0 "" "ann: add length wall 1;ann: remove wall;ann: add length wall 2;settle;bob: remove wall;settle"
play_rounds 100000 "bob: offline;bob: add length wall 1" \
  "ann: add length wall 1;ann: remove @ann.&;bob: correct wall 1;bob: correct wall 2;bob: correct wall &" \
  "bob: online"

# Each item is removed, is listed again when a late correction arrives, and is then dismissed.
play_rounds 0 "" \
  "ann: add length wall 1;settle;bob: correct wall 2;ann: remove wall;ann: add length wall 3;ann: remove wall;settle;ann: remove wall"

# An edit of a combined item doesn't slow down as the takeoff gains items, or ties to other items.
play_rounds 0 "" \
  "ann: add length wall 1;bob: add length wall 2;settle;ann: combine @ann.& @bob.&;ann: correct wall 3;ann: separate wall;ann: remove @bob.&;ann: remove wall"
play_rounds 100000 "" \
  "ann: add length a& 5;ann: add length b& 2;ann: combine a& b&;ann: separate b&;ann: combine b& a&;ann: correct a& 1"

# Nor does it slow down as undone ties pile up on it.
play_rounds 200000 "ann: add length wall 1;ann: add length twin 1" \
  "ann: combine wall twin;settle;bob: correct twin &;bob: separate wall;settle"
play_rounds 1 "ann: add length north 1" \
  "ann: add length wall 2;ann: combine north wall;ann: separate north;ann: remove wall"

# Finding my item doesn't slow down as a colleague's items with its name pile up, whether they're
# counted or removed, or as my own removed ones do.
play_rounds 200000 "ann: add length wall 1" "bob: add length wall 1;settle;ann: correct wall &"
play_rounds 100001 "ann: add length wall 1;bob: add length wall 1" \
  "bob: add length wall 1;settle;ann: correct wall &;ann: remove @bob.&"
play_rounds 1 "bob: add length wall 1;settle" \
  "ann: add length wall 2;ann: correct wall 3;ann: remove @ann.&"
play_rounds 100002 "ann: add length wall 1;ann: add length twin 1" \
  "bob: add length wall 1;settle;ann: combine wall twin;ann: separate wall"

# A name that only one part has any longer is found without going through the other parts.
play_rounds 2 "bob: add length wall 1;settle;ann: add length wall 2;ann: remove @bob.1" \
  "ann: add length part& 1;ann: combine part& wall"

# Items with like names don't slow it down either: a colleague's, my own or my removed ones.
play_rounds 200000 "bob: add length wall 1" "bob: add length Wall 1;settle;ann: correct wall &"
play_rounds 200000 "ann: add length wall 1" "ann: add length Wall 1;ann: correct wall &"
play_rounds 100000 "bob: add length wall 1;settle" \
  "ann: add length Wall 1;ann: remove @ann.&;ann: correct wall &"
play_rounds 0 "" "ann: add length Wall 1;ann: remove Wall;ann: add length wall 1;ann: remove wall"

# Nor do those that are set aside.
play_rounds 100000 "bob: add length wall 1" \
  "ann: add length Wall 1;settle;ann: remove @ann.&;bob: correct @ann.& 2;ann: correct wall &"

# Nor do 100,000 spellings of one name.
awk 'BEGIN {
  name = "northretainingwall"
  print "laptops ann"
  for (i = 1; i <= 100000; i++) {
    word = ""
    for (at = 0; at < length(name); at++) {
      letter = substr(name, at + 1, 1)
      word = word (int(i / 2 ^ at) % 2 ? toupper(letter) : letter)
    }
    print "ann: add length " word " 1\nann: correct " word " 2\nann: remove " word
  }
  print "show"
}' > script
timeout 30 "$PROGRAM" play script > out
test "$(tail -n 1 out)" = "  totals: length 0, area 0, count 0"
