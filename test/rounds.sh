# This is shared by long.sh and away.sh. Each first sets $laptops to the names of its laptops.

# play_rounds TOTAL BEFORE ROUND [AFTER [OPTION...]]
#
# Plays 100,000 rounds of the lines in ROUND, between those in BEFORE and AFTER. Once the laptops
# have settled, they have to agree that the total length is TOTAL. Lines are separated by ";", and &
# stands for the round's number.
play_rounds() {
  total=$1 before=$2 round=$3 after=${4-}
  shift $(($# < 4 ? $# : 4))
  {
    echo "laptops $laptops;$before"
    seq 100000 | sed "s/.*/$round/"
    echo "$after;settle;show"
  } | tr ';' '\n' > script
  timeout 30 "$PROGRAM" play script "$@" > out || { echo "exit code $? for: $round"; exit 1; }
  test "$(head -n 1 out)" = "$(echo "$laptops" | sed 's/ /, /g'):"
  test "$(tail -n 1 out)" = "  totals: length $total, area 0, count 0"
}
