// Why just one part of each combined item counts.
part of takeoff

proof fn best_outranks_the_rest(takeoff: Takeoff, item: Item, best: Item) {
  require takeoff.is_part(best, item)
  require every part: Item {
    if takeoff.is_part(part, item) { not takeoff.ranks_above(part, best) }
  }

  claim every part: Item {
    if takeoff.is_part(part, item) {
      takeoff.is_outranked(part) == takeoff.ranks_above(best, part)
    }
  } by {
    group_is_shared(takeoff.ties, item, part)
  }
}
