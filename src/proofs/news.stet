// Why a laptop can only learn something so many times.
part of cluster

// Whatever the copy has gained was entered by someone, so it's one of the things that were left.
proof fn gain_was_news(history: [EnteredItem], before: Takeoff, after: Takeoff) {
  require after.includes(before), has_nothing_made_up(history, after)
  require any item, entry in after.entries { not before.knows(item, entry) }
  claim any entered in history { entered.news_for(after) < entered.news_for(before) }

  spec is_found = any entered in history { entered.news_for(after) < entered.news_for(before) }
  prove every item, entry in after.entries {
    if not before.knows(item, entry) { is_found }
  } by {
    prove every author, reading in entry.readings {
      if not (before.entries.get(item) is some(had) and had.has_reached(author, reading)) {
        is_found
      }
    }

    // What was gained is either a reading, as above, or a removal.
    prove if entry.is_removed and not before.has_removed(item) { is_found }
  }
}

proof fn news_shrinks(history: History, before: Takeoff, after: Takeoff) {
  require after.includes(before), has_nothing_made_up(history.items, after)
  require explains_ties(history.ties, after)
  claim news_for(history, after) <= news_for(history, before)
  claim before.includes(after) or news_for(history, after) < news_for(history, before)

  prove every entered in history.items { entered.news_for(after) <= entered.news_for(before) }
  prove every entered in history.ties { entered.news_for(after) <= entered.news_for(before) }

  if before.ties.includes(after.ties) and not before.includes(after) {
    gain_was_news(history.items, before, after)
  }
}

proof fn news_is_used_up(history: History, before: [Node], after: [Node], id: NodeId) {
  require id < before.size, after.size == before.size
  require every at in 0..before.size { at == id or identical(after[at], before[at]) }
  require after[id].saved.takeoff.includes(before[id].saved.takeoff)
  require has_nothing_made_up(history.items, after[id].saved.takeoff)
  require explains_ties(history.ties, after[id].saved.takeoff)

  spec had = before.sum(node => news_for(history, node.saved.takeoff))
  spec left = after.sum(node => news_for(history, node.saved.takeoff))
  claim left <= had
  claim left < had or before[id].saved.takeoff.includes(after[id].saved.takeoff)

  news_shrinks(history, before[id].saved.takeoff, after[id].saved.takeoff)
}
