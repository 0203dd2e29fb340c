// Why the history still explains every copy after an edit or a message.
part of cluster

// A new measurement is later than any of its author's that a copy could have, since the author's
// own laptop has reached them all. So no copy takes it for one that's already been replaced.
proof fn copy_stays_explained(history: [Entered], entered: Entered, takeoff: Takeoff) {
  require explains(history, takeoff), is_newest(history, entered)
  claim explains(history + [entered], takeoff)
}

spec fn is_newest(history: [Entered], entered: Entered) -> Bool {
  every earlier in history {
    if earlier.item == entered.item
        and earlier.author == entered.author
        and earlier.measurement is some(before)
        and entered.measurement is some(now) {
      before.revision < now.revision
    }
  }
}

proof fn edit_is_explained(history: [Entered], entered: Entered, before: [Node], after: [Node]) {
  require entered.author < before.size, after.size == before.size
  require every at in 0..before.size { at == entered.author or identical(after[at], before[at]) }
  require after[entered.author].id == entered.author
  require identical(
    entered,
    record_of(entered.change, entered.item, before[entered.author], after[entered.author]),
  )
  require is_made(
    entered.change,
    entered.item,
    entered.author,
    entered.shown,
    after[entered.author].saved.takeoff,
  )
  require entered.change is not :add(_, _, _) or not entered.shown.entries.has(entered.item)
  require authors_keep_edits(history, before)
  require every node in before { explains(history, node.saved.takeoff) }
  claim is_newest(history, entered)
  claim authors_keep_edits(history + [entered], after)
  claim every node in after { explains(history + [entered], node.saved.takeoff) }

  prove is_newest(history, entered)
  prove every node in before { explains(history + [entered], node.saved.takeoff) } by {
    copy_stays_explained(history, entered, node.saved.takeoff)
  }

  prove has_nothing_made_up(history + [entered], after[entered.author].saved.takeoff)
  prove has_nothing_wiped_out(history + [entered], after[entered.author].saved.takeoff)
}

// Each part of a merged copy comes from one of two copies that are explained already.
proof fn message_is_explained(
  history: [Entered],
  before: Takeoff,
  message: Message,
  after: Takeoff,
) {
  require explains(history, before), explains_message(history, message), after.includes(before)
  require match message.contents() {
    some(sent) =>
      identical(after, before) or (after.only_gains(before, sent) and after.includes(sent))
    none => identical(after, before)
  }

  claim explains(history, after)

  prove has_nothing_made_up(history, after)
  prove has_nothing_wiped_out(history, after)
  prove has_successors(after)
}

proof fn edits_stay_known(history: [Entered], before: [Node], after: [Node]) {
  require authors_keep_edits(history, before), after.size == before.size
  require every id, node in before { after[id].saved.takeoff.includes(node.saved.takeoff) }
  claim authors_keep_edits(history, after)
}
