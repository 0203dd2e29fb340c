// Why the history still explains every copy after an edit or a message.
part of cluster

// A new measurement is later than any of its author's that a copy could have, since the author's
// own laptop has reached them all. So no copy takes it for one that's already been replaced.
proof fn copy_stays_explained(history: [EnteredItem], records: [EnteredItem], takeoff: Takeoff) {
  require explains_items(history, takeoff), every entered in records { is_newest(history, entered) }
  claim explains_items(history + records, takeoff)
}

spec fn is_newest(history: [EnteredItem], entered: EnteredItem) -> Bool {
  every earlier in history {
    if earlier.item == entered.item
        and earlier.author == entered.author
        and earlier.measurement is some(before)
        and entered.measurement is some(now) {
      before.revision < now.revision
    }
  }
}

// Whether the record says what became of its item's entry.
spec fn describes(entered: EnteredItem, after: Takeoff) -> Bool {
  entry = after.entries.get(entered.item) else return false
  earlier = entered.shown.entries.get(entered.item)
  match entered.change {
    :add(_, _, quantity) => earlier is none
      and entry.is_addition(entered.author, quantity)
      and entered.measurement == entry.readings.get(entered.author)
    :correct(_, quantity) => earlier is some(before)
      and entry.is_correction_of(before, entered.author, quantity)
      and entered.measurement == entry.readings.get(entered.author)
    :remove(_) =>
      earlier is some(before) and entry.is_removal_of(before) and entered.measurement is none
    :combine(_, _) | :separate(_) => false
  }
}

// Whether the records give all that the author changed in the entries, and nothing else.
spec fn accounts_for(
  records: [EnteredItem],
  author: NodeId,
  before: Takeoff,
  after: Takeoff,
) -> Bool {
  (every entered in records {
    entered.author == author and identical(entered.shown, before) and describes(entered, after)
  })
    and every item, entry in after.entries {
      identical(before.entries.get(item), some(entry))
        or any entered in records { entered.item == item }
    }
}

proof fn records_account_for_edit(change: Edit, item: Item, before: Node, after: Node) {
  require is_made(change, item, after.id, before.saved.takeoff, after.saved.takeoff)
  require is_valid(change, before.saved.takeoff)
  require change is not :add(_, _, _) or not before.saved.takeoff.entries.has(item)
  claim accounts_for(
    item_records(change, item, before, after),
    after.id,
    before.saved.takeoff,
    after.saved.takeoff,
  )
}

proof fn records_are_newest(
  history: [EnteredItem],
  records: [EnteredItem],
  id: NodeId,
  nodes: [Node],
  after: Takeoff,
) {
  require id < nodes.size, accounts_for(records, id, nodes[id].saved.takeoff, after)
  require authors_keep_items(history, nodes)
  claim every entered in records { is_newest(history, entered) }
}

proof fn edited_copy_is_explained(
  history: [EnteredItem],
  records: [EnteredItem],
  author: NodeId,
  before: Takeoff,
  after: Takeoff,
) {
  require accounts_for(records, author, before, after)
  require explains_items(history + records, before)
  require every entered in history {
    if entered.author == author { entered.is_known_to(before) }
  }

  claim explains_items(history + records, after)

  prove has_nothing_made_up(history + records, after)
  prove has_nothing_wiped_out(history + records, after)
  prove has_successors(after)
}

proof fn item_edit_is_explained(
  history: [EnteredItem],
  records: [EnteredItem],
  id: NodeId,
  before: [Node],
  after: [Node],
) {
  require id < before.size, after.size == before.size
  require every at in 0..before.size { at == id or identical(after[at], before[at]) }
  require accounts_for(records, id, before[id].saved.takeoff, after[id].saved.takeoff)
  require after[id].saved.takeoff.includes(before[id].saved.takeoff)
  require authors_keep_items(history, before)
  require every node in before { explains_items(history, node.saved.takeoff) }
  claim every entered in records { is_newest(history, entered) }
  claim authors_keep_items(history + records, after)
  claim every node in after { explains_items(history + records, node.saved.takeoff) }

  records_are_newest(history, records, id, before, after[id].saved.takeoff)
  prove every node in before { explains_items(history + records, node.saved.takeoff) } by {
    copy_stays_explained(history, records, node.saved.takeoff)
  }

  edited_copy_is_explained(history, records, id, before[id].saved.takeoff, after[id].saved.takeoff)
  items_stay_known(history, before, after)
  prove every entered in records { entered.is_known_to(after[id].saved.takeoff) }
}

proof fn messages_stay_explained(
  history: History,
  records: History,
  in_flight: Map<PacketId, Packet>,
) {
  require every _, packet in in_flight { explains_message(history, packet.message) }
  require every entered in records.items { is_newest(history.items, entered) }
  claim every _, packet in in_flight {
    explains_message(
      History { items: history.items + records.items, ties: history.ties + records.ties },
      packet.message,
    )
  } by {
    // A message is a copy like any other.
    if packet.message.contents() is some(sent) {
      copy_stays_explained(history.items, records.items, sent)
    }
  }
}

// Each part of a merged copy comes from one of two copies that are explained already.
proof fn message_is_explained(history: History, before: Takeoff, message: Message, after: Takeoff) {
  require explains_items(history.items, before), explains_ties(history.ties, before)
  require explains_message(history, message), after.includes(before)
  require match message.contents() {
    some(sent) =>
      identical(after, before) or (after.only_gains(before, sent) and after.includes(sent))
    none => identical(after, before)
  }

  claim explains_items(history.items, after) and explains_ties(history.ties, after)

  prove has_nothing_made_up(history.items, after)
  prove has_nothing_wiped_out(history.items, after)
  prove has_successors(after)
}

proof fn items_stay_known(history: [EnteredItem], before: [Node], after: [Node]) {
  require authors_keep_items(history, before), after.size == before.size
  require every id, node in before { after[id].saved.takeoff.includes(node.saved.takeoff) }
  claim authors_keep_items(history, after)
}
