// Why the cluster's claims survive a change to one node.
part of cluster

// A copy that has gained something still covers what it did.
proof fn cover_survives_receiver(
  saved: Saved,
  smaller: Takeoff,
  larger: Takeoff,
  after: Int,
  through: Int,
) {
  require saved.is_covered_by(smaller, after, through), larger.includes(smaller)
  claim saved.is_covered_by(larger, after, through)
}

// A node that has taken in a message is still gapless. This is where the gap rule matters: what it
// had before and what the range brought only join up because the range started early enough.
proof fn receiver_stays_gapless(
  sender: Node,
  before: Node,
  after: Node,
  source: NodeId,
  message: Message,
) {
  require is_gapless(sender, before)
  require after.saved.follows(before.saved), after.has_heard(before, source, message)
  require source != sender.id or is_truthful(message, sender, before.id)
  claim is_gapless(sender, after)

  spec had = before.saved.received[sender.id]
  cover_survives_receiver(sender.saved, before.saved.takeoff, after.saved.takeoff, 0, had)
  if after.saved.received[sender.id] != had {
    match message {
      :range(range) => cover_survives_receiver(
        sender.saved, range.changes, after.saved.takeoff, range.after, range.through,
      )
      :full_copy(full) =>
        cover_survives_receiver(sender.saved, full.takeoff, after.saved.takeoff, 0, full.through)
      :acknowledgment(_) | :repair_request => {}
    }
  }
}

// As a sender, the node that changed needs no step: whatever it changed has a later number than any
// that a peer has received. An edit moves the counters no more than a repair request does, so
// `Cluster.enter` passes one as the message.
proof fn all_stay_gapless(
  before: [Node],
  after: [Node],
  id: NodeId,
  source: NodeId,
  message: Message,
) {
  require id < before.size, source < before.size, after.size == before.size
  require every at in 0..before.size { at == id or identical(after[at], before[at]) }
  require every at, node in before { node.id == at }
  require all_gapless(before)
  require after[id].saved.follows(before[id].saved),
    after[id].has_heard(before[id], source, message)
  require is_truthful(message, before[source], id)
  claim all_gapless(after)

  prove every sender in 0..after.size, receiver in 0..after.size {
    if sender != receiver { is_gapless(after[sender], after[receiver]) }
  } by {
    if receiver == id {
      receiver_stays_gapless(before[sender], before[id], after[id], source, message)
    }
  }
}

proof fn mutual_inclusion_is_agreement(a: Takeoff, b: Takeoff) {
  require a.includes(b), b.includes(a)
  claim a.agrees_with(b)

  prove every item: Item { a.own_quantity(item) == b.own_quantity(item) }
  prove every tie: Tie { a.ties.statuses.get(tie) == b.ties.statuses.get(tie) }

  groups_agree(a.ties, b.ties)
  prove every item: Item {
    a.entries.get(item)?.latest() == b.entries.get(item)?.latest()
  }

  prove every item: Item { a.is_outranked(item) == b.is_outranked(item) }
  prove every kind: Kind { a.exact_total(kind) == b.exact_total(kind) } by {
    totals_agree(a, b, kind)
  }
}

// Two copies may list their items in different orders.
proof fn totals_agree(a: Takeoff, b: Takeoff, kind: Kind) {
  require every item: Item {
    a.entries.has(item) == b.entries.has(item)
      and a.own_quantity(item) == b.own_quantity(item)
      and a.is_outranked(item) == b.is_outranked(item)
  }

  claim a.exact_total(kind) == b.exact_total(kind)

  prove a.exact_total(kind) == a.entries.keys().sum(item => share(a, item, kind))
  prove b.exact_total(kind) == b.entries.keys().sum(item => share(b, item, kind))
  prove every item in a.entries.keys() + b.entries.keys() {
    a.entries.keys().count_of(item) == b.entries.keys().count_of(item)
  } by {
    distinct_items_come_once(a.entries.keys(), item)
    distinct_items_come_once(b.entries.keys(), item)
  }

  prove is_permutation(a.entries.keys(), b.entries.keys())

  permutation_sum(a.entries.keys(), b.entries.keys(), item => share(a, item, kind))
  sum_same(b.entries.keys(), item => share(a, item, kind), item => share(b, item, kind))
}

proof fn distinct_items_come_once(items: [Item], item: Item) {
  require items.all_distinct(it => it)
  claim items.count_of(item) == Int(items.has(item))
}

spec fn share(takeoff: Takeoff, item: Item, kind: Kind) -> Int {
  if item.kind == kind and not takeoff.is_outranked(item) {
    takeoff.own_quantity(item)?.units else 0
  } else {
    0
  }
}
