// Why being tied sorts the items into groups, and why a search finds just one of them.
part of ties

proof fn chain_connects(ties: Ties, chain: Chain, a: Item, b: Item) {
  require ties.is_chain(chain.items, a, b)
  claim ties.connects(a, b)
}

pub proof fn connects_to_itself(ties: Ties, item: Item) {
  claim ties.connects(item, item)

  chain_connects(ties, Chain { items: [item] }, item, item)
}

proof fn connection_extends(ties: Ties, a: Item, b: Item, c: Item) {
  require ties.connects(a, b), ties.joins(b, c)
  claim ties.connects(a, c)

  prove every chain: Chain {
    if ties.is_chain(chain.items, a, b) { ties.connects(a, c) }
  } by {
    chain_connects(ties, Chain { items: chain.items + [c] }, a, c)
  }
}

// Whatever passes along each tie that holds passes along a whole chain.
proof fn passes_along(ties: Ties, items: [Item], a: Item, b: Item, has: fn(Item) -> Bool) {
  require ties.is_chain(items, a, b), has(a)
  require every tie, status in ties.statuses {
    status != :holds or has(tie.first) == has(tie.second)
  }

  claim has(b)

  if items.size > 1 {
    passes_along(ties, items[..items.size - 1], a, items[items.size - 2], has)
  }
}

proof fn passes_on(ties: Ties, a: Item, has: fn(Item) -> Bool) {
  require has(a)
  require every tie, status in ties.statuses {
    status != :holds or has(tie.first) == has(tie.second)
  }

  claim every b: Item {
    if ties.connects(a, b) { has(b) }
  }

  prove every b: Item, chain: Chain {
    if ties.is_chain(chain.items, a, b) { has(b) }
  } by {
    passes_along(ties, chain.items, a, b, has)
  }
}

proof fn ends_are_connected_alike(ties: Ties, item: Item) {
  claim every tie, status in ties.statuses {
    if status == :holds {
      ties.connects(item, tie.first) == ties.connects(item, tie.second)
    }
  } by {
    if ties.connects(item, tie.first) { connection_extends(ties, item, tie.first, tie.second) }

    // A tie works in both directions.
    if ties.connects(item, tie.second) { connection_extends(ties, item, tie.second, tie.first) }
  }
}

proof fn tie_connects_both_ends(ties: Ties, item: Item, end: Item, tie: Tie) {
  require ties.connects(item, end), ties.holds(tie), tie.has_end(end)
  claim ties.connects(item, tie.first) and ties.connects(item, tie.second)

  ends_are_connected_alike(ties, item)
}

// Whether the group has both ends of each tie that holds at the item.
spec fn Ties.has_ends_in(self, item: Item, group: Set<Item>) -> Bool {
  if @holding.get(item) is some(ties) {
    every tie in ties { group.has(tie.first) and group.has(tie.second) }
  }
}

proof fn closed_group_has_all(ties: Ties, group: Set<Item>, item: Item) {
  require group.has(item), every member in group { ties.has_ends_in(member, group) }
  claim every other: Item {
    if ties.connects(item, other) { group.has(other) }
  }

  passes_on(ties, item, other => group.has(other))
}

proof fn untied_item_is_alone(ties: Ties, item: Item) {
  require not ties.holding.has(item)
  claim every other: Item { ties.connects(item, other) == (other == item) }

  connects_to_itself(ties, item)
  passes_on(ties, item, other => other == item)  // No tie leads away from it.
}

// Items that are tied have the same kind and the same group.
pub proof fn group_is_shared(ties: Ties, a: Item, b: Item) {
  require ties.connects(a, b)
  claim a.kind == b.kind
  claim every c: Item { ties.connects(a, c) == ties.connects(b, c) }

  passes_on(ties, a, other => other.kind == a.kind)
  connection_is_mutual(ties, a, b)
  group_is_within(ties, a, b)
  group_is_within(ties, b, a)
}

proof fn group_is_within(ties: Ties, a: Item, b: Item) {
  require ties.connects(a, b)
  claim every c: Item {
    if ties.connects(b, c) { ties.connects(a, c) }
  }

  ends_are_connected_alike(ties, a)
  passes_on(ties, b, other => ties.connects(a, other))
}

proof fn connection_is_mutual(ties: Ties, a: Item, b: Item) {
  require ties.connects(a, b)
  claim ties.connects(b, a)

  ends_are_connected_alike(ties, b)
  connects_to_itself(ties, b)
  if not ties.connects(b, a) { passes_on(ties, a, other => not ties.connects(b, other)) }
}

// Two copies in which the same ties hold have the same groups.
pub proof fn groups_agree(first: Ties, second: Ties) {
  require every tie: Tie { first.holds(tie) == second.holds(tie) }
  claim every a: Item, b: Item { first.connects(a, b) == second.connects(a, b) } by {
    ends_are_connected_alike(first, a)
    ends_are_connected_alike(second, a)
    connects_to_itself(first, a)
    connects_to_itself(second, a)  // Each step is needed for both copies.
    passes_on(first, a, other => second.connects(a, other))
    passes_on(second, a, other => first.connects(a, other))
  }
}
