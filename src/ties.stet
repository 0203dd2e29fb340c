// The ties that make several items one combined item, and how two copies of those are merged.
//
// Each combining makes a tie of its own, and undoing one is final. So copies can be merged in any
// order, any number of times, and undoing the ties that I know of leaves the others alone.
part proofs/ties

import ./entry { NodeId }
import ./takeoff { Item }

// Its author numbers it, so combining the same two items again makes another tie.
pub data Tie { author: NodeId, number: Int, first: Item, second: Item }
  where first.kind == second.kind

pub spec fn Tie.has_end(self, item: Item) -> Bool { @first == item or @second == item }

pub type Status = holds | undone

pub type Ties {
  // An undone tie is kept for good, so that no old copy can bring it back.
  pub readonly statuses: Map<Tie, Status>,
  // The ties that hold, under each of their items. An item that has none is left out, so that two
  // copies with the same statuses are equal.
  holding: Map<Item, Set<Tie>>,
}
  claim every item, ties in @holding {
    not ties.is_empty() and every tie in ties { @statuses.get(tie) == :holds and tie.has_end(item) }
  }
  claim every tie, status in @statuses {
    if status == :holds {
      is_under(@holding, tie.first, tie) and is_under(@holding, tie.second, tie)
    }
  }

spec fn is_under(holding: Map<Item, Set<Tie>>, item: Item, tie: Tie) -> Bool {
  holding.get(item) is some(ties) and ties.has(tie)
}

pub fn Ties.new() -> Ties {
  claim result.statuses.is_empty()

  Ties { statuses: Map(), holding: Map() }
}

pub spec fn Ties.holds(self, tie: Tie) -> Bool { @statuses.get(tie) == :holds }

// Whether a tie holds directly between the two items.
pub spec fn Ties.joins(self, a: Item, b: Item) -> Bool {
  any tie, status in @statuses {
    status == :holds
      and ((tie.first == a and tie.second == b) or (tie.first == b and tie.second == a))
  }
}

pub spec data Chain { items: List<Item> }

pub spec fn Ties.is_chain(self, items: [Item], from: Item, to: Item) -> Bool {
  items.size > 0
    and items[0] == from
    and items[items.size - 1] == to
    and every at in 1..items.size { @joins(items[at - 1], items[at]) }
}

// Whether the two are the same item, or are tied directly or through others.
pub spec fn Ties.connects(self, a: Item, b: Item) -> Bool {
  opaque
  any chain: Chain { @is_chain(chain.items, a, b) }
}

// Whether the tie is one of those that hold the item's group together.
pub spec fn Ties.is_in_group(self, tie: Tie, item: Item) -> Bool {
  @holds(tie) and @connects(item, tie.first)
}

// Whether this copy knows all that the other does.
pub spec fn Ties.includes(self, other: Ties) -> Bool {
  every tie, status in other.statuses { @has_reached(tie, status) }
}

// Whether each status here comes from one of the two copies.
pub spec fn Ties.only_gains(self, earlier: Ties, other: Ties) -> Bool {
  every tie, status in @statuses {
    earlier.statuses.get(tie) == status or other.statuses.get(tie) == status
  }
}

// Whether the tie has this status, and the others are as they were.
pub spec fn Ties.has_set(self, earlier: Ties, tie: Tie, status: Status) -> Bool {
  @statuses.get(tie) == status and every other: Tie {
    other == tie or @statuses.get(other) == earlier.statuses.get(other)
  }
}

// Whether this copy has heard that much about the tie, or more.
pub fn Ties.has_reached(self, tie: Tie, status: Status) -> Bool {
  @statuses.get(tie) is some(mine) and (mine == status or mine == :undone)
}

// Takes in a tie's status, and returns whether it was new.
pub fn Ties.merge(edit self, tie: Tie, status: Status) -> Bool {
  claim result == not (old self).has_reached(tie, status)
  claim if result { @has_set(old self, tie, status) } else { identical(self, old self) }

  if @has_reached(tie, status) { return false }
  @statuses[tie] = status
  match status {
    :holds => {
      attach(edit @holding, tie.first, tie)
      attach(edit @holding, tie.second, tie)
    }
    :undone => {
      detach(edit @holding, tie.first, tie)
      detach(edit @holding, tie.second, tie)
    }
  }

  // The index is still exact.
  prove every item: Item, other: Tie {
    is_under(@holding, item, other) == (@statuses.get(other) == :holds and other.has_end(item))
  }

  prove every item, ties in @holding {
    not ties.is_empty() and every other in ties { is_under(@holding, item, other) }
  }

  true
}

fn attach(edit holding: Map<Item, Set<Tie>>, item: Item, tie: Tie) {
  claim every at: Item, other: Tie {
    is_under(holding, at, other)
      == (is_under(old holding, at, other) or (at == item and other == tie))
  }

  holding.get_or_insert(item, Set()).add(tie)
}

fn detach(edit holding: Map<Item, Set<Tie>>, item: Item, tie: Tie) {
  claim every at: Item, other: Tie {
    is_under(holding, at, other)
      == (is_under(old holding, at, other) and (at != item or other != tie))
  }

  edit ties = holding.get(item) else return
  ties.swap_remove(tie)
  if ties.is_empty() { holding.swap_remove(item) }
}

// Whether a tie holds at the item.
pub fn Ties.is_tied(self, item: Item) -> Bool {
  claim result == any tie, status in @statuses { status == :holds and tie.has_end(item) }
  claim result or every other: Item { @connects(item, other) == (other == item) }

  if @holding.has(item) { return true }
  proof untied_item_is_alone(self, item)
  false
}

pub fn Ties.tied_items(self) -> List<Item> {
  claim every item: Item { result.has(item) == @is_tied(item) }

  @holding.keys()
}

// The item, and all that it's tied to, directly or through others. It looks at no other ties.
pub fn Ties.group(self, item: Item) -> Set<Item> {
  claim every other: Item { result.has(other) == @connects(item, other) }

  var group = Set<Item>(), visited = 0
  group.add(item)
  proof connects_to_itself(self, item)
  while visited < group.size {
    invariant 0 <= visited <= group.size and group.has(item)
    invariant every member in group { @connects(item, member) }
    invariant every at in 0..visited { @has_ends_in(group.key_at(at), group) }

    spec before = group
    spec current = group.key_at(visited)
    if @holding.get(group.key_at(visited)) is some(ties) {
      for tie in ties {
        invariant before.keys().is_prefix_of(group.keys())
        invariant every member in before { group.has(member) }
        invariant every member in group { @connects(item, member) }
        invariant every done in ties {
          _rest.has(done) or (group.has(done.first) and group.has(done.second))
        }

        proof tie_connects_both_ends(self, item, current, tie)
        group.add(tie.first)
        group.add(tie.second)
      }
    }

    visited += 1
  }

  proof closed_group_has_all(self, group, item)
  group
}

// The ties that hold the item's group together.
pub fn Ties.in_group(self, item: Item) -> Set<Tie> {
  claim every tie: Tie { result.has(tie) == @is_in_group(tie, item) }

  proof ends_are_connected_alike(self, item)
  var found = Set<Tie>()
  members = @group(item).keys()
  for at, member in members {
    invariant every tie: Tie {
      found.has(tie)
        == (@holds(tie) and (members[..at].has(tie.first) or members[..at].has(tie.second)))
    }

    if @holding.get(member) is some(ties) { found.add_all(ties) }
  }

  found
}
