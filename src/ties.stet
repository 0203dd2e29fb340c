// The ties that make several items one combined item, and how two copies of those are merged.
//
// Each combining makes a tie of its own, and undoing one is final. So copies can be merged in any
// order, any number of times, and undoing the ties that I know of leaves the others alone.
import ./entry { NodeId }
import ./takeoff { Item }

// Its author numbers it, so combining the same two items again makes another tie.
pub data Tie { author: NodeId, number: Int, first: Item, second: Item }
  where first.kind == second.kind

pub type Status = holds | undone

pub type Ties {
  // An undone tie is kept for good, so that no old copy can bring it back.
  pub readonly statuses: Map<Tie, Status>,
  // The ties that hold, under each of their items. An item that has none is left out, so that two
  // copies with the same statuses are equal.
  holding: Map<Item, Set<Tie>>,
}

pub fn Ties.new() -> Ties { Ties { statuses: Map(), holding: Map() } }

// Whether this copy has heard that much about the tie, or more.
pub fn Ties.has_reached(self, tie: Tie, status: Status) -> Bool {
  @statuses.get(tie) is some(mine) and (mine == status or mine == :undone)
}

// Takes in a tie's status, and returns whether it was new.
pub fn Ties.merge(edit self, tie: Tie, status: Status) -> Bool {
  if @has_reached(tie, status) { return false }
  @statuses[tie] = status
  match status {
    :holds => {
      attach(edit @holding, tie.first, tie)
      attach(edit @holding, tie.second, tie)
    }
    :undone => {
      detach(edit @holding, tie.first, tie)
      detach(edit @holding, tie.second, tie)
    }
  }

  true
}

fn attach(edit holding: Map<Item, Set<Tie>>, item: Item, tie: Tie) {
  holding.get_or_insert(item, Set()).add(tie)
}

fn detach(edit holding: Map<Item, Set<Tie>>, item: Item, tie: Tie) {
  edit ties = holding.get(item) else return
  ties.swap_remove(tie)
  if ties.is_empty() { holding.swap_remove(item) }
}

// Whether a tie holds at the item.
pub fn Ties.is_tied(self, item: Item) -> Bool { @holding.has(item) }

pub fn Ties.tied_items(self) -> List<Item> { @holding.keys() }

// The item, and all that it's tied to, directly or through others. It looks at no other ties.
pub fn Ties.group(self, item: Item) -> Set<Item> {
  var group = Set<Item>(), visited = 0
  group.add(item)
  while visited < group.size {
    if @holding.get(group.key_at(visited)) is some(ties) {
      for tie in ties {
        group.add(tie.first)
        group.add(tie.second)
      }
    }

    visited += 1
  }

  group
}

// The ties that hold the item's group together.
pub fn Ties.in_group(self, item: Item) -> Set<Tie> {
  var found = Set<Tie>()
  for member in @group(item) {
    if @holding.get(member) is some(ties) { found.add_all(ties) }
  }

  found
}
