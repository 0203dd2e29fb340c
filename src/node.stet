// The rules that each laptop follows. A node uses no ports: its caller passes it edits and
// messages, and sends on the messages that it returns.
//
// A node numbers every change to its copy, whether its own estimator made it or a peer passed it
// on. So a measurement reaches everyone even if its author goes offline after telling one peer.
import ./entry { Entry, NodeId, Quantity }
import ./takeoff { Item, Kind, Takeoff }

// What a node keeps on disk. Its caller saves this whole, before it sends what a call returned.
pub type Saved {
  pub readonly takeoff: Takeoff,
  pub readonly items_added: Int,
  pub readonly latest_change: Int,
}

// What a node keeps only in memory.
type Memory {
  log: Deque<Item>,  // the item that each recent change touched, ending with the latest
}

pub type Node { pub readonly id: NodeId, pub readonly saved: Saved, memory: Memory }

// The reasons that an estimator's edit is refused.
pub table Refusal  | message: Str {
  unknown_item     | "this laptop doesn't have that item"
  removed_item     | "that item was removed"
  fractional_count | "a count has to be a whole number"
}

pub fn Node.new(id: NodeId) -> Node {
  saved = Saved { takeoff: Takeoff(), items_added: 0, latest_change: 0 }
  Node { id, saved, memory: Memory { log: Deque() } }
}

pub fn Node.add(edit self, name: Str, kind: Kind, quantity: Quantity) -> Item {
  check_quantity(kind, quantity)
  @saved.items_added += 1
  item = Item { author: @id, number: @saved.items_added, name, kind }
  @record(item, Entry(@id, quantity))
  item
}

pub fn Node.correct(edit self, item: Item, quantity: Quantity) {
  var entry = copy (@saved.takeoff.entries.get(item) else fail Refusal.unknown_item)
  if entry.is_removed { fail Refusal.removed_item }
  check_quantity(item.kind, quantity)
  entry.correct(@id, quantity)
  @record(item, entry)
}

// Removing an item again dismisses any measurements that its first removal had set aside.
pub fn Node.remove(edit self, item: Item) {
  var entry = copy (@saved.takeoff.entries.get(item) else fail Refusal.unknown_item)
  if entry.is_removed and entry.standing().is_empty() { fail Refusal.removed_item }
  entry.remove()
  @record(item, entry)
}

fn check_quantity(kind: Kind, quantity: Quantity) {
  if kind == :count and quantity.units % 1000 != 0 { fail Refusal.fractional_count }
}

// Merges an entry, and gives it the next number if it changed anything. What the node already knew
// gets no number, which is what stops a change from circling the network forever.
fn Node.record(edit self, item: Item, entry: Entry) {
  if not @saved.takeoff.merge(item, entry) { return }
  @saved.latest_change += 1
  @memory.log.push_back(item)
}
