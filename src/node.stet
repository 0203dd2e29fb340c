// The rules that each laptop follows. A node uses no ports: its caller passes it edits and
// messages, and sends on the messages that it returns.
//
// A node numbers every change to its copy, whether its own estimator made it or a peer passed it
// on. So a measurement reaches everyone even if its author goes offline after telling one peer.
import ./entry { Entry, NodeId, Quantity, Reading }
import ./takeoff { Item, Kind, Takeoff }

// The sender's changes from `after + 1` to `through`. Each item that they touched is in `changes`
// once, as the sender has it now.
pub data Range { after: Int, through: Int, changes: Takeoff }

// The sender's whole takeoff, as it was after its change `through`.
pub data FullCopy { through: Int, takeoff: Takeoff }

pub type Message =
  | range(Range)
  | acknowledgment(Int)  // I have all of your changes up to this one
  | repair_request       // your range starts after changes that I don't have
  | full_copy(FullCopy)

// The items that the message carries.
pub spec fn Message.contents(self) -> Takeoff? {
  match self {
    :range(range) => range.changes
    :full_copy(full) => full.takeoff
    :acknowledgment(_) | :repair_request => none
  }
}

// What a node keeps on disk. Its caller saves this whole, before it sends what a call returned.
pub type Saved {
  pub readonly takeoff: Takeoff,
  pub readonly items_added: Int,
  pub readonly latest_change: Int,
  // for each peer, the change up to which the takeoff has them all
  pub readonly received: List<Int>,
}

// What a node keeps only in memory.
type Memory {
  log: Deque<Item>,         // the item that each recent change touched, ending with the latest
  acknowledged: List<Int>,  // for each peer, how far it has acknowledged
}

fn Memory.new(node_count: Size) -> Memory {
  Memory { log: Deque(), acknowledged: List.filled(node_count, 0) }
}

pub type Node {
  pub readonly id: NodeId,
  pub readonly saved: Saved,
  memory: Memory,
  log_limit: Size,
}

// The reasons that an estimator's edit is refused.
pub table Refusal  | message: Str {
  unknown_item     | "this laptop doesn't have that item"
  removed_item     | "that item was removed"
  fractional_count | "a count has to be a whole number"
}

// The nodes of a takeoff have the ids from 0 to `node_count - 1`. A node keeps at most `log_limit`
// changes for its peers, and one that falls further behind gets a full copy.
pub fn Node.new(id: NodeId, node_count: Size, log_limit: Size) -> Node {
  require id < node_count

  received = List.filled(node_count, 0)
  saved = Saved { takeoff: Takeoff(), items_added: 0, latest_change: 0, received }
  Node { id, saved, memory: Memory(node_count), log_limit }
}

// Starts again from what was saved. The node then sends each peer an empty range at its latest
// change, which the peer either acknowledges or finds to be a gap.
pub fn Node.restart(edit self) {
  claim identical(@saved, old @saved)

  @memory = Memory(@saved.received.size)
}

pub fn Node.add(edit self, name: Str, kind: Kind, quantity: Quantity) -> Item {
  claim @saved.takeoff.includes(old @saved.takeoff)
  claim if succeeds and not (old @saved.takeoff.entries).has(result) {
    @saved.takeoff.counted(result) == quantity
  }

  check_quantity(kind, quantity)
  @saved.items_added += 1
  item = Item { author: @id, number: @saved.items_added, name, kind }
  @record(item, Entry(@id, quantity))
  item
}

pub fn Node.correct(edit self, item: Item, quantity: Quantity) {
  claim @saved.takeoff.includes(old @saved.takeoff)
  claim if succeeds { @saved.takeoff.counted(item) == quantity }

  var entry = copy (@saved.takeoff.entries.get(item) else fail Refusal.unknown_item)
  if entry.is_removed { fail Refusal.removed_item }
  check_quantity(item.kind, quantity)
  entry.correct(@id, quantity)
  @record(item, entry)
}

// Removing an item again dismisses any measurements that its first removal had set aside.
pub fn Node.remove(edit self, item: Item) {
  claim @saved.takeoff.includes(old @saved.takeoff)
  claim if succeeds { @saved.takeoff.has_removed(item) }

  var entry = copy (@saved.takeoff.entries.get(item) else fail Refusal.unknown_item)
  if entry.is_removed and entry.standing().is_empty() { fail Refusal.removed_item }
  entry.remove()
  @record(item, entry)
}

fn check_quantity(kind: Kind, quantity: Quantity) {
  if kind == :count and quantity.units % 1000 != 0 { fail Refusal.fractional_count }
}

// Whether the peer has yet to acknowledge some of this node's changes.
pub fn Node.is_waiting_for(self, peer: NodeId) -> Bool {
  peer != @id and @memory.acknowledged[peer] < @saved.latest_change
}

// The range that covers what the peer hasn't acknowledged, if there's any. The caller sends it on a
// timer, which is all the retrying that any of the messages need.
pub fn Node.range_for(self, peer: NodeId) -> Range? {
  if not @is_waiting_for(peer) { return none }

  // If the log doesn't go back far enough, the range starts where the log does. Only the peer knows
  // whether that's a gap, since it may have more than it's known to have acknowledged.
  after = max(@memory.acknowledged[peer], @last_discarded())
  var changes = Takeoff()
  for at in after - @last_discarded()..@memory.log.size {
    item = @memory.log[at]
    _ = changes.merge(item, @saved.takeoff.entries[item])
  }

  Range { after, through: @saved.latest_change, changes }
}

// Handles a message, and returns the reply to its sender.
pub fn Node.receive(edit self, sender: NodeId, message: Message) -> Message? {
  // A range is refused exactly when there's a gap before it, and a request gets the whole takeoff.
  spec is_gap = message is :range(range) and range.after > (old @saved.received)[sender]
  claim (result is some(:repair_request)) == is_gap
  claim if is_gap { identical(self, old self) }
  claim if message is :repair_request {
    result is some(:full_copy(full)) and identical(full.takeoff, @saved.takeoff)
  }

  // Nothing is forgotten, and no removed item comes back.
  claim @saved.takeoff.includes(old @saved.takeoff)
  claim every item: Item {
    if (old @saved.takeoff).has_removed(item) { @saved.takeoff.counted(item) is none }
  }

  // A measurement stays, unless the message says that this very one was corrected or removed.
  claim every item: Item, author: NodeId, reading: Reading {
    if (old @saved.takeoff).stands(item, author, reading) {
      @saved.takeoff.stands(item, author, reading)
        or (message.contents() is some(sent) and sent.is_past(item, author, reading))
    }
  }

  // What the node already knows changes nothing when it arrives again.
  claim if message.contents() is some(sent) and (old @saved.takeoff).includes(sent) {
    identical(@saved.takeoff, old @saved.takeoff)
  }

  match message {
    :range(range) if range.after > @saved.received[sender] => :repair_request
    :range(range) => @accept(sender, range.through, range.changes)
    :full_copy(full) => @accept(sender, full.through, full.takeoff)
    :repair_request =>
      :full_copy(FullCopy { through: @saved.latest_change, takeoff: @saved.takeoff })
    :acknowledgment(through) => {
      // Acknowledgments can overtake each other.
      @memory.acknowledged[sender] = max(@memory.acknowledged[sender], through)
      @discard_old_changes()
      none
    }
  }
}

// A repeat is acknowledged too, since the first acknowledgment may have been lost.
fn Node.accept(edit self, sender: NodeId, through: Int, changes: Takeoff) -> Message {
  if through > @saved.received[sender] {
    for item, entry in changes.entries { @record(item, entry) }
    @saved.received[sender] = through
  }

  :acknowledgment(@saved.received[sender])
}

// Merges an entry, and gives it the next number if it changed anything. What the node already knew
// gets no number, which is what stops a change from circling the network forever.
fn Node.record(edit self, item: Item, entry: Entry) {
  if not @saved.takeoff.merge(item, entry) { return }
  @saved.latest_change += 1
  @memory.log.push_back(item)
  @discard_old_changes()
}

// The number of the change just before the log's first.
fn Node.last_discarded(self) -> Int { @saved.latest_change - @memory.log.size }

// Discards the changes that every peer has acknowledged, and any more that are over the limit.
fn Node.discard_old_changes(edit self) {
  var wanted = 0
  for peer, acknowledged in @memory.acknowledged {
    if peer != @id { wanted = max(wanted, @saved.latest_change - acknowledged) }
  }

  while @memory.log.size > min(wanted, @log_limit) { @memory.log.pop_front() }
}
