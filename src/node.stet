// The replication rules that each laptop follows. A node uses no ports: its caller passes it edits
// and messages, and sends on the messages that it returns. The edits are in node_edits.stet.
//
// A node numbers every change to its copy, whether its own estimator made it or a peer passed it
// on. So a measurement reaches everyone even if its author goes offline after telling one peer.
part node_edits, specs/node

import ./change_log { ChangeLog, Subject }
import ./entry { Entry, NodeId, Quantity, Reading }
import ./takeoff { Item, Kind, Takeoff, suits }
import ./ties { Status, Tie }

// The sender's changes from `after + 1` to `through`. Each item or tie that they touched is in
// `changes` once, as the sender has it now.
pub data Range { after: Int, through: Int, changes: Takeoff }

// The sender's whole takeoff, as it was after its change `through`.
pub data FullCopy { through: Int, takeoff: Takeoff }

pub type Message =
  | range(Range)
  | acknowledgment(Int)  // I have all of your changes up to this one
  | repair_request       // your range starts after changes that I don't have
  | full_copy(FullCopy)

// What a node keeps on disk. Its caller saves this whole, before it sends what a call returned.
pub type Saved {
  pub readonly takeoff: Takeoff,
  pub readonly items_added: Int,
  pub readonly latest_change: Int,
  // For each peer, the number up to which the takeoff has all of that peer's changes.
  pub readonly received: List<Int>,
  // For each item and tie, the number of the last change that touched it.
  changed_at: ProofOnly<SpecMap<Subject, Int>> = proof_only(SpecMap<Subject, Int>()),
}

// What a node keeps only in memory.
type Memory {
  log: ChangeLog,
  acknowledged: List<Int>,  // for each peer, how far it has acknowledged
}

fn Memory.new(node_count: Size) -> Memory {
  Memory { log: ChangeLog(), acknowledged: List.filled(node_count, 0) }
}

pub type Node {
  pub readonly id: NodeId,
  pub readonly saved: Saved,
  memory: Memory,
  log_limit: Size,
}
  claim @id < @saved.received.size == @memory.acknowledged.size
  claim @memory.log.subjects.size <= @saved.latest_change
  claim every item, _ in @saved.takeoff.entries { is_numbered(@saved, @memory, :item(item)) }
  claim every tie, _ in @saved.takeoff.ties.statuses { is_numbered(@saved, @memory, :tie(tie)) }
  // Each subject in the log was last touched by that change, or by a later one.
  claim every at, subject in @memory.log.subjects {
    @saved.last_change_to(subject) > @saved.latest_change - @memory.log.subjects.size + at
  }

// The nodes of a takeoff have the ids from 0 to `node_count - 1`. A node keeps at most `log_limit`
// changes for its peers, and one that falls further behind gets a full copy.
pub fn Node.new(id: NodeId, node_count: Size, log_limit: Size) -> Node {
  require id < node_count

  received = List.filled(node_count, 0)
  saved = Saved { takeoff: Takeoff(), items_added: 0, latest_change: 0, received }
  Node { id, saved, memory: Memory(node_count), log_limit }
}

// Starts again from what was saved. The node then sends each peer an empty range at its latest
// change, which the peer either acknowledges or finds to be a gap.
pub fn Node.restart(edit self) {
  claim identical(@saved, old @saved)

  @memory = Memory(@saved.received.size)
}

// Whether the peer has yet to acknowledge some of this node's changes.
pub fn Node.is_waiting_for(self, peer: NodeId) -> Bool {
  peer != @id and @memory.acknowledged[peer] < @saved.latest_change
}

// The range that covers what the peer hasn't acknowledged, if there's any. The caller sends it on a
// timer, which is all the retrying that any of the messages need.
pub fn Node.range_for(self, peer: NodeId) -> Range? {
  claim (result is not none) == @is_waiting_for(peer)
  claim if result is some(range) {
    range.through == @saved.latest_change
      and @saved.is_covered_by(range.changes, range.after, range.through)
      and range.changes.is_excerpt_of(@saved.takeoff)
  }

  // It's compact: it repeats nothing that was acknowledged, and skips only what has left the log.
  claim if result is some(range) {
    range.after >= @acknowledged()[peer]
      and (range.after == @acknowledged()[peer] or range.through - range.after == @log_size())
      and @saved.has_changed_all(range.changes, range.after)
  }

  if not @is_waiting_for(peer) { return none }

  // If the log doesn't go back far enough, the range starts where the log does. Only the peer knows
  // whether that's a gap, since it may have more than it's known to have acknowledged.
  after = max(@memory.acknowledged[peer], @last_discarded())
  firsts = @memory.log.first_changes(after - @last_discarded())
  var changes = Takeoff()
  for done, at in firsts {
    invariant every first in firsts[..done] { carries(changes, @memory.log.subjects[first]) }
    invariant changes.is_excerpt_of(@saved.takeoff)
    invariant @saved.has_changed_all(changes, after)

    _ = match @memory.log.subjects[at] {
      :item(item) => changes.merge(item, @saved.takeoff.entries[item])
      :tie(tie) => changes.merge_tie(tie, @saved.takeoff.ties.statuses[tie])
    }
  }

  Range { after, through: @saved.latest_change, changes }
}

// Handles a message, and returns the reply to its sender.
pub fn Node.receive(edit self, sender: NodeId, message: Message) -> Message? {
  // A range is refused exactly when there's a gap before it, and a request gets the whole takeoff.
  spec is_gap = message is :range(range) and range.after > (old @saved.received)[sender]
  claim (result is some(:repair_request)) == is_gap
  claim if is_gap { identical(self, old self) }
  claim if message is :range(Range { through, .. }) | :full_copy(FullCopy { through, .. }) {
    is_gap or (result is some(:acknowledgment(acknowledged)) and acknowledged >= through)
  }

  claim if message is :repair_request {
    result is some(:full_copy(full)) and identical(full.takeoff, @saved.takeoff)
  }

  // Nothing is forgotten, and no removed item comes back.
  claim @saved.follows(old @saved)
  claim every item: Item {
    if (old @saved.takeoff).has_removed(item) { @saved.takeoff.own_quantity(item) is none }
  }

  // An item that counts goes on counting, unless the message says that it was removed.
  claim every item: Item {
    if (old @saved.takeoff).own_quantity(item) is not none
        and @saved.takeoff.own_quantity(item) is none {
      message.contents() is some(sent) and sent.has_removed(item)
    }
  }

  // Nothing is made up, and an item that the message doesn't carry is left as it was.
  claim match message.contents() {
    some(sent) => @saved.takeoff.only_gains(old @saved.takeoff, sent)
    none => identical(@saved, old @saved)
  }

  // A message is merged whole, or not at all.
  claim if message.contents() is some(sent) {
    @saved.takeoff.includes(sent) or identical(@saved, old @saved)
  }

  // A measurement stays, unless the message says that this very one was corrected or removed.
  claim every item: Item, author: NodeId, reading: Reading {
    if (old @saved.takeoff).stands(item, author, reading) {
      @saved.takeoff.stands(item, author, reading)
        or (message.contents() is some(sent) and sent.is_past(item, author, reading))
    }
  }

  // Only news gets a number, so no change circles the network forever.
  claim @saved.latest_change == old @saved.latest_change
    or not (old @saved.takeoff).includes(@saved.takeoff)

  // What the node already knows changes nothing when it arrives again.
  claim if message.contents() is some(sent) and (old @saved.takeoff).includes(sent) {
    identical(@saved.takeoff, old @saved.takeoff)
  }

  // Every exchange comes to an end, with an acknowledgment that's noted.
  claim if result is some(reply) { reply.replies_left() < message.replies_left() }
  claim if message is :acknowledgment(through) {
    result is none and @acknowledged()[sender] >= through
  }

  // What the cluster's proof needs: the counters only move as the message allows.
  claim @has_heard(old self, sender, message)
  claim if result is some(reply) { @may_reply(sender, reply) }

  match message {
    :range(range) if range.after > @saved.received[sender] => :repair_request
    :range(range) => @accept(sender, range.through, range.changes)
    :full_copy(full) => @accept(sender, full.through, full.takeoff)
    :repair_request =>
      :full_copy(FullCopy { through: @saved.latest_change, takeoff: @saved.takeoff })
    :acknowledgment(through) => {
      // Acknowledgments can overtake each other.
      @memory.acknowledged[sender] = max(@memory.acknowledged[sender], through)
      @discard_old_changes()
      none
    }
  }
}

// A repeat is acknowledged too, since the first acknowledgment may have been lost.
fn Node.accept(edit self, sender: NodeId, through: Int, changes: Takeoff) -> Message {
  claim @id == old @id and @saved.follows(old @saved) and @acknowledged() == old @acknowledged()
  claim @saved.received
    == (old @saved.received).with_item_at(sender, max((old @saved.received)[sender], through))
  claim through <= (old @saved.received)[sender] or @saved.takeoff.includes(changes)
  claim through > (old @saved.received)[sender] or identical(self, old self)
  claim result == :acknowledgment(@saved.received[sender])
  claim if (old @saved.takeoff).includes(changes) {
    @saved.latest_change == old @saved.latest_change
  }

  claim @saved.takeoff.only_gains(old @saved.takeoff, changes)
  claim if (old @saved.takeoff).includes(changes) { identical(@saved.takeoff, old @saved.takeoff) }

  if through > @saved.received[sender] {
    @record_entries(changes)
    @record_ties(changes)
    @saved.received[sender] = through
  }

  :acknowledgment(@saved.received[sender])
}

fn Node.record_entries(edit self, changes: Takeoff) {
  claim @is_edit_of(old self) and identical(@saved.takeoff.ties, old @saved.takeoff.ties)
  claim every item, entry in changes.entries { @saved.takeoff.knows(item, entry) }
  claim @saved.takeoff.only_gains(old @saved.takeoff, changes)
  claim if (old @saved.takeoff).includes(changes) { identical(self, old self) }

  for item, entry in changes.entries { @record(item, entry) }
}

fn Node.record_ties(edit self, changes: Takeoff) {
  claim @is_edit_of(old self) and identical(@saved.takeoff.entries, old @saved.takeoff.entries)
  claim @saved.takeoff.ties.includes(changes.ties)
  claim @saved.takeoff.ties.only_gains(old @saved.takeoff.ties, changes.ties)
  claim if (old @saved.takeoff.ties).includes(changes.ties) { identical(self, old self) }

  for tie, status in changes.ties.statuses { @record_tie(tie, status) }
}

// Merges an entry, and gives it the next number if it changed anything. What the node already knew
// gets no number, which is what stops a change from circling the network forever.
fn Node.record(edit self, item: Item, entry: Entry) {
  claim @is_edit_of(old self) and @saved.takeoff.knows(item, entry)
  claim @saved.takeoff.differs_only_at(old @saved.takeoff, item)

  // An edit's entry knows all that the old one did, so it's taken as it is.
  claim if (old @saved.takeoff.entries).get(item) is some(before) and entry.includes(before) {
    every author: NodeId {
      @saved.takeoff.entries[item].readings.get(author) == entry.readings.get(author)
    }
  }

  if not @saved.takeoff.merge(item, entry) { return }
  number_change(edit @saved, edit @memory.log, :item(item))
  @discard_old_changes()
}

// The same for a tie.
fn Node.record_tie(edit self, tie: Tie, status: Status) {
  claim @is_edit_of(old self) and identical(@saved.takeoff.entries, old @saved.takeoff.entries)
  claim if (old @saved.takeoff.ties).has_reached(tie, status) {
    identical(self, old self)
  } else {
    @saved.takeoff.ties.has_set(old @saved.takeoff.ties, tie, status)
      and @saved.latest_change == old @saved.latest_change + 1
  }

  if not @saved.takeoff.merge_tie(tie, status) { return }
  number_change(edit @saved, edit @memory.log, :tie(tie))
  @discard_old_changes()
}

// Gives the next number to a change that was just merged, and logs it. It can't take the whole
// node, whose claims don't hold until the change has its number.
inline fn number_change(edit saved: Saved, edit log: ChangeLog, take subject: Subject) {
  saved.latest_change += 1
  saved.changed_at = proof_only(saved.changed_at.with_entry(subject, saved.latest_change))
  log.push(subject)
}

// The number of the change just before the log's first.
fn Node.last_discarded(self) -> Int { @saved.latest_change - @memory.log.subjects.size }

// Discards the changes that every peer has acknowledged, and any more that are over the limit.
fn Node.discard_old_changes(edit self) {
  var wanted = 0
  for peer, acknowledged in @memory.acknowledged {
    if peer != @id { wanted = max(wanted, @saved.latest_change - acknowledged) }
  }

  while @memory.log.subjects.size > min(wanted, @log_limit) { @memory.log.discard_first() }
}
