// The terms that a node's claims are written in.
part of node

// The items that the message carries.
pub spec fn Message.contents(self) -> Takeoff? {
  match self {
    :range(range) => range.changes
    :full_copy(full) => full.takeoff
    :acknowledgment(_) | :repair_request => none
  }
}

// The most messages that can follow this one: a range, a request, a full copy, an acknowledgment.
pub spec fn Message.replies_left(self) -> Int {
  match self {
    :range(_) => 3
    :repair_request => 2
    :full_copy(_) => 1
    :acknowledgment(_) => 0
  }
}

pub spec fn Saved.last_change_to(self, subject: Subject) -> Int { @changed_at.get(subject) else 0 }

// Whether `other` has all that was last touched by a change from `after + 1` to `through`.
pub spec fn Saved.is_covered_by(self, other: Takeoff, after: Int, through: Int) -> Bool {
  (every item, entry in @takeoff.entries {
    if after < @last_change_to(:item(item)) <= through { other.knows(item, entry) }
  })
    and every tie, status in @takeoff.ties.statuses {
      if after < @last_change_to(:tie(tie)) <= through { other.ties.has_reached(tie, status) }
    }
}

// Whether each item and tie in `changes` has been touched since the change with that number.
pub spec fn Saved.has_changed_all(self, changes: Takeoff, after: Int) -> Bool {
  (every item, _ in changes.entries { @last_change_to(:item(item)) > after })
    and every tie, _ in changes.ties.statuses { @last_change_to(:tie(tie)) > after }
}

// Whether this is a later state of the same node, in which whatever differs has a new number.
pub spec fn Saved.follows(self, earlier: Saved) -> Bool {
  @latest_change >= earlier.latest_change
    and @items_added >= earlier.items_added
    and @takeoff.includes(earlier.takeoff)
    and (every item, entry in @takeoff.entries {
      @last_change_to(:item(item)) > earlier.latest_change
        or (@last_change_to(:item(item)) == earlier.last_change_to(:item(item))
          and identical(earlier.takeoff.entries.get(item), some(entry)))
    })
    and every tie, status in @takeoff.ties.statuses {
      @last_change_to(:tie(tie)) > earlier.latest_change
        or (@last_change_to(:tie(tie)) == earlier.last_change_to(:tie(tie))
          and earlier.takeoff.ties.statuses.get(tie) == status)
    }
}

// Whether it has a number, and is in the log at that number unless the change was discarded.
spec fn is_numbered(saved: Saved, memory: Memory, subject: Subject) -> Bool {
  number = saved.last_change_to(subject)
  at = number - 1 - (saved.latest_change - memory.log.subjects.size)
  1 <= number <= saved.latest_change and (at < 0 or memory.log.subjects[at] == subject)
}

pub spec fn Node.acknowledged(self) -> [Int] { @memory.acknowledged }
pub spec fn Node.log_size(self) -> Int { @memory.log.subjects.size }

// Whether this is the same node after some edits, or none, and no messages.
pub spec fn Node.is_edit_of(self, earlier: Node) -> Bool {
  @id == earlier.id
    and @saved.follows(earlier.saved)
    and @saved.received == earlier.saved.received
    and @acknowledged() == earlier.acknowledged()
}

// Whether none of the node's own ties has a number that it has yet to give out.
pub spec fn Node.is_past_its_ties(self) -> Bool {
  every tie, _ in @saved.takeoff.ties.statuses {
    tie.author != @id or tie.number <= @saved.latest_change
  }
}

// Whether this is the earlier node with a tie of its own between the two items.
pub spec fn Node.has_combined(self, earlier: Node, first: Item, second: Item) -> Bool {
  any tie, _ in @saved.takeoff.ties.statuses {
    (tie.author, tie.number, tie.first, tie.second) == (@id, @saved.latest_change, first, second)
      and @saved.takeoff.is_combining_of(earlier.saved.takeoff, tie)
  }
}

spec fn carries(changes: Takeoff, subject: Subject) -> Bool {
  match subject {
    :item(item) => changes.entries.has(item)
    :tie(tie) => changes.ties.statuses.has(tie)
  }
}

// Whether the counters have moved only as far as the message justifies.
pub spec fn Node.has_heard(self, earlier: Node, sender: NodeId, message: Message) -> Bool {
  @id == earlier.id
    and @saved.received.size == earlier.saved.received.size
    and (every peer, received in @saved.received {
      before = earlier.saved.received[peer]
      received == before
        or (peer == sender and received > before and match message {
          :range(range) => range.after <= before
            and received == range.through
            and @saved.takeoff.includes(range.changes)
          :full_copy(full) => received == full.through and @saved.takeoff.includes(full.takeoff)
          :acknowledgment(_) | :repair_request => false
        })
    })
    and every peer, acknowledged in @acknowledged() {
      before = earlier.acknowledged()[peer]
      acknowledged == before
        or (peer == sender
          and message is :acknowledgment(through)
          and before < acknowledged == through)
    }
}

// Whether the reply describes this node as it is now.
pub spec fn Node.may_reply(self, peer: NodeId, reply: Message) -> Bool {
  match reply {
    :range(_) => false
    :acknowledgment(through) => @saved.received.get(peer) == through
    :repair_request => true
    :full_copy(full) =>
      full.through == @saved.latest_change and identical(full.takeoff, @saved.takeoff)
  }
}
