// The nodes and the messages between them, with no rule about timing. The caller decides which
// message arrives next, how often, and when a node restarts. So what holds here holds on any
// network that loses, delays, reorders and repeats messages.
part proofs/cluster, proofs/history, proofs/news, proofs/tie_history

import ./entry { NodeId, Quantity, Reading }
import ./history {
  EnteredItem, EnteredTie, History, explains_ties, was_tied, was_undone, explains_items,
  explains_message, ids_are_unique, was_added, was_removed, was_measured, was_replaced,
  has_nothing_made_up, has_nothing_wiped_out, has_successors, news_for, with_edit, item_records,
  tie_records,
}
import ./node { FullCopy, Message, Node, Range, Saved }
import ./takeoff { Item, Kind, Takeoff, suits }
import ./ties { Tie, groups_agree }

pub type Edit =
  | add(Text, Kind, Quantity)
  | correct(Item, Quantity)
  | remove(Item)
  | combine(Item, Item)
  | separate(Item)

pub type PacketId = Int
pub data Packet { sender: NodeId, receiver: NodeId, message: Message }

pub type Cluster {
  pub readonly nodes: List<Node>,
  pub readonly in_flight: Map<PacketId, Packet>,
  packets_sent: Int,
  pub readonly history: ProofOnly<History> = proof_only(History {}),
}
  claim every id, node in @nodes { node.id == id and node.saved.received.size == @nodes.size }
  claim all_gapless(@nodes)
  claim every id, _ in @in_flight { id <= @packets_sent }
  claim every _, packet in @in_flight {
    packet.sender < @nodes.size
      and packet.receiver < @nodes.size
      and is_truthful(packet.message, @nodes[packet.sender], packet.receiver)
  }
  // No laptop or message has anything that nobody entered, or has given up a measurement unless
  // someone who had seen it replaced it.
  claim every node in @nodes { explains_items(@history.items, node.saved.takeoff) }
  claim every node in @nodes { explains_ties(@history.ties, node.saved.takeoff) }
  claim every _, packet in @in_flight { explains_message(@history, packet.message) }
  claim every method except [enter] { identical(@history, old @history) }
  // Each laptop has the edits that were made on it, or word of what became of them.
  claim authors_keep_items(@history.items, @nodes) and authors_keep_ties(@history.ties, @nodes)
  // No two additions get the same id, whatever restarts come between them.
  claim ids_are_unique(@history.items) and ids_are_used_up(@history.items, @nodes)
  // No edit, message or restart makes a node forget anything, or counts a removed item again.
  claim every method {
    @nodes.size == old @nodes.size and every id, before in old @nodes {
      @nodes[id].saved.takeoff.includes(before.saved.takeoff) and every item: Item {
        if before.saved.takeoff.has_removed(item) {
          @nodes[id].saved.takeoff.own_quantity(item) is none
        }
      }
    }
  }

// Whether this is the same cluster after some messages and restarts, or none, and no edits.
pub spec fn Cluster.has_only_learned_since(self, earlier: Cluster) -> Bool {
  identical(@history, earlier.history)
    and @nodes.size == earlier.nodes.size
    and every id, before in earlier.nodes {
      @nodes[id].saved.takeoff.includes(before.saved.takeoff)
    }
}

spec fn authors_keep_items(history: [EnteredItem], nodes: [Node]) -> Bool {
  every entered in history {
    nodes.get(entered.author) is some(node) and entered.is_known_to(node.saved.takeoff)
  }
}

// A laptop's latest change is also past the numbers that it has given to ties.
spec fn authors_keep_ties(history: [EnteredTie], nodes: [Node]) -> Bool {
  every entered in history {
    nodes.get(entered.author) is some(node)
      and node.saved.takeoff.ties.has_reached(entered.tie, entered.status)
      and (entered.status == :undone or entered.tie.number <= node.saved.latest_change)
  }
}

// Whether each laptop's counter is past the numbers that it has given out.
spec fn ids_are_used_up(history: [EnteredItem], nodes: [Node]) -> Bool {
  every entered in history {
    if entered.change is :add(_, _, _) {
      nodes.get(entered.item.author) is some(node) and entered.item.number <= node.saved.items_added
    }
  }
}

spec fn all_gapless(nodes: [Node]) -> Bool {
  every sender in 0..nodes.size, receiver in 0..nodes.size {
    sender == receiver or is_gapless(nodes[sender], nodes[receiver])
  }
}

// The receiver really has every change up to the one that it has recorded, and the sender doesn't
// think that it has more.
spec fn is_gapless(sender: Node, receiver: Node) -> Bool {
  received = receiver.saved.received.get(sender.id) else return false
  acknowledged = sender.acknowledged().get(receiver.id) else return false
  0 <= acknowledged <= received <= sender.saved.latest_change
    and sender.saved.is_covered_by(receiver.saved.takeoff, 0, received)
}

// What a message says of its sender stays true, however late it arrives.
spec fn is_truthful(message: Message, sender: Node, receiver: NodeId) -> Bool {
  saved = sender.saved
  match message {
    :range(range) => range.through <= saved.latest_change
      and saved.is_covered_by(range.changes, range.after, range.through)
    :full_copy(full) =>
      full.through <= saved.latest_change and saved.is_covered_by(full.takeoff, 0, full.through)
    :acknowledgment(through) =>
      saved.received.get(receiver) is some(received) and through <= received
    :repair_request => true
  }
}

// My measurement stands on my laptop, sent or not, until someone who has seen it replaces it.
pub proof fn measurement_stands(cluster: Cluster, item: Item, author: NodeId, reading: Reading) {
  require was_measured(cluster.history.items, item, author, reading)
  claim cluster.nodes[author].saved.takeoff.stands(item, author, reading)
    or was_replaced(cluster.history.items, item, author, reading)
}

// A laptop never counts a measurement that it knows to have been corrected.
pub proof fn counted_measurement_stands(cluster: Cluster, id: NodeId, item: Item) {
  require id < cluster.nodes.size

  spec takeoff = cluster.nodes[id].saved.takeoff
  claim if takeoff.own_quantity(item) is some(quantity) {
    any author, _ in takeoff.entries[item].readings {
      takeoff.entries[item].stands(author, quantity)
    }
  }
}

// Once all the laptops agree, each has exactly what was entered and not taken back.
pub proof fn agreement_is_exact(cluster: Cluster, takeoff: Takeoff) {
  require cluster.nodes.any(node => identical(node.saved.takeoff, takeoff))
  require every node in cluster.nodes { node.saved.takeoff.agrees_with(takeoff) }
  claim every item: Item {
    (takeoff.own_quantity(item) is not none)
      == (was_added(cluster.history.items, item) and not was_removed(cluster.history.items, item))
  }

  claim every item: Item, author: NodeId, reading: Reading {
    takeoff.stands(item, author, reading)
      == (was_measured(cluster.history.items, item, author, reading)
        and not was_replaced(cluster.history.items, item, author, reading))
  }

  claim every tie: Tie {
    takeoff.ties.holds(tie)
      == (was_tied(cluster.history.ties, tie) and not was_undone(cluster.history.ties, tie))
  }
}

// A tie only holds on a laptop if someone made it. It holds on its author's until someone who has
// seen it undoes it, and never again on that one's laptop.
pub proof fn ties_are_as_entered(cluster: Cluster, tie: Tie) {
  spec history = cluster.history.ties
  claim every node in cluster.nodes {
    if node.saved.takeoff.ties.holds(tie) { was_tied(history, tie) }
  }

  claim if was_tied(history, tie) {
    cluster.nodes[tie.author].saved.takeoff.ties.holds(tie) or was_undone(history, tie)
  }

  claim every entered in history {
    if entered.tie == tie and entered.status == :undone {
      not cluster.nodes[entered.author].saved.takeoff.ties.holds(tie)
    }
  }
}

// No laptop has two items with one id, which is what `one_part_counts` needs.
pub proof fn laptops_have_unique_ids(cluster: Cluster) {
  claim every node in cluster.nodes { node.saved.takeoff.has_unique_ids() }
}

pub fn Cluster.new(node_count: Size, log_limit: Size) -> Cluster {
  nodes = List.filled_by(node_count, id => Node(id, node_count, log_limit))
  Cluster { nodes, in_flight: Map(), packets_sent: 0 }
}

// Makes an estimator's edit on one node, and returns the item that it added or first named.
pub fn Cluster.enter(edit self, id: NodeId, change: Edit) -> Item {
  spec before = (old @nodes)[id].saved.takeoff
  claim succeeds == is_valid(change, before)
  claim if fails { identical(self, old self) }
  claim if succeeds {
    is_made(change, result, id, before, @nodes[id].saved.takeoff)
  }

  claim if succeeds {
    identical(@history, with_edit(old @history, change, result, (old @nodes)[id], @nodes[id]))
  }

  // An edit takes away no item but the one that it's asked to remove.
  claim every item: Item {
    if before.is_present(item) and not @nodes[id].saved.takeoff.is_present(item) {
      change == :remove(item)
    }
  }

  // An addition is a new item with an id that no laptop has, and it counts as it was entered.
  claim if succeeds and change is :add(_, _, quantity) {
    @nodes[id].saved.takeoff.own_quantity(result) == quantity and every node in old @nodes {
      every item, _ in node.saved.takeoff.entries { not item.has_id_of(result) }
    }
  }

  proof node_is_past_its_ties(@history.ties, @nodes, id)
  item = make_edit(edit @nodes[id], change)
  @history = proof_only(with_edit(@history, change, item, (old @nodes)[id], @nodes[id]))
  spec records = History {
    items: item_records(change, item, (old @nodes)[id], @nodes[id]),
    ties: tie_records(change, (old @nodes)[id], @nodes[id]),
  }

  proof records_account_for_edit(change, item, (old @nodes)[id], @nodes[id])
  proof item_edit_is_explained((old @history).items, records.items, id, old @nodes, @nodes)
  proof tie_edit_is_explained((old @history).ties, change, item, id, old @nodes, @nodes)
  proof messages_stay_explained(old @history, records, @in_flight)
  proof all_stay_gapless(old @nodes, @nodes, id, id, :repair_request)
  item
}

pub spec fn is_valid(change: Edit, takeoff: Takeoff) -> Bool {
  match change {
    :add(_, kind, quantity) => suits(kind, quantity)
    :correct(item, quantity) => takeoff.can_correct(item, quantity)
    :remove(item) => takeoff.can_remove(item)
    :combine(first, second) => takeoff.can_combine(first, second)
    :separate(item) => takeoff.can_separate(item)
  }
}

// Whether `after` is the takeoff with just this edit made.
pub spec fn is_made(
  change: Edit,
  item: Item,
  author: NodeId,
  before: Takeoff,
  after: Takeoff,
) -> Bool {
  match change {
    :add(name, kind, quantity) => after.entries.get(item) is some(entry)
      and after.differs_only_at(before, item)
      and item.name == name
      and item.kind == kind
      and (before.entries.has(item) or entry.is_addition(author, quantity))
    :correct(named, quantity) =>
      named == item and after.is_correction_of(before, item, author, quantity)
    :remove(named) => named == item and after.is_removal_of(before, item)
    :combine(first, second) => first == item and any tie, _ in after.ties.statuses {
      (tie.author, tie.first, tie.second) == (author, first, second)
        and after.is_combining_of(before, tie)
    }
    :separate(named) => named == item and after.is_separating_of(before, item)
  }
}

fn make_edit(edit node: Node, change: Edit) -> Item {
  proved require node.is_past_its_ties()
  claim node.is_edit_of(old node)
  claim succeeds == is_valid(change, old node.saved.takeoff)
  claim if fails { identical(node, old node) }
  claim if succeeds {
    is_made(change, result, node.id, old node.saved.takeoff, node.saved.takeoff)
  }

  claim if succeeds and change is :add(_, _, _) {
    result.author == node.id
      and result.number == node.saved.items_added > old node.saved.items_added
  }

  claim node.is_past_its_ties()

  match change {
    :add(name, kind, quantity) => node.add(name, kind, quantity)
    :correct(item, quantity) => {
      node.correct(item, quantity)
      item
    }
    :remove(item) => {
      node.remove(item)
      item
    }
    :combine(first, second) => {
      node.combine(first, second)
      first
    }
    :separate(item) => {
      node.separate(item)
      item
    }
  }
}

pub fn Cluster.restart(edit self, id: NodeId) { @nodes[id].restart() }

// Sends the receiver a range, unless it has acknowledged everything.
pub fn Cluster.send(edit self, sender: NodeId, receiver: NodeId) -> PacketId? {
  claim identical(@nodes, old @nodes) and @has_posted(old self, result)
  claim (result is not none) == @nodes[sender].is_waiting_for(receiver)
  claim if result is some(id) {
    @in_flight[id].receiver == receiver and @catches_up(@in_flight[id], sender, receiver)
  }

  range = try @nodes[sender].range_for(receiver)
  @post(Packet { sender, receiver, message: :range(range) })
}

// Hands a packet to its receiver, and returns the reply. The packet stays in flight until it's
// dropped, so it can arrive again.
pub fn Cluster.deliver(edit self, id: PacketId) -> PacketId? {
  spec arrived = (old @in_flight)[id]
  claim @has_posted(old self, result)
  claim every other, node in @nodes {
    other == arrived.receiver or identical(node, (old @nodes)[other])
  }

  claim @news_left() < (old self).news_left() or @has_no_news_since(old self)
  claim if result is some(reply) {
    @in_flight[reply].message.replies_left() < arrived.message.replies_left()
  }

  // Unless there's news, an exchange goes on until the peer has acknowledged everything.
  claim every origin in 0..@nodes.size, peer in 0..@nodes.size {
    if @has_no_news_since(old self) and (old self).catches_up(arrived, origin, peer) {
      not @nodes[origin].is_waiting_for(peer)
        or (result is some(reply) and @catches_up(@in_flight[reply], origin, peer))
    }
  }

  packet = @in_flight[id]
  reply = @nodes[packet.receiver].receive(packet.sender, packet.message)
  proof all_stay_gapless(old @nodes, @nodes, packet.receiver, packet.sender, packet.message)
  proof items_stay_known(@history.items, old @nodes, @nodes)
  proof message_is_explained(
    @history,
    (old @nodes)[packet.receiver].saved.takeoff,
    packet.message,
    @nodes[packet.receiver].saved.takeoff,
  )
  proof ties_stay_known(@history.ties, old @nodes, @nodes)
  proof news_is_used_up(@history, old @nodes, @nodes, packet.receiver)
  @post(Packet { sender: packet.receiver, receiver: packet.sender, message: try reply })
}

pub fn Cluster.drop(edit self, id: PacketId) {
  claim identical(@nodes, old @nodes) and @keeps_packets(old self, id)

  @in_flight.swap_remove(id)
}

// How many times the laptops can still learn something, unless there's another edit.
pub spec fn Cluster.news_left(self) -> Int {
  claim result >= 0

  @nodes.sum(node => news_for(@history, node.saved.takeoff))
}

// Whether no laptop has numbered a change, or has more to wait for than it had.
pub spec fn Cluster.has_no_news_since(self, earlier: Cluster) -> Bool {
  @news_left() == earlier.news_left()
    and @nodes.size == earlier.nodes.size
    and every id, node in @nodes {
      node.saved.latest_change == earlier.nodes[id].saved.latest_change
        and every peer in 0..@nodes.size {
          earlier.nodes[id].is_waiting_for(peer) or not node.is_waiting_for(peer)
        }
    }
}

// Whether the packet is part of an exchange that brings the peer up to the origin's latest change.
pub spec fn Cluster.catches_up(self, packet: Packet, origin: Int, peer: Int) -> Bool {
  node = @nodes.get(origin) else return false
  is_outward = packet.sender == origin and packet.receiver == peer
  is_back = packet.sender == peer and packet.receiver == origin
  match packet.message {
    :range(Range { through, .. }) | :full_copy(FullCopy { through, .. }) =>
      is_outward and through >= node.saved.latest_change
    :repair_request => is_back
    :acknowledgment(through) => is_back and through >= node.saved.latest_change
  }
}

// Whether the same packets are in flight, apart from the given one.
pub spec fn Cluster.keeps_packets(self, earlier: Cluster, id: PacketId?) -> Bool {
  every other: PacketId {
    other == id or identical(@in_flight.get(other), earlier.in_flight.get(other))
  }
}

// Whether the given packet, if any, is the only new one.
pub spec fn Cluster.has_posted(self, earlier: Cluster, id: PacketId?) -> Bool {
  @keeps_packets(earlier, id)
    and if id is some(new) { @in_flight.has(new) and not earlier.in_flight.has(new) }
}

// Whether two nodes have nothing left to send each other.
pub fn Cluster.are_in_step(self, a: NodeId, b: NodeId) -> Bool {
  // Then they have the same measurements, and count the same quantity for every item.
  claim result == not (@nodes[a].is_waiting_for(b) or @nodes[b].is_waiting_for(a))
  claim if result { @nodes[a].saved.takeoff.agrees_with(@nodes[b].saved.takeoff) }

  if @nodes[a].is_waiting_for(b) or @nodes[b].is_waiting_for(a) { return false }
  proof mutual_inclusion_is_agreement(@nodes[a].saved.takeoff, @nodes[b].saved.takeoff)
  true
}

fn Cluster.post(edit self, take packet: Packet) -> PacketId {
  proved require packet.sender < @nodes.size and packet.receiver < @nodes.size
  proved require is_truthful(packet.message, @nodes[packet.sender], packet.receiver)
  proved require explains_message(@history, packet.message)

  @packets_sent += 1
  @in_flight[@packets_sent] = packet
  @packets_sent
}
