// Runs the nodes beside a plain model, under any order of edits, deliveries, losses and restarts.
// The model has no merging, numbering or log. A laptop there knows a set of edits, and each edit
// remembers which others its author knew.
import random

data Event {
  author: NodeId,
  item: Item,
  quantity: Quantity?,  // none for a removal
  seen: Set<Int>,
}

// Events are named by their positions.
type Model {
  events: List<Event> = [],
  known: List<Set<Int>>,
  known_at_sending: Map<PacketId, Set<Int>> = Map(),
}

fn Model.events_on(self, item: Item, among: Set<Int>) -> List<Int> {
  among.keys().filter(at => @events[at].item == item)
}

// The length of the longest chain of measurements that ends with this one.
fn Model.revision(self, at: Int) -> Int {
  var revisions = List<Int>()
  for event in @events[..at + 1] {
    revisions.push(
      1 + (@events_on(event.item, event.seen).map(seen => revisions[seen]).max() else 0)
    )
  }

  revisions[at]
}

fn Model.check(self, node: Node) {
  known = @known[node.id]
  entries = node.saved.takeoff.entries
  expect Set.of(entries.keys()) == Set.of(known.keys().map(at => @events[at].item))
  for item, entry in entries {
    history = @events_on(item, known)
    unseen = history.filter(at => history.all(later => not @events[later].seen.has(at)))
    standing = unseen.filter_map(at => @events[at].quantity.map(it => (@events[at].author, it)))
    expect entry.standing() == standing.sorted()

    if history.any(at => @events[at].quantity is none) {
      expect entry.counted() is none
    } else {
      winner = unseen.max_by(at => (@revision(at), @events[at].quantity else 0))
      expect winner is some(at) and entry.counted() == @events[at].quantity
    }
  }
}

type Run { cluster: Cluster, model: Model }

fn Run.new(node_count: Size, log_limit: Size) -> Run {
  model = Model { known: List.filled(node_count, Set<Int>()) }
  Run { cluster: Cluster(node_count, log_limit), model }
}

fn Run.enter(edit self, author: NodeId, change: Edit) {
  history = if change is :correct(item, _) | :remove(item) {
    @model.events_on(item, @model.known[author])
  } else {
    []
  }

  is_removed = history.any(at => @model.events[at].quantity is none)
  item = @cluster.enter(author, change) catch refusal {
    expect refusal == :removed_item and is_removed
    return
  }

  expect not (is_removed and change is :correct(_, _))
  expect not (change is :add(_, _, _) and @model.events.any(event => event.item == item))
  quantity: Quantity? = if change is :add(_, _, it) | :correct(_, it) { it } else { none }
  @model.events.push(Event { author, item, quantity, seen: @model.known[author] })
  @model.known[author].add(@model.events.size - 1)
}

fn Run.send(edit self, sender: NodeId, receiver: NodeId) -> PacketId? {
  id = try @cluster.send(sender, receiver)
  @model.known_at_sending[id] = @model.known[sender]
  id
}

// A laptop that acknowledges a packet must know all that its sender knew. A range that was applied
// across a gap would leave it knowing less.
fn Run.deliver(edit self, id: PacketId) -> PacketId? {
  receiver = @cluster.in_flight[id].receiver
  reply = try @cluster.deliver(id)
  if @cluster.in_flight[reply].message is :acknowledgment(_) {
    @model.known[receiver].add_all(@model.known_at_sending[id])
  }

  @model.known_at_sending[reply] = @model.known[receiver]
  reply
}

fn Run.sync(edit self, sender: NodeId, receiver: NodeId) {
  var next = @send(sender, receiver)
  while next is some(id) {
    next = @deliver(id)
    @cluster.drop(id)
  }
}

fn Run.take_random_step(edit self, edit rng: random.Rng) {
  id = rng.below(@cluster.nodes.size)
  peer = rng.below(@cluster.nodes.size)
  item = rng.choice(@cluster.nodes[id].saved.takeoff.entries.keys())
  packet = rng.choice(@cluster.in_flight.keys())
  quantity = Quantity.units(rng.below(4))
  match rng.below(24) {
    0 => @enter(id, :add("wall", :length, quantity))
    1..=5 => if item is some(it) { @enter(id, :correct(it, quantity)) }
    6 => if item is some(it) { @enter(id, :remove(it)) }
    7 => @cluster.restart(id)
    8 => @sync(id, peer)
    9..=12 => _ = @send(id, peer)
    else => if packet is some(it) {
      if rng.chance(0.8) { _ = @deliver(it) }
      if rng.chance(0.8) { @cluster.drop(it) }
    }
  }
}

type NodeCount = Int where 1 <= it <= 4
type LogLimit = Int where 0 <= it <= 6

test "every laptop shows just what the model does, and all agree after two clean rounds" (
  seed: Int,
  node_count: NodeCount,
  log_limit: LogLimit,
) {
  var run = Run(node_count, log_limit), rng = random.new(seed)
  for _ in 0..200 {
    run.take_random_step(edit rng)
    for node in run.cluster.nodes { run.model.check(node) }
  }

  // The first round spreads every edit, and the second gets what was passed on acknowledged.
  for _ in 0..2 {
    for sender in 0..node_count {
      for receiver in 0..node_count { run.sync(sender, receiver) }
    }
  }

  // Packets from long ago change nothing.
  for id in run.cluster.in_flight.keys() { _ = run.deliver(id) }

  for node in run.cluster.nodes {
    for peer in 0..node_count { expect run.cluster.are_in_step(node.id, peer) }
    expect run.model.known[node.id].size == run.model.events.size
    expect node.saved.takeoff == run.cluster.nodes[0].saved.takeoff
    run.model.check(node)
  }
}
