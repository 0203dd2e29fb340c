// Runs the nodes beside a plain model, under any order of edits, deliveries, losses and restarts.
// The model has no merging, numbering or log. A laptop there knows a set of edits, and each edit
// remembers which others its author knew.
import random
import ./node { Refusal }

data Event {
  author: NodeId,
  item: Item,
  quantity: Quantity?,  // none for a removal
  seen: Set<Int>,
}

// A combining, or the undoing of the one at that position.
type TieEvent = tie(Item, Item) | undo(Int)

// Events are named by their positions. Each has either an `Event` or a `TieEvent`.
type Model {
  events: Map<Int, Event> = Map(),
  tie_events: Map<Int, TieEvent> = Map(),
  known: List<Set<Int>>,
  known_at_sending: Map<PacketId, Set<Int>> = Map(),
}

fn Model.size(self) -> Int { @events.size + @tie_events.size }

fn Model.events_on(self, item: Item, among: Set<Int>) -> List<Int> {
  among.keys().filter(at => @events.get(at)?.item == item)
}

fn Model.is_removed(self, item: Item, known: Set<Int>) -> Bool {
  @events_on(item, known).any(at => @events[at].quantity is none)
}

// The combinings that nobody is known to have undone.
fn Model.ties(self, known: Set<Int>) -> List<(Int, Item, Item)> {
  undone = known.filter_map(at => if @tie_events.get(at) is some(:undo(tie)) { tie } else { none })
  known.filter_map(at => {
    some(:tie(first, second)) = @tie_events.get(at) else return none
    if undone.has(at) { none } else { (at, first, second) }
  })
}

fn Model.group(self, item: Item, known: Set<Int>) -> Set<Item> {
  ties = @ties(known)
  var group = Set.of([item])
  for _ in ties {
    for (_, first, second) in ties {
      if group.has(first) or group.has(second) { group.extend([first, second]) }
    }
  }

  group
}

fn Model.parts(self, item: Item, known: Set<Int>) -> List<Item> {
  parts = @group(item, known).keys().filter(member => not @is_removed(member, known))
  parts.sorted_by(part => (part.author, part.number))
}

fn Model.refusal(self, change: Edit, known: Set<Int>) -> Refusal? {
  match change {
    :add(_, _, _) => none
    :correct(item, _) | :separate(item) | :combine(item, _) if @is_removed(item, known) =>
      :removed_item
    :correct(_, _) => none
    :remove(item) if not @is_removed(item, known) and @parts(item, known).size > 1 => :combined_item
    :remove(item) => {
      is_listed = @unseen(item, known).any(at => @events[at].quantity is not none)
      if is_listed { none } else { :removed_item }
    }
    :combine(_, second) if @is_removed(second, known) => :removed_item
    :combine(first, second) if @group(first, known).has(second) => :already_combined
    :combine(_, _) => none
    :separate(item) => if @parts(item, known).size > 1 { none } else { :not_combined }
  }
}

// The item's events that no other has seen.
fn Model.unseen(self, item: Item, known: Set<Int>) -> List<Int> {
  history = @events_on(item, known)
  history.filter(at => history.all(later => not @events[later].seen.has(at)))
}

fn Model.note(edit self, author: NodeId, item: Item, quantity: Quantity?) {
  at = @size()
  @events[at] = Event { author, item, quantity, seen: @known[author] }
  @known[author].add(at)
}

fn Model.note_tie(edit self, author: NodeId, event: TieEvent) {
  at = @size()
  @tie_events[at] = event
  @known[author].add(at)
}

// The length of the longest chain of measurements that ends with this one.
fn Model.revision(self, at: Int) -> Int {
  var revisions = Map<Int, Int>()
  for earlier, event in @events {
    if earlier > at or event.item != @events[at].item { continue }
    revisions[earlier] =
      1 + (@events_on(event.item, event.seen).map(seen => revisions[seen]).max() else 0)
  }

  revisions[at]
}

// The quantity that counts among these measurements.
fn Model.winner(self, measurements: [Int]) -> Quantity? {
  @events[try measurements.max_by(at => (@revision(at), @events[at].quantity else 0))].quantity
}

fn Model.check(self, node: Node) {
  known = @known[node.id]
  takeoff = node.saved.takeoff
  expect Set.of(takeoff.entries.keys()) == Set.of(known.filter_map(at => @events.get(at)?.item))
  var total: i128 = 0
  for item, entry in takeoff.entries {
    unseen = @unseen(item, known)
    standing = unseen.filter_map(at => @events[at].quantity.map(it => (@events[at].author, it)))
    expect entry.standing() == standing.sorted()

    if @is_removed(item, known) {
      expect entry.own_quantity() is none
      continue
    }

    expect entry.own_quantity() is some(quantity) and @winner(unseen) == quantity
    parts = @parts(item, known)
    expect takeoff.parts(item) == parts
    if item == parts[0] {
      total += @winner(parts.flat_map(part => @unseen(part, known)))?.units else 0
    }
  }

  expect takeoff.total(:length) == total
}

type Run { cluster: Cluster, model: Model }

fn Run.new(node_count: Size, log_limit: Size) -> Run {
  model = Model { known: List.filled(node_count, Set<Int>()) }
  Run { cluster: Cluster(node_count, log_limit), model }
}

fn Run.enter(edit self, author: NodeId, change: Edit) {
  known = copy @model.known[author]
  item = @cluster.enter(author, change) catch refusal {
    expect @model.refusal(change, known) == refusal
    return
  }

  expect @model.refusal(change, known) is none
  match change {
    :add(_, _, quantity) => {
      expect not @model.events.any((_, event) => event.item == item)
      @model.note(author, item, quantity)
    }
    :correct(_, quantity) => for part in @model.parts(item, known) {
      @model.note(author, part, quantity)
    }
    :remove(_) => @model.note(author, item, none)
    :combine(first, second) => @model.note_tie(author, :tie(first, second))
    :separate(_) => for (at, first, _) in @model.ties(known) {
      if @model.group(item, known).has(first) { @model.note_tie(author, :undo(at)) }
    }
  }
}

fn Run.send(edit self, sender: NodeId, receiver: NodeId) -> PacketId? {
  id = try @cluster.send(sender, receiver)
  @model.known_at_sending[id] = @model.known[sender]
  id
}

// A laptop that acknowledges a packet must know all that its sender knew. A range that was applied
// across a gap would leave it knowing less.
fn Run.deliver(edit self, id: PacketId) -> PacketId? {
  receiver = @cluster.in_flight[id].receiver
  reply = try @cluster.deliver(id)
  if @cluster.in_flight[reply].message is :acknowledgment(_) {
    @model.known[receiver].add_all(@model.known_at_sending[id])
  }

  @model.known_at_sending[reply] = @model.known[receiver]
  reply
}

fn Run.sync(edit self, sender: NodeId, receiver: NodeId) {
  var next = @send(sender, receiver)
  while next is some(id) {
    next = @deliver(id)
    @cluster.drop(id)
  }
}

fn Run.take_random_step(edit self, edit rng: random.Rng) {
  id = rng.below(@cluster.nodes.size)
  peer = rng.below(@cluster.nodes.size)
  items = @cluster.nodes[id].saved.takeoff.entries.keys()
  item = rng.choice(items)
  packet = rng.choice(@cluster.in_flight.keys())
  quantity = Quantity.units(rng.below(4))
  match rng.below(30) {
    0 | 18 => @enter(id, :add("wall", :length, quantity))
    1..=5 => if item is some(it) { @enter(id, :correct(it, quantity)) }
    6 => if item is some(it) { @enter(id, :remove(it)) }
    7 => @cluster.restart(id)
    8 => @sync(id, peer)
    9..=12 => _ = @send(id, peer)
    13..=16 => if item is some(it) and rng.choice(items) is some(other) {
      @enter(id, :combine(it, other))
    }
    17 => if item is some(it) { @enter(id, :separate(it)) }
    else => if packet is some(it) {
      if rng.chance(0.8) { _ = @deliver(it) }
      if rng.chance(0.8) { @cluster.drop(it) }
    }
  }
}

type NodeCount = Int where 1 <= it <= 4
type LogLimit = Int where 0 <= it <= 6

test "every laptop shows just what the model does, and all agree after two clean rounds" (
  seed: Int,
  node_count: NodeCount,
  log_limit: LogLimit,
) {
  var run = Run(node_count, log_limit), rng = random.new(seed)
  for _ in 0..250 {
    run.take_random_step(edit rng)
    for node in run.cluster.nodes { run.model.check(node) }
  }

  // The first round spreads every edit, and the second gets what was passed on acknowledged.
  for _ in 0..2 {
    for sender in 0..node_count {
      for receiver in 0..node_count { run.sync(sender, receiver) }
    }
  }

  // Packets from long ago change nothing.
  for id in run.cluster.in_flight.keys() { _ = run.deliver(id) }

  for node in run.cluster.nodes {
    for peer in 0..node_count { expect run.cluster.are_in_step(node.id, peer) }
    expect run.model.known[node.id].size == run.model.size()
    expect node.saved.takeoff == run.cluster.nodes[0].saved.takeoff
    run.model.check(node)
  }
}
