const ann = 0
const bob = 1
const cy = 2

fn new_node(id: NodeId) -> Node { Node(id, 3, log_limit: 4) }

// All that a node can change. A Node has no `==`, since one of its fields is only for proofs.
fn Node.state(self) -> (Takeoff, Int, Int, List<Int>, Memory) {
  (@saved.takeoff, @saved.items_added, @saved.latest_change, @saved.received, @memory)
}

fn range_to(sender: Node, peer: NodeId) -> Range {
  sender.range_for(peer) else panic("the test has made a change to send")
}

// Sends a range, and delivers the replies until there are no more.
fn sync(edit sender: Node, edit receiver: Node) {
  var message: Message? = :range(range_to(sender, receiver.id))
  while message is some(sent) {
    reply = receiver.receive(sender.id, sent) else panic("a range or a copy gets a reply")
    message = sender.receive(receiver.id, reply)
  }
}

test "each edit gets the next number" {
  var node = new_node(ann)
  wall = node.add("wall", :length, 10)
  doors = node.add("doors", :count, 4)
  node.correct(wall, 12.5)
  node.remove(doors)
  expect node.saved.latest_change == 4
  expect node.saved.takeoff.own_quantity(wall) == 12.5
  expect node.saved.takeoff.own_quantity(doors) is none
}

test "an item that's added again after its removal is a new item" {
  var node = new_node(ann)
  first = node.add("wall", :length, 10)
  node.remove(first)
  second = node.add("wall", :length, 11)
  expect node.saved.takeoff.own_quantity(first) is none
    and node.saved.takeoff.own_quantity(second) == 11
}

test "a refused edit changes nothing" {
  var node = new_node(ann)
  doors = node.add("doors", :count, 4)
  wall = node.add("wall", :length, 10)
  node.remove(wall)
  before = copy node
  expect node.add("sinks", :count, 1.5) fails :fractional_count
  expect node.correct(doors, 4.001) fails :fractional_count
  expect node.correct(wall, 11) fails :removed_item
  expect node.remove(wall) fails :removed_item
  expect node.correct(Item { ..wall, number: 9 }, 11) fails :unknown_item
  expect node.remove(Item { ..wall, number: 9 }) fails :unknown_item
  expect node.state() == before.state()
}

test "a range covers what isn't acknowledged, and has each item once" {
  var a = new_node(ann), b = new_node(bob)
  _ = a.add("slab", :area, 80)
  sync(edit a, edit b)
  expect a.range_for(bob) is none

  wall = a.add("wall", :length, 10)
  a.correct(wall, 11)
  a.correct(wall, 12)
  range = range_to(a, bob)
  expect (range.after, range.through) == (1, 4)
  expect range.changes.entries.keys() == [wall] and range.changes.own_quantity(wall) == 12
  expect range_to(a, cy).after == 0
}

type WallNumber = Int where 0 <= it <= 5

// The order decides how the peer numbers them, and so what its own later ranges carry.
test "a range has what changed after its start, in the order that it first did" (
  corrected: List<WallNumber>,
  log_limit: u8,
) {
  var node = Node(ann, 3, log_limit)
  walls = List.filled_by(6, _ => node.add("wall", :length, 1))
  changed = walls + corrected.map(number => walls[number])
  for number in corrected { node.correct(walls[number], 2) }
  for acknowledged in 0..changed.size {
    expect node.receive(bob, :acknowledgment(acknowledged)) is none
    range = range_to(node, bob)
    expect range.after == max(acknowledged, changed.size - log_limit)
    expect range.changes.entries.keys() == Set.of(changed[range.after..]).keys()
  }
}

test "repeated, overlapping and late ranges count once" {
  var a = new_node(ann), b = new_node(bob)
  wall = a.add("wall", :length, 10)
  first = range_to(a, bob)
  a.correct(wall, 12)
  second = range_to(a, bob)
  expect b.receive(ann, :range(first)) == :acknowledgment(1)
  expect b.receive(ann, :range(second)) == :acknowledgment(2)
  expect b.receive(ann, :range(each(first, second))) == :acknowledgment(2)
  expect b.saved.takeoff.total(:length) == 12_000 and b.saved.latest_change == 2
}

test "a late acknowledgment doesn't undo a newer one" {
  var a = new_node(ann)
  a.correct(a.add("wall", :length, 10), 12)
  expect a.receive(bob, :acknowledgment(2)) is none
  expect a.receive(bob, :acknowledgment(1)) is none
  expect a.range_for(bob) is none
}

test "a range that skips even one change isn't applied" {
  var a = new_node(ann), b = new_node(bob), c = new_node(cy)
  _ = a.add("slab", :area, 80)
  sync(edit a, edit c)
  _ = a.add("wall", :length, 10)
  expect b.receive(ann, :range(range_to(a, cy))) == :repair_request
  expect b.state() == new_node(bob).state()
}

test "a repair keeps my unsent measurements, and my deletions" {
  var a = new_node(ann), b = new_node(bob)
  wall = a.add("wall", :length, 10)
  slab = a.add("slab", :area, 80)
  sync(edit a, edit b)
  b.correct(wall, 9)
  b.remove(slab)
  doors = b.add("doors", :count, 4)
  beam = a.add("beam", :length, 6)

  full_copy = a.receive(bob, :repair_request) else panic("a request gets a reply")
  expect b.receive(ann, full_copy) == :acknowledgment(3)
  expect [wall, slab, doors, beam].map(item => b.saved.takeoff.own_quantity(item))
    == [9, none, 4, 6]

  sync(edit b, edit a)
  expect a.saved.takeoff == b.saved.takeoff
}

test "a change is passed on by a peer, and stops once everyone has it" {
  var a = new_node(ann), b = new_node(bob), c = new_node(cy)
  wall = a.add("wall", :length, 10)
  sync(edit a, edit b)
  sync(edit b, edit c)
  expect c.saved.takeoff.own_quantity(wall) == 10

  sync(edit c, edit a)
  expect a.saved.latest_change == 1 and a.range_for(bob) is none
}

test "a change is discarded once every peer has acknowledged it" {
  var a = new_node(ann), b = new_node(bob), c = new_node(cy)
  _ = a.add("wall", :length, 10)
  sync(edit a, edit b)
  expect a.memory.log.subjects.size == 1
  sync(edit a, edit c)
  expect a.memory.log.subjects.size == 0
}

test "a peer that falls behind the log's limit is repaired" {
  var a = new_node(ann), b = new_node(bob)
  for _ in 0..4 { _ = a.add("post", :count, 1) }
  expect range_to(a, bob).after == 0

  _ = a.add("post", :count, 1)
  expect b.receive(ann, :range(range_to(a, bob))) == :repair_request
  sync(edit a, edit b)
  expect b.saved.takeoff.total(:count) == 5000 and a.range_for(bob) is none
}

test "after a restart, only a peer that missed something needs a full copy" {
  var a = new_node(ann), b = new_node(bob), c = new_node(cy)
  wall = a.add("wall", :length, 10)
  sync(edit a, edit b)
  a.restart()
  b.restart()
  expect b.receive(ann, :range(range_to(a, bob))) == :acknowledgment(1)
  expect c.receive(ann, :range(range_to(a, cy))) == :repair_request
  sync(edit a, edit c)
  expect c.saved.takeoff.own_quantity(wall) == 10
}

test "a restart doesn't reuse a number" {
  var a = new_node(ann), b = new_node(bob)
  _ = a.add("wall", :length, 10)
  sync(edit a, edit b)
  a.restart()
  expect a.add("wall", :length, 5).number == 2
  expect b.receive(ann, :range(range_to(a, bob))) == :acknowledgment(2)
  expect b.saved.takeoff.total(:length) == 15_000
}

test "a tie travels in a range without its items, and so does its undoing" {
  var a = new_node(ann), b = new_node(bob)
  wall = a.add("wall", :length, 12.5)
  twin = a.add("twin", :length, 12.4)
  sync(edit a, edit b)
  a.combine(wall, twin)
  expect range_to(a, bob).changes.entries.is_empty()
  sync(edit a, edit b)
  expect b.saved.takeoff.total(:length) == 12_500

  b.separate(twin)
  sync(edit b, edit a)
  expect a.saved.takeoff.total(:length) == 24_900 and a.saved.takeoff == b.saved.takeoff
}

test "a tie survives a restart, and isn't mistaken for one that was undone before it" {
  var a = new_node(ann), b = new_node(bob)
  wall = a.add("wall", :length, 12.5)
  twin = a.add("twin", :length, 12.4)
  a.combine(wall, twin)
  a.separate(wall)
  sync(edit a, edit b)
  a.restart()
  a.combine(wall, twin)
  a.restart()
  expect b.receive(ann, :range(range_to(a, bob))) == :repair_request
  sync(edit a, edit b)
  expect b.saved.takeoff.parts(twin) == [wall, twin]
  expect a.add("beam", :length, 4).number == 3
}

test "separating leaves a tie that I hadn't heard of, even of the same two items" {
  var a = new_node(ann), b = new_node(bob)
  wall = a.add("wall", :length, 12.5)
  twin = a.add("twin", :length, 12.4)
  sync(edit a, edit b)
  a.combine(wall, twin)
  b.combine(wall, twin)
  a.separate(wall)
  sync(edit b, edit a)
  expect a.saved.takeoff.parts(wall) == [wall, twin]
}

test "a refused combining or separating changes nothing" {
  var node = new_node(ann)
  [wall, twin, third, gone] = ["wall", "twin", "third", "gone"].map(
    name => node.add(name, :length, 1)
  ) else panic("four were added")
  slab = node.add("slab", :area, 80)
  unknown = Item { ..wall, number: 9 }
  node.combine(wall, twin)
  node.combine(twin, third)
  node.remove(gone)
  before = copy node
  expect node.combine(wall, slab) fails :different_kinds
  expect node.combine(wall, each(wall, twin, third)) fails :already_combined
  expect node.combine(slab, slab) fails :already_combined
  expect node.combine(gone, unknown) fails :removed_item
  expect node.combine(wall, gone) fails :removed_item
  expect node.combine(wall, unknown) fails :unknown_item
  expect node.separate(slab) fails :not_combined
  expect node.separate(gone) fails :removed_item
  expect node.separate(unknown) fails :unknown_item
  expect node.state() == before.state()
}

test "a correction goes to every part, each with its own revision, and stays once they're separate" {
  var node = new_node(ann)
  wall = node.add("wall", :length, 12.5)
  twin = node.add("twin", :length, 12.4)
  node.correct(wall, 13)
  node.combine(wall, twin)
  node.correct(twin, 12)
  expect [wall, twin].map(item => node.saved.takeoff.entries[item].latest().revision) == [3, 2]
  expect node.saved.takeoff.total(:length) == 12_000

  node.separate(wall)
  expect node.saved.takeoff.total(:length) == 24_000
}

test "a combined item can't be removed, but its last part can" {
  var a = new_node(ann), b = new_node(bob)
  wall = a.add("wall", :length, 12.5)
  twin = a.add("twin", :length, 12.4)
  a.combine(wall, twin)
  sync(edit a, edit b)
  third = b.add("third", :length, 12)
  b.combine(third, wall)
  before = copy a
  expect a.remove(each(wall, twin)) fails :combined_item
  expect a.state() == before.state()

  a.separate(twin)
  a.remove(wall)
  a.remove(twin)
  sync(edit b, edit a)
  expect [wall, twin, third].map(item => a.saved.takeoff.own_quantity(item)) == [none, none, 12]
  expect a.separate(third) fails :not_combined

  a.remove(third)
  expect a.saved.takeoff.total(:length) == 0
}

test "what's set aside on a removed part is dismissed by itself" {
  var a = new_node(ann), b = new_node(bob)
  wall = a.add("wall", :length, 12.5)
  twin = a.add("twin", :length, 12.4)
  sync(edit a, edit b)
  a.combine(wall, twin)
  a.correct(wall, 13)
  b.remove(twin)
  sync(edit b, edit a)
  sync(edit a, edit b)

  a.remove(wall)
  expect a.saved.takeoff.entries[twin].standing() == [(ann, 13)]
  b.remove(twin)
  expect b.saved.takeoff.entries[twin].standing() == [] and b.saved.takeoff.own_quantity(wall) == 13
}
