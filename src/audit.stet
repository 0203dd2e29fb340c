// A central record of what the estimators entered, which no laptop could keep. It never sees a
// message or a merge, so it can say what every laptop ought to hold once the network has settled.
import ./cluster { Edit }
import ./entry { NodeId, Quantity }
import ./network { Network }
import ./takeoff { Item, Kind, Takeoff }
import ./ties { Status, Tie }

data Measurement { author: NodeId, revision: Int, quantity: Quantity }

data Expected {
  entered: List<Measurement> = [],
  standing: List<Measurement> = [],  // those that no edit has replaced
  is_removed: Bool = false,
  ties: List<Tie> = [],  // all that were ever made to the item
}

pub type Audit { items: Map<Item, Expected>, ties: Map<Tie, Status> }

pub table Violation | message: Str {
  disagreement      | "the laptops have different takeoffs"
  wrong_items       | "an item is missing, or is there more than once"
  wrong_removal     | "a removed item came back, or one was lost that nobody removed"
  wrong_measurement | "a measurement was wiped out, or one that was replaced came back"
  wrong_total       | "a total doesn't count each item once"
  wrong_revision    | "a measurement has the wrong number of revisions behind it"
  wrong_tie         | "a tie was lost or made up, or one that was undone came back"
}

pub fn Audit.new() -> Audit { Audit { items: Map(), ties: Map() } }

// Makes an edit, and notes it. The laptop only says which of the entered measurements, removals and
// ties it was showing. The audit works out what the edit reaches, and numbers each new measurement.
pub fn Audit.enter(edit self, edit network: Network, id: NodeId, change: Edit) -> Item {
  // What the edit replaces has to be read before it's made.
  takeoff = network.cluster.nodes[id].saved.takeoff
  parts = if change is :correct(item, _) { @parts(takeoff, item) } else { [] }
  corrected = parts.map(part => (part, shown(takeoff, part)))
  removed = if change is :remove(item) { shown(takeoff, item) } else { [] }
  undone = if change is :separate(item) { @ties_shown(takeoff, item) } else { [] }

  item = network.enter(id, change)
  match change {
    :add(_, _, quantity) => @expected(item).measure(id, quantity, [])
    :correct(_, quantity) => for (part, showing) in corrected {
      @expected(part).measure(id, quantity, showing)
    }
    :remove(_) => @expected(item).remove(removed)
    :combine(first, second) => {
      number = network.cluster.nodes[id].saved.latest_change
      tie = Tie { author: id, number, first, second }
      @ties[tie] = :holds
      for end in [first, second] { @expected(end).ties.push(tie) }
    }
    :separate(_) => for tie in undone { @ties[tie] = :undone }
  }

  item
}

fn Audit.expected(edit self, item: Item) -> edit Expected {
  @items.get_or_insert(item, Expected {})
}

// A measurement replaces just those that its laptop was showing, and so does a removal.
fn Expected.measure(edit self, author: NodeId, quantity: Quantity, showing: [Measurement]) {
  seen = @entered.filter(measurement => showing.has(measurement))
  revision = 1 + (seen.map(it => it.revision).max() else 0)
  measurement = Measurement { author, revision, quantity }
  @standing.retain(it => not seen.has(it))
  @entered.push(measurement)
  @standing.push(measurement)
}

fn Expected.remove(edit self, showing: [Measurement]) {
  @standing.retain(it => not showing.has(it))
  @is_removed = true
}

fn shown(takeoff: Takeoff, item: Item) -> List<Measurement> {
  entry = takeoff.entries.get(item) else return []
  entry.readings.filter_map((author, reading) => {
    if reading.is_replaced { return none }
    Measurement { author, revision: reading.revision, quantity: reading.quantity }
  })
}

// The items that a correction reaches, on a laptop that has this copy.
fn Audit.parts(self, takeoff: Takeoff, item: Item) -> List<Item> {
  @group(item, takeoff.ties.statuses).filter(member => takeoff.is_present(member))
}

fn Audit.ties_shown(self, takeoff: Takeoff, item: Item) -> List<Tie> {
  statuses = takeoff.ties.statuses
  @group(item, statuses).flat_map(member => @ties_on(member, statuses))
}

// The item and all that it's tied to, by the entered ties that hold according to `statuses`.
fn Audit.group(self, item: Item, statuses: Map<Tie, Status>) -> List<Item> {
  var group = Set<Item>(), pending: List<Item> = [item]
  while pending.pop() is some(member) {
    if not group.add(member) { continue }
    for tie in @ties_on(member, statuses) { pending.extend([tie.first, tie.second]) }
  }

  group.into_list()
}

fn Audit.ties_on(self, item: Item, statuses: Map<Tie, Status>) -> List<Tie> {
  expected = @items.get(item) else return []
  expected.ties.filter(tie => statuses.get(tie) == :holds)
}

// Fails with a Violation unless every laptop holds exactly what was entered.
pub fn Audit.check(self, network: Network) {
  takeoff = network.cluster.nodes[0].saved.takeoff
  if network.cluster.nodes.any(node => node.saved.takeoff != takeoff) {
    fail Violation.disagreement
  }

  @check_copy(takeoff)
}

fn Audit.check_copy(self, takeoff: Takeoff) {
  if takeoff.entries.size != @items.size { fail Violation.wrong_items }
  for item, expected in @items {
    entry = takeoff.entries.get(item) else fail Violation.wrong_items
    if entry.is_removed != expected.is_removed { fail Violation.wrong_removal }
    standing = expected.standing.map(it => (it.author, it.quantity)).sorted()
    if entry.standing() != standing { fail Violation.wrong_measurement }
  }

  if takeoff.ties.statuses != @ties { fail Violation.wrong_tie }
  if @totals() != Kind.all.map(kind => takeoff.total(kind)) { fail Violation.wrong_total }

  // A wrong revision that changes no total today could still decide a later conflict.
  for item, expected in @items {
    readings = takeoff.entries[item].readings
    if expected.standing.any(it => readings[it.author].revision != it.revision) {
      fail Violation.wrong_revision
    }
  }
}

// The total of each kind, in which each group of tied items counts once.
fn Audit.totals(self) -> List<i128> {
  var totals = List.filled(Kind.all.size, i128(0)), seen = Set<Item>()
  for item, _ in @items {
    if seen.has(item) { continue }
    group = @group(item, @ties)
    seen.extend(group)
    parts = group.filter(member => not @items[member].is_removed)
    standing = parts.flat_map(part => @items[part].standing)
    if standing.max_by(it => (it.revision, it.quantity)) is some(winner) {
      totals[Int(item.kind)] += winner.quantity.units
    }
  }

  totals
}
