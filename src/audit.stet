// A central record of what the estimators entered, which no laptop could keep. It never sees a
// message or a merge, so it can say what every laptop ought to hold once the network has settled.
import ./cluster { Edit }
import ./entry { NodeId, Quantity }
import ./network { Network }
import ./takeoff { Item, Kind, Takeoff }

data Measurement { author: NodeId, revision: Int, quantity: Quantity }

data Expected {
  entered: List<Measurement> = [],
  standing: List<Measurement> = [],  // those that no edit has replaced
  is_removed: Bool = false,
}

pub type Audit { items: Map<Item, Expected> }

pub table Violation | message: Str {
  disagreement      | "the laptops have different takeoffs"
  wrong_items       | "an item is missing, or is there more than once"
  wrong_removal     | "a removed item came back, or one was lost that nobody removed"
  wrong_measurement | "a measurement was wiped out, or one that was replaced came back"
  wrong_total       | "a total doesn't count each item once"
  wrong_revision    | "a measurement has the wrong number of revisions behind it"
}

pub fn Audit.new() -> Audit { Audit { items: Map() } }

// Makes an edit, and notes it. The edit replaces just the measurements that its laptop was showing.
// The laptop only says which of the entered ones those were, and the audit numbers the new one.
pub fn Audit.enter(edit self, edit network: Network, id: NodeId, change: Edit) -> Item {
  showing = if change is :correct(item, _) | :remove(item) { shown(network, id, item) } else { [] }
  item = network.enter(id, change)
  edit expected = @items.get_or_insert(item, Expected {})
  seen = expected.entered.filter(measurement => showing.has(measurement))
  expected.standing.retain(measurement => not seen.has(measurement))
  match change {
    :add(_, _, quantity) | :correct(_, quantity) => {
      revision = 1 + (seen.map(it => it.revision).max() else 0)
      measurement = Measurement { author: id, revision, quantity }
      expected.entered.push(measurement)
      expected.standing.push(measurement)
    }
    :remove(_) => expected.is_removed = true
  }

  item
}

fn shown(network: Network, id: NodeId, item: Item) -> List<Measurement> {
  entry = network.cluster.nodes[id].saved.takeoff.entries.get(item) else return []
  entry.readings.filter_map((author, reading) => {
    if reading.is_replaced { return none }
    Measurement { author, revision: reading.revision, quantity: reading.quantity }
  })
}

// Fails with a Violation unless every laptop holds exactly what was entered.
pub fn Audit.check(self, network: Network) {
  takeoff = network.cluster.nodes[0].saved.takeoff
  if network.cluster.nodes.any(node => node.saved.takeoff != takeoff) {
    fail Violation.disagreement
  }

  @check_copy(takeoff)
}

fn Audit.check_copy(self, takeoff: Takeoff) {
  if takeoff.entries.size != @items.size { fail Violation.wrong_items }
  var totals = List.filled(Kind.all.size, i128(0))
  for item, expected in @items {
    entry = takeoff.entries.get(item) else fail Violation.wrong_items
    if entry.is_removed != expected.is_removed { fail Violation.wrong_removal }
    standing = expected.standing.map(it => (it.author, it.quantity)).sorted()
    if entry.standing() != standing { fail Violation.wrong_measurement }
    if not expected.is_removed
        and expected.standing.max_by(it => (it.revision, it.quantity)) is some(winner) {
      totals[Int(item.kind)] += winner.quantity.units
    }
  }

  if totals != Kind.all.map(kind => takeoff.total(kind)) { fail Violation.wrong_total }

  // A wrong revision that changes no total today could still decide a later conflict.
  for item, expected in @items {
    readings = takeoff.entries[item].readings
    if expected.standing.any(it => readings[it.author].revision != it.revision) {
      fail Violation.wrong_revision
    }
  }
}
