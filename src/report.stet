// Words for what the laptops hold and send. In each function, `names` has the name of every laptop.
import unicode
import ./entry { Quantity }
import ./likeness { name_likeness }
import ./network { Event, Network }
import ./takeoff { Item, Kind, Row, Takeoff }

// An id that's the same on every laptop, such as @ann.2 for the second item that ann added.
pub fn item_id(names: [Text], item: Item) -> Text { "@{names[item.author]}.{item.number}" }

pub fn item_ids(names: [Text], items: [Item]) -> Text {
  items.map(item => item_id(names, item)).join(", ")
}

// Each laptop's takeoff. Laptops that have the same one share a listing.
pub fn takeoffs(names: [Text], network: Network) -> Text {
  nodes = network.cluster.nodes
  var lines = List<Text>()
  for id, node in nodes {
    if nodes[..id].any(earlier => earlier.saved.takeoff == node.saved.takeoff) { continue }
    holders = nodes.filter_map(other => {
      if other.saved.takeoff == node.saved.takeoff {
        heading(names, network, other.id)
      } else {
        none
      }
    })

    lines.push("{holders.join(", ")}:")
    for line in listing(names, node.saved.takeoff).lines() { lines.push("  {line}") }
    lines.push("  {totals(node.saved.takeoff)}")
  }

  lines.join("\n")
}

fn heading(names: [Text], network: Network, id: Int) -> Text {
  laptop = network.laptops[id]
  names[id]
    + if not laptop.is_running {
      " (crashed)"
    } else if laptop.is_online {
      ""
    } else {
      " (offline)"
    }
}

pub fn totals(takeoff: Takeoff) -> Text {
  "totals: " + Kind.all.map(kind => "{kind.name} {thousandths(takeoff.total(kind))}").join(", ")
}

// What two rows share if they're marked as having the same name.
type Likeness = (Text, Kind)

// Only a counted item has likenesses, and it has each just once.
fn likenesses(takeoff: Takeoff, row: Row) -> List<Likeness> {
  if not takeoff.is_present(row[0]) { return [] }
  var found = row.map(part => (name_likeness(part.name), part.kind))
  found.sort_by(((name, _)) => name[..])
  found.dedup()
  found
}

fn listing(names: [Text], takeoff: Takeoff) -> Text {
  var rows = List<(Row, List<Likeness>)>(), row_counts = Map<Likeness, Int>()
  for row in take takeoff.rows() {
    keys = likenesses(takeoff, row)
    for key in keys { row_counts.increment(key) }
    rows.push((row, keys))
  }

  var lines = List<List<Text>>()
  for (row, keys) in take rows {
    first = row[0]
    counted = takeoff.own_quantity(takeoff.counting_part(row))
    amount = counted.map(it => quantity(it)) else "removed"
    var cells: List<Text> = [item_id(names, first), first.kind.name, first.name, amount]
    var remarks = List<Text>()
    if disagreement(names, takeoff, row, counted) is some(remark) { remarks.push(remark) }
    if row.size > 1 {
      others = row[1..].map(part => "{item_id(names, part)} {part.name}")
      remarks.push("combined with {others.join(", ")}")
    }

    if keys.any(key => row_counts[key] > 1) { remarks.push("same name as another item") }
    if not remarks.is_empty() { cells.push(remarks.join("; ")) }
    lines.push(cells)
  }

  unicode.format_table(lines, [:left, :left, :left, :right])
}

// Lists the measurements that an estimator should look at, since not all of them count.
fn disagreement(names: [Text], takeoff: Takeoff, items: [Item], counted: Quantity?) -> Text? {
  var standing = items.flat_map(item => takeoff.entries[item].standing())
  if standing.all(((_, measured)) => measured == counted) { return none }
  standing.sort()
  standing.dedup()
  measurements = standing.map(((author, measured)) => "{names[author]} {quantity(measured)}")
  (if counted is none { "set aside: " } else { "conflict: " }) + measurements.join(", ")
}

fn quantity(value: Quantity) -> Text { thousandths(value.units) }

fn thousandths(units: i128) -> Text {
  "{units / 1000}.{Int(units % 1000).zero_pad(3)}".without_trailing_zeros()
}

// One line of the trace.
pub fn event(names: [Text], happened: Event) -> Text {
  packet = happened.packet
  message = match packet.message {
    :range(range) if range.after == range.through => "empty range at {range.through}"
    :range(range) => "range {range.after + 1}..{range.through}, {contents(range.changes)}"
    :acknowledgment(through) => "acknowledges {through}"
    :repair_request => "found a gap, asks for repair"
    :full_copy(full) => "full copy at {full.through}, {contents(full.takeoff)}"
  }

  "tick {happened.tick}: {names[packet.sender]} -> {names[packet.receiver]}: {message} ({happened.fate.text})"
}

fn contents(takeoff: Takeoff) -> Text {
  items = takeoff.entries.size.with_noun("item", "items")
  ties = takeoff.ties.statuses.size
  if ties == 0 { items } else { "{items}, {ties.with_noun("tie", "ties")}" }
}

// What happened on the network in a whole run.
pub fn traffic(network: Network) -> Text {
  counts = network.counts
  [
    "ticks: {network.now}",
    "sent: ranges {counts.ranges}, acknowledgments {counts.acknowledgments}, "
      + "repair requests {counts.repair_requests}, full copies {counts.full_copies}",
    "faults: lost {counts.lost}, repeated {counts.repeated}, crashes {counts.crashes}",
  ].join("\n")
}
