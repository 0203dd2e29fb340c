// Words for what the laptops hold and send. In each function, `names` has the name of every laptop.
import unicode
import ./entry { Entry, Quantity }
import ./network { Event, Network }
import ./takeoff { Item, Kind, Takeoff }

// An id that's the same on every laptop, such as @ann.2 for the second item that ann added.
pub fn item_id(names: [Text], item: Item) -> Text { "@{names[item.author]}.{item.number}" }

// Each laptop's takeoff. Laptops that have the same one share a listing.
pub fn takeoffs(names: [Text], network: Network) -> Text {
  nodes = network.cluster.nodes
  var lines = List<Text>()
  for id, node in nodes {
    if nodes[..id].any(earlier => earlier.saved.takeoff == node.saved.takeoff) { continue }
    holders = nodes.filter_map(other => {
      if other.saved.takeoff == node.saved.takeoff {
        heading(names, network, other.id)
      } else {
        none
      }
    })

    lines.push("{holders.join(", ")}:")
    for line in listing(names, node.saved.takeoff).lines() { lines.push("  {line}") }
    lines.push("  {totals(node.saved.takeoff)}")
  }

  lines.join("\n")
}

fn heading(names: [Text], network: Network, id: Int) -> Text {
  laptop = network.laptops[id]
  names[id]
    + if not laptop.is_running {
      " (crashed)"
    } else if laptop.is_online {
      ""
    } else {
      " (offline)"
    }
}

pub fn totals(takeoff: Takeoff) -> Text {
  "totals: " + Kind.all.map(kind => "{kind.name} {thousandths(takeoff.total(kind))}").join(", ")
}

// A removed item is only listed while something is set aside on it.
pub fn is_listed(entry: Entry) -> Bool { not entry.is_removed or not entry.standing().is_empty() }

// The parts of a counted item, in the report's order, or one removed item. Only a counted item has
// likenesses, and it has each just once.
data Row { items: List<Item>, likenesses: List<(Text, Kind)> }

fn rows(takeoff: Takeoff) -> List<Row> {
  var found = List<Row>(), later_parts = Set<Item>()
  for item in takeoff.entries.keys().sorted_by(item => item.place()) {
    entry = takeoff.entries[item]
    if not is_listed(entry) or later_parts.has(item) { continue }
    if entry.is_removed {
      found.push(Row { items: [item], likenesses: [] })
      continue
    }

    parts = takeoff.parts(item)
    later_parts.extend(parts[1..])
    var likenesses = parts.map(part => likeness(part))
    likenesses.sort_by(((name, _)) => name[..])
    likenesses.dedup()
    found.push(Row { items: parts, likenesses })
  }

  found
}

fn listing(names: [Text], takeoff: Takeoff) -> Text {
  listed = rows(takeoff)
  var namesakes = Map<(Text, Kind), Int>()
  for row in listed {
    for key in row.likenesses { namesakes.increment(key) }
  }

  var lines = List<List<Text>>()
  for row in take listed {
    first = row.items[0]
    counted = takeoff.own_quantity(takeoff.counting_part(row.items))
    amount = counted.map(it => quantity(it)) else "removed"
    var cells: List<Text> = [item_id(names, first), first.kind.name, first.name, amount]
    var remarks = List<Text>()
    if disagreement(names, takeoff, row.items, counted) is some(remark) { remarks.push(remark) }
    if row.items.size > 1 {
      others = row.items[1..].map(part => "{item_id(names, part)} {part.name}")
      remarks.push("combined with {others.join(", ")}")
    }

    if row.likenesses.any(key => namesakes[key] > 1) { remarks.push("same name as another item") }
    if not remarks.is_empty() { cells.push(remarks.join("; ")) }
    lines.push(cells)
  }

  unicode.format_table(lines, [:left, :left, :left, :right])
}

// What two items share if an estimator could take them for the same thing, however each was typed.
fn likeness(item: Item) -> (Text, Kind) { (name_likeness(item.name), item.kind) }

// What two names share if they're alike.
pub fn name_likeness(name: Str) -> Text {
  if name.is_ascii() { return unicode.name_key(name) }  // No ASCII character is ignorable.
  unicode.name_key(unicode.split_where(name, c => unicode.is_default_ignorable(c)).join(""))
}

// Lists the measurements that an estimator should look at, since not all of them count.
fn disagreement(names: [Text], takeoff: Takeoff, items: [Item], counted: Quantity?) -> Text? {
  var standing = items.flat_map(item => takeoff.entries[item].standing())
  if standing.all(((_, measured)) => measured == counted) { return none }
  standing.sort()
  standing.dedup()
  measurements = standing.map(((author, measured)) => "{names[author]} {quantity(measured)}")
  (if counted is none { "set aside: " } else { "conflict: " }) + measurements.join(", ")
}

fn quantity(value: Quantity) -> Text { thousandths(value.units) }

fn thousandths(units: i128) -> Text {
  "{units / 1000}.{Int(units % 1000).zero_pad(3)}".without_trailing_zeros()
}

// One line of the trace.
pub fn event(names: [Text], happened: Event) -> Text {
  packet = happened.packet
  message = match packet.message {
    :range(range) if range.after == range.through => "empty range at {range.through}"
    :range(range) => "range {range.after + 1}..{range.through}, {contents(range.changes)}"
    :acknowledgment(through) => "acknowledges {through}"
    :repair_request => "found a gap, asks for repair"
    :full_copy(full) => "full copy at {full.through}, {contents(full.takeoff)}"
  }

  "tick {happened.tick}: {names[packet.sender]} -> {names[packet.receiver]}: {message} ({happened.fate.text})"
}

fn contents(takeoff: Takeoff) -> Text {
  items = takeoff.entries.size.with_noun("item", "items")
  ties = takeoff.ties.statuses.size
  if ties == 0 { items } else { "{items}, {ties.with_noun("tie", "ties")}" }
}

// What happened on the network in a whole run.
pub fn traffic(network: Network) -> Text {
  counts = network.counts
  [
    "ticks: {network.now}",
    "sent: ranges {counts.ranges}, acknowledgments {counts.acknowledgments}, "
      + "repair requests {counts.repair_requests}, full copies {counts.full_copies}",
    "faults: lost {counts.lost}, repeated {counts.repeated}, crashes {counts.crashes}",
  ].join("\n")
}
