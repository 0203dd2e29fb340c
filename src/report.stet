// Words for what the laptops hold and send. In each function, `names` has the name of every laptop.
import unicode
import ./entry { Entry, Quantity }
import ./network { Event, Network }
import ./takeoff { Item, Kind, Takeoff }

// An id that's the same on every laptop, such as @ann.2 for the second item that ann added.
pub fn item_id(names: [Text], item: Item) -> Text { "@{names[item.author]}.{item.number}" }

// Each laptop's takeoff. Laptops that have the same one share a listing.
pub fn takeoffs(names: [Text], network: Network) -> Text {
  nodes = network.cluster.nodes
  var lines = List<Text>()
  for id, node in nodes {
    if nodes[..id].any(earlier => earlier.saved.takeoff == node.saved.takeoff) { continue }
    holders = nodes.filter_map(other => {
      if other.saved.takeoff == node.saved.takeoff {
        heading(names, network, other.id)
      } else {
        none
      }
    })

    lines.push("{holders.join(", ")}:")
    for line in listing(names, node.saved.takeoff).lines() { lines.push("  {line}") }
    lines.push("  {totals(node.saved.takeoff)}")
  }

  lines.join("\n")
}

fn heading(names: [Text], network: Network, id: Int) -> Text {
  laptop = network.laptops[id]
  names[id]
    + if not laptop.is_running {
      " (crashed)"
    } else if laptop.is_online {
      ""
    } else {
      " (offline)"
    }
}

pub fn totals(takeoff: Takeoff) -> Text {
  "totals: " + Kind.all.map(kind => "{kind.name} {thousandths(takeoff.total(kind))}").join(", ")
}

// A removed item is only listed while something is set aside on it.
pub fn is_listed(entry: Entry) -> Bool { not entry.is_removed or not entry.standing().is_empty() }

fn listing(names: [Text], takeoff: Takeoff) -> Text {
  var namesakes = Map<(Text, Kind), Int>()
  for item, entry in takeoff.entries {
    if not entry.is_removed { namesakes.increment(likeness(item)) }
  }

  var rows = List<List<Text>>()
  for item in takeoff.entries.keys().sorted_by(item => (item.author, item.number)) {
    entry = takeoff.entries[item]
    if not is_listed(entry) { continue }
    amount = entry.counted().map(it => quantity(it)) else "removed"
    var row: List<Text> = [item_id(names, item), item.kind.name, item.name, amount]
    var remarks = List<Text>()
    if disagreement(names, entry) is some(remark) { remarks.push(remark) }
    if not entry.is_removed and namesakes[likeness(item)] > 1 {
      remarks.push("same name as another item")
    }

    if not remarks.is_empty() { row.push(remarks.join("; ")) }
    rows.push(row)
  }

  unicode.format_table(rows, [:left, :left, :left, :right])
}

// What two items share if an estimator could take them for the same thing, however each was typed.
fn likeness(item: Item) -> (Text, Kind) {
  visible = unicode.split_where(item.name, c => unicode.is_default_ignorable(c)).join("")
  (unicode.name_key(visible), item.kind)
}

// Lists the measurements that an estimator should look at, since not all of them count.
fn disagreement(names: [Text], entry: Entry) -> Text? {
  standing = entry.standing()
  if standing.all(((_, measured)) => measured == entry.counted()) { return none }
  measurements = standing.map(((author, measured)) => "{names[author]} {quantity(measured)}")
  (if entry.is_removed { "set aside: " } else { "conflict: " }) + measurements.join(", ")
}

fn quantity(value: Quantity) -> Text { thousandths(value.units) }

fn thousandths(units: i128) -> Text {
  "{units / 1000}.{Int(units % 1000).zero_pad(3)}".without_trailing_zeros()
}

// One line of the trace.
pub fn event(names: [Text], happened: Event) -> Text {
  packet = happened.packet
  message = match packet.message {
    :range(range) if range.after == range.through => "empty range at {range.through}"
    :range(range) => "range {range.after + 1}..{range.through}, {item_count(range.changes)}"
    :acknowledgment(through) => "acknowledges {through}"
    :repair_request => "found a gap, asks for repair"
    :full_copy(full) => "full copy at {full.through}, {item_count(full.takeoff)}"
  }

  "tick {happened.tick}: {names[packet.sender]} -> {names[packet.receiver]}: {message} ({happened.fate.text})"
}

fn item_count(takeoff: Takeoff) -> Text { takeoff.entries.size.with_noun("item", "items") }

// What happened on the network in a whole run.
pub fn traffic(network: Network) -> Text {
  counts = network.counts
  [
    "ticks: {network.now}",
    "sent: ranges {counts.ranges}, acknowledgments {counts.acknowledgments}, "
      + "repair requests {counts.repair_requests}, full copies {counts.full_copies}",
    "faults: lost {counts.lost}, repeated {counts.repeated}, crashes {counts.crashes}",
  ].join("\n")
}
