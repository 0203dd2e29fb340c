// One copy of the takeoff. A range of changes is a takeoff too, with only the items and ties that
// changed, so ranges and full copies are merged by the same rule.
part proofs/takeoff

import ./entry { Entry, NodeId, Quantity, Reading }
import ./ties { Status, Tie, Ties, connects_to_itself, group_is_shared }

pub type Kind = length | area | count

// An item's identity, which is fixed when it's added. Its author numbers it, so no two additions
// are the same item, whatever they're called.
pub data Item { author: NodeId, number: Int, name: Text, kind: Kind }

pub spec fn Item.has_id_of(self, other: Item) -> Bool {
  @author == other.author and @number == other.number
}

// Where the item comes in the report's order.
pub fn Item.place(self) -> (NodeId, Int) { (@author, @number) }

// What `show` lists as one item: all the parts of a counted one, or a removed one by itself. The
// row goes by the id and the name of the first.
pub type Row = List<Item>

// A removed item keeps its entry for good, so that no old copy can bring it back.
pub type Takeoff { pub readonly entries: Map<Item, Entry>, pub readonly ties: Ties }

pub fn Takeoff.new() -> Takeoff {
  claim result.entries.is_empty() and result.ties.statuses.is_empty()

  Takeoff { entries: Map(), ties: Ties() }
}

// Whether this copy knows all that `entry` says about the item.
pub spec fn Takeoff.knows(self, item: Item, entry: Entry) -> Bool {
  @entries.get(item) is some(mine) and mine.includes(entry)
}

pub spec fn Takeoff.includes(self, other: Takeoff) -> Bool {
  @ties.includes(other.ties) and every item, entry in other.entries { @knows(item, entry) }
}

pub spec fn Takeoff.agrees_with(self, other: Takeoff) -> Bool {
  (every kind: Kind { @exact_total(kind) == other.exact_total(kind) })
    and (every tie: Tie { @ties.statuses.get(tie) == other.ties.statuses.get(tie) })
    and every item: Item {
      @own_quantity(item) == other.own_quantity(item)
        and every author: NodeId { @reading(item, author) == other.reading(item, author) }
    }
}

// Whether each item and tie here is just as the larger copy has it.
pub spec fn Takeoff.is_excerpt_of(self, whole: Takeoff) -> Bool {
  (every item, entry in @entries { identical(whole.entries.get(item), some(entry)) })
    and every tie, status in @ties.statuses { whole.ties.statuses.get(tie) == status }
}

// Whether the two copies are the same, apart from one item.
pub spec fn Takeoff.differs_only_at(self, earlier: Takeoff, item: Item) -> Bool {
  identical(@ties, earlier.ties) and every other: Item {
    other == item or identical(@entries.get(other), earlier.entries.get(other))
  }
}

// Whether this is the earlier copy with each part of the item corrected, and nothing else changed.
pub spec fn Takeoff.is_correction_of(
  self,
  earlier: Takeoff,
  item: Item,
  author: NodeId,
  quantity: Quantity,
) -> Bool {
  @differs_only_within(earlier, item) and every part, before in earlier.entries {
    if earlier.is_part(part, item) {
      @entries.get(part) is some(entry) and entry.is_correction_of(before, author, quantity)
    }
  }
}

pub spec fn Takeoff.is_removal_of(self, earlier: Takeoff, item: Item) -> Bool {
  @differs_only_at(earlier, item)
    and earlier.entries.get(item) is some(before)
    and @entries.get(item) is some(entry)
    and entry.is_removal_of(before)
}

// Whether the two copies are the same, apart from the item's parts.
pub spec fn Takeoff.differs_only_within(self, earlier: Takeoff, item: Item) -> Bool {
  identical(@ties, earlier.ties) and every other: Item {
    earlier.is_part(other, item) or identical(@entries.get(other), earlier.entries.get(other))
  }
}

// Whether this is the earlier copy with one new tie, and every measurement and removal as it was.
pub spec fn Takeoff.is_combining_of(self, earlier: Takeoff, tie: Tie) -> Bool {
  identical(@entries, earlier.entries)
    and not earlier.ties.statuses.has(tie)
    and @ties.has_set(earlier.ties, tie, :holds)
}

// Whether this is the earlier copy with the ties in the item undone, and nothing else changed.
pub spec fn Takeoff.is_separating_of(self, earlier: Takeoff, item: Item) -> Bool {
  identical(@entries, earlier.entries) and every tie: Tie {
    if earlier.ties.is_in_group(tie, item) {
      @ties.statuses.get(tie) == :undone
    } else {
      @ties.statuses.get(tie) == earlier.ties.statuses.get(tie)
    }
  }
}

pub spec fn Takeoff.has_removed(self, item: Item) -> Bool {
  @entries.get(item) is some(entry) and entry.is_removed
}

// Whether an item of this kind can have the quantity. A count is a whole number.
pub spec fn suits(kind: Kind, quantity: Quantity) -> Bool {
  kind != :count or quantity.units / 1000 * 1000 == quantity.units
}

pub spec fn Takeoff.can_correct(self, item: Item, quantity: Quantity) -> Bool {
  @entries.has(item) and not @has_removed(item) and suits(item.kind, quantity)
}

// A removed item can be removed again while it has a measurement that was set aside.
pub spec fn Takeoff.can_remove(self, item: Item) -> Bool {
  @entries.get(item) is some(entry)
    and (not entry.is_removed or any _, reading in entry.readings { not reading.is_replaced })
    and not @is_one_of_several_parts(item)
}

pub spec fn Takeoff.can_combine(self, first: Item, second: Item) -> Bool {
  @is_present(first)
    and @is_present(second)
    and first.kind == second.kind
    and not @ties.connects(first, second)
}

pub spec fn Takeoff.can_separate(self, item: Item) -> Bool { @is_one_of_several_parts(item) }

pub spec fn Takeoff.is_one_of_several_parts(self, item: Item) -> Bool {
  @is_present(item) and any other, _ in @entries { other != item and @is_part(other, item) }
}

// Whether it's one of the parts of the item's combined item.
pub spec fn Takeoff.is_part(self, part: Item, item: Item) -> Bool {
  @is_present(part) and @ties.connects(item, part)
}

// Whether this is the author's measurement of the item, and nobody has replaced it.
pub spec fn Takeoff.stands(self, item: Item, author: NodeId, reading: Reading) -> Bool {
  @entries.get(item) is some(entry)
    and entry.readings.get(author) == reading
    and not reading.is_replaced
}

// Whether this copy has heard that the measurement was corrected or removed.
pub spec fn Takeoff.is_past(self, item: Item, author: NodeId, reading: Reading) -> Bool {
  @entries.get(item) is some(entry)
    and entry.readings.get(author) is some(later)
    and later.is_after(reading)
}

// Whether every reading, removal and tie here comes from one of the two copies, and the items that
// `other` lacks are just as they were.
pub spec fn Takeoff.only_gains(self, earlier: Takeoff, other: Takeoff) -> Bool {
  @ties.only_gains(earlier.ties, other.ties) and every item, entry in @entries {
    (other.entries.has(item) or identical(earlier.entries.get(item), some(entry)))
      and (not entry.is_removed or earlier.has_removed(item) or other.has_removed(item))
      and every author, reading in entry.readings {
        earlier.reading(item, author) == reading or other.reading(item, author) == reading
      }
  }
}

pub spec fn Takeoff.reading(self, item: Item, author: NodeId) -> Reading? {
  entry = @entries.get(item) else return none
  entry.readings.get(author)
}

// The item's quantity by itself, or none if it's unknown or removed.
pub fn Takeoff.own_quantity(self, item: Item) -> Quantity? {
  (try @entries.get(item)).own_quantity()
}

// Whether this copy has the item, and hasn't heard that it was removed.
pub fn Takeoff.is_present(self, item: Item) -> Bool {
  @entries.get(item) is some(entry) and not entry.is_removed
}

// The parts of the item's combined item, in the report's order. An ordinary item is its only part.
// A removed item isn't a part, but still ties the others together.
pub fn Takeoff.parts(self, item: Item) -> List<Item> {
  claim every part: Item { result.has(part) == @is_part(part, item) }
  claim result.all_distinct(part => part)

  if not @ties.is_tied(item) {
    return if @is_present(item) { [item] } else { [] }
  }

  @ties.group(item).keys().filter(member => @is_present(member)).sorted_by(part => part.place())
}

pub fn Takeoff.is_combined(self, item: Item) -> Bool {
  claim result == @is_one_of_several_parts(item)

  if not @ties.is_tied(item) or not @is_present(item) { return false }
  parts = @parts(item)
  proof connects_to_itself(@ties, item)
  if parts.size < 2 { return false }
  prove parts[0] != parts[1] and parts.has(parts[0]) and parts.has(parts[1])
  true
}

pub fn Takeoff.row_of(self, item: Item) -> Row {
  claim every other: Item {
    result.has(other) == if @is_present(item) { @is_part(other, item) } else { other == item }
  }

  claim result.all_distinct(other => other)

  if @ties.is_tied(item) and @is_present(item) { @parts(item) } else { [item] }
}

// The rows that these distinct items are in, in the report's order.
pub fn Takeoff.rows_of(self, items: [Item]) -> List<Row> {
  var rows = List<Row>(), parts_seen = Set<Item>()
  for item in items {
    if parts_seen.has(item) { continue }
    row = @row_of(item)
    if row.size > 1 { parts_seen.extend(row) }
    rows.push(row)
  }

  rows.sort_by(row => row[0].place())
  rows
}

// All that `show` lists.
pub fn Takeoff.rows(self) -> List<Row> {
  @rows_of(@entries.filter_map((item, entry) => if entry.is_listed() { copy item } else { none }))
}

// The part whose measurement counts for them all.
pub fn Takeoff.counting_part(self, parts: [Item]) -> Item {
  require not parts.is_empty()
  claim parts.has(result) and every part in parts { not @ranks_above(part, result) }

  var best = 0
  for at in 1..parts.size {
    if @outranks(parts[at], parts[best]) { best = at }
  }

  parts[best]
}

// The most revisions win, and then the larger quantity. Ids only decide between equal measurements.
fn Takeoff.outranks(self, part: Item, other: Item) -> Bool {
  claim result == @ranks_above(part, other)

  mine = @entries[part].latest()
  theirs = @entries[other].latest()
  if mine.revision != theirs.revision { return mine.revision > theirs.revision }
  if mine.quantity != theirs.quantity { return mine.quantity > theirs.quantity }
  part.place() < other.place()
}

pub spec fn Takeoff.ranks_above(self, part: Item, other: Item) -> Bool {
  mine = @entries.get(part)?.latest() else return false
  theirs = @entries.get(other)?.latest() else return false
  (mine.revision, mine.quantity.units, other.author, other.number)
    > (theirs.revision, theirs.quantity.units, part.author, part.number)
}

// Whether another part counts for this one.
pub spec fn Takeoff.is_outranked(self, item: Item) -> Bool {
  @is_present(item)
    and any part, _ in @entries { @is_part(part, item) and @ranks_above(part, item) }
}

// The parts that a total leaves out.
fn Takeoff.outranked_parts(self) -> Set<Item> {
  claim every item: Item { result.has(item) == @is_outranked(item) }

  var seen = Set<Item>(), outranked = Set<Item>()
  tied = @ties.tied_items()
  for at, item in tied {
    invariant every other: Item {
      outranked.has(other) == (seen.has(other) and @is_outranked(other))
    }

    invariant every done in tied[..at] { seen.has(done) or not @is_present(done) }

    if seen.has(item) or not @is_present(item) { continue }
    parts = @parts(item)
    best = @counting_part(parts)
    proof connects_to_itself(@ties, item)
    proof best_outranks_the_rest(self, item, best)
    seen.extend(parts)
    outranked.extend(parts.filter(part => @outranks(best, part)))
  }

  prove every item: Item {
    if @is_outranked(item) { tied.has(item) }
  } by {
    _ = @ties.is_tied(item)
  }

  outranked
}

pub spec fn Takeoff.exact_total(self, kind: Kind) -> Int {
  @entries.entry_list().sum(it => {
    if it.key.kind == kind and not @is_outranked(it.key) {
      it.value.own_quantity()?.units else 0
    } else {
      0
    }
  })
}

// The sum of the items of one kind, in thousandths, with each combined item once. It may be too
// large for a Quantity.
pub fn Takeoff.total(self, kind: Kind) -> i128 {
  claim result == @exact_total(kind)

  outranked = @outranked_parts()
  var total: i128 = 0
  for item, entry in @entries {
    if item.kind == kind and not outranked.has(item) and entry.own_quantity() is some(quantity) {
      total += quantity.units
    }
  }

  total
}

pub spec fn Takeoff.has_unique_ids(self) -> Bool {
  every a, _ in @entries, b, _ in @entries { a == b or not a.has_id_of(b) }
}

// The total of its kind has exactly one part of a combined item, which is the one that the report
// takes its quantity from. No part has a measurement with more revisions, or as many and larger.
pub proof fn one_part_counts(takeoff: Takeoff, item: Item, best: Item) {
  require takeoff.is_present(item), takeoff.has_unique_ids()
  require best == takeoff.counting_part(takeoff.parts(item))
  claim takeoff.is_part(best, item) and best.kind == item.kind
  claim every part: Item {
    if takeoff.is_part(part, item) { takeoff.is_outranked(part) == (part != best) }
  }

  claim any _, chosen in takeoff.entries[best].readings {
    takeoff.own_quantity(best) == chosen.quantity and every part, entry in takeoff.entries {
      if takeoff.is_part(part, item) {
        every _, other in entry.readings {
          other.revision < chosen.revision
            or (other.revision == chosen.revision and other.quantity <= chosen.quantity)
        }
      }
    }
  }

  group_is_shared(takeoff.ties, item, best)
  best_outranks_the_rest(takeoff, item, best)
}

// Takes in what `entry` says about the item, and returns whether any of it was new. Every change
// to an entry comes through here.
pub fn Takeoff.merge(edit self, item: Item, entry: Entry) -> Bool {
  claim @includes(old self) and @knows(item, entry)
  claim result == not (old self).knows(item, entry)
  claim result or identical(self, old self)
  claim @differs_only_at(old self, item)
  claim (old @entries).has(item) or identical(@entries.get(item), some(entry))
  claim @has_removed(item) == ((old self).has_removed(item) or entry.is_removed)
  claim every author, reading in @entries[item].readings {
    entry.readings.get(author) == reading
      or ((old @entries).get(item) is some(before) and before.readings.get(author) == reading)
  }

  claim if not (old @entries).has(item) or entry.includes((old @entries)[item]) {
    @own_quantity(item) == entry.own_quantity()
      and every author: NodeId { @reading(item, author) == entry.readings.get(author) }
  }

  if edit @entries.get(item) is some(mine) { return mine.merge(entry) }
  @entries[item] = entry
  true
}

// Takes in a tie's status, and returns whether it was new. Every change to a tie comes through
// here.
pub fn Takeoff.merge_tie(edit self, tie: Tie, status: Status) -> Bool {
  claim identical(@entries, old @entries)
  claim result == not (old @ties).has_reached(tie, status)
  claim if result { @ties.has_set(old @ties, tie, status) } else { identical(self, old self) }

  @ties.merge(tie, status)
}
