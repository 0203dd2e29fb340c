// What's known about one item of a takeoff, and how two copies of that are merged.
//
// An entry only moves forward: a reading gives way to a later one by the same estimator, or is
// marked as replaced, and a removal is final. So copies can be merged in any order, any number of
// times.

pub type NodeId = Size
pub type Thousandths = Decimal(3)
pub type Quantity = Thousandths where it >= 0

// One estimator's latest measurement of an item.
pub data Reading {
  revision: Int,  // one more than the highest that the estimator had seen for this item
  quantity: Quantity,
  is_replaced: Bool,  // someone who had seen it has corrected or removed the item
}

// Every field takes part in this order, so two readings only tie if they're equal.
pub fn Reading.is_after(self, other: Reading) -> Bool {
  claim if @revision != other.revision { result == (@revision > other.revision) }
  claim if @revision == other.revision and @quantity != other.quantity {
    result == (@quantity > other.quantity)
  }

  // Being replaced can't be undone.
  claim if @revision == other.revision and @quantity == other.quantity {
    result == (@is_replaced and not other.is_replaced)
  }

  if @revision != other.revision { return @revision > other.revision }
  if @quantity != other.quantity { return @quantity > other.quantity }
  @is_replaced and not other.is_replaced
}

pub spec fn Reading.as_entered(self) -> Reading { Reading { ..self, is_replaced: false } }
pub spec fn Reading.as_replaced(self) -> Reading { Reading { ..self, is_replaced: true } }

pub type Entry { pub readonly readings: Map<NodeId, Reading>, pub readonly is_removed: Bool }
  claim not @readings.is_empty()

pub fn Entry.new(author: NodeId, quantity: Quantity) -> Entry {
  claim result.is_addition(author, quantity)

  var readings = Map<NodeId, Reading>()
  readings[author] = Reading { revision: 1, quantity, is_replaced: false }
  Entry { readings, is_removed: false }
}

// Whether the entry has just its author's first measurement.
pub spec fn Entry.is_addition(self, author: NodeId, quantity: Quantity) -> Bool {
  not @is_removed
    and @stands(author, quantity)
    and every other, reading in @readings { other == author and reading.revision == 1 }
}

// Whether this is the author's measurement, and nobody has replaced it.
pub spec fn Entry.stands(self, author: NodeId, quantity: Quantity) -> Bool {
  @readings.get(author) is some(reading)
    and reading.quantity == quantity
    and not reading.is_replaced
}

// Whether this entry has the author's reading, or what has become of it since.
pub fn Entry.has_reached(self, author: NodeId, reading: Reading) -> Bool {
  claim result
    == (@readings.get(author) is some(mine) and (mine == reading or mine.is_after(reading)))

  @readings.get(author) is some(mine) and not reading.is_after(mine)
}

// Whether this entry knows all that the other does.
pub spec fn Entry.includes(self, other: Entry) -> Bool {
  (@is_removed or not other.is_removed)
    and every author, reading in other.readings { @has_reached(author, reading) }
}

// The item's quantity by itself, or none if it was removed. Of simultaneous corrections, it's the
// one with the most revisions behind it, and then the larger. If the item is combined, the totals
// may have another part's quantity in its place.
pub fn Entry.own_quantity(self) -> Quantity? {
  claim (result is none) == @is_removed
  claim if result is some(quantity) {
    any _, chosen in @readings {
      chosen.quantity == quantity and every _, other in @readings {
        other.revision < chosen.revision
          or (other.revision == chosen.revision and other.quantity <= quantity)
      }
    }
  }

  if @is_removed { none } else { @latest().quantity }
}

pub fn Entry.latest(self) -> Reading {
  claim any _, reading in @readings { reading == result }
  claim every _, reading in @readings { not reading.is_after(result) }

  var latest = @readings.value_at(0)
  for _, reading in @readings {
    if reading.is_after(latest) { latest = reading }
  }

  latest
}

// The measurements that nobody has replaced, in the order of their authors. An item has several
// after simultaneous corrections, and a removed one has those that its remover hadn't seen.
pub fn Entry.standing(self) -> List<(NodeId, Quantity)> {
  claim every author, reading in @readings {
    reading.is_replaced or result.has((author, reading.quantity))
  }

  claim every pair in result { @stands(pair.0, pair.1) }

  @readings
    .filter_map((author, reading) => if reading.is_replaced {
      none
    } else {
      (author, reading.quantity)
    })
    .sorted_by(((author, _)) => author)
}

// Whether `show` lists the item. A removed one is only listed while something is set aside on it.
pub fn Entry.is_listed(self) -> Bool { not @is_removed or not @standing().is_empty() }

// Whether this is the earlier entry with every measurement replaced, and the author's new one.
pub spec fn Entry.is_correction_of(
  self,
  earlier: Entry,
  author: NodeId,
  quantity: Quantity,
) -> Bool {
  not @is_removed
    and not earlier.is_removed
    and @stands(author, quantity)
    and (every _, reading in earlier.readings { reading.revision < @readings[author].revision })
    and (any _, reading in earlier.readings { reading.revision + 1 == @readings[author].revision })
    and every other: NodeId {
      other == author or @readings.get(other) == earlier.readings.get(other)?.as_replaced()
    }
}

pub spec fn Entry.is_removal_of(self, earlier: Entry) -> Bool {
  @is_removed and every author: NodeId {
    @readings.get(author) == earlier.readings.get(author)?.as_replaced()
  }
}

// Replaces every measurement that this entry holds with the author's new one.
pub fn Entry.correct(edit self, author: NodeId, quantity: Quantity) {
  require not @is_removed
  claim @includes(old self)
  claim @is_correction_of(old self, author, quantity) and @own_quantity() == quantity

  revision = @latest().revision + 1
  replace_all(edit @readings)
  @readings[author] = Reading { revision, quantity, is_replaced: false }
}

pub fn Entry.remove(edit self) {
  claim @includes(old self) and @is_removal_of(old self)

  replace_all(edit @readings)
  @is_removed = true
}

fn replace_all(edit readings: Map<NodeId, Reading>) {
  for _, edit reading in readings { reading.is_replaced = true }
}

// Takes in what the other copy knows, and returns whether any of it was new.
pub fn Entry.merge(edit self, other: Entry) -> Bool {
  claim @includes(old self) and @includes(other)
  claim result == not (old self).includes(other)
  claim result or identical(self, old self)

  // Nothing is made up.
  claim @is_removed == (old @is_removed or other.is_removed)
  claim every author, reading in @readings {
    (old @readings).get(author) == reading or other.readings.get(author) == reading
  }

  var is_changed = other.is_removed and not @is_removed
  if is_changed { @is_removed = true }
  for author, reading in other.readings {
    if not @has_reached(author, reading) {
      @readings[author] = reading
      is_changed = true
    }
  }

  is_changed
}
