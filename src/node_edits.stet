// The edits that an estimator makes on their own laptop, and when each is refused.
part of node

// The reasons that an estimator's edit is refused.
pub table Refusal  | message: Str {
  unknown_item     | "this laptop doesn't have that item"
  removed_item     | "that item was removed"
  fractional_count | "a count has to be a whole number"
  different_kinds  | "those items are of different kinds"
  already_combined | "those are already one item"
  not_combined     | "that item isn't combined"
  combined_item    | "that item is combined, so separate it first"
}

pub fn Node.add(edit self, name: Str, kind: Kind, quantity: Quantity) -> Item {
  claim @is_edit_of(old self)
  claim succeeds == suits(kind, quantity)
  claim if fails { identical(self, old self) }
  claim if succeeds { @saved.takeoff.differs_only_at(old @saved.takeoff, result) }

  // The item gets the next number. `Cluster.enter` shows that no laptop has used it.
  claim if succeeds {
    result.author == @id and result.number == @saved.items_added == old @saved.items_added + 1
  }

  claim if succeeds { result.name == name and result.kind == kind }
  claim if succeeds and not (old @saved.takeoff.entries).has(result) {
    @saved.takeoff.own_quantity(result) == quantity
      and @saved.takeoff.entries[result].is_addition(@id, quantity)
  }

  check_quantity(kind, quantity)
  @saved.items_added += 1
  item = Item { author: @id, number: @saved.items_added, name, kind }
  @record(item, Entry(@id, quantity))
  item
}

// Corrects each part of the item, as if by itself.
pub fn Node.correct(edit self, item: Item, quantity: Quantity) {
  claim @is_edit_of(old self)
  claim succeeds == (old @saved.takeoff).can_correct(item, quantity)
  claim if fails { identical(self, old self) }
  claim if succeeds {
    @saved.takeoff.is_correction_of(old @saved.takeoff, item, @id, quantity)
  }

  claim if succeeds {
    every part: Item {
      if (old @saved.takeoff).is_part(part, item) { @saved.takeoff.own_quantity(part) == quantity }
    }
  }

  check_present(@saved.takeoff, item)
  check_quantity(item.kind, quantity)
  if @saved.takeoff.ties.is_tied(item) {
    parts = @saved.takeoff.parts(item)
    for at, part in parts {
      invariant @is_edit_of(old self) and identical(@saved.takeoff.ties, old @saved.takeoff.ties)
      invariant every other: Item {
        parts[..at].has(other)
          or identical(@saved.takeoff.entries.get(other), (old @saved.takeoff.entries).get(other))
      }

      invariant every done in parts[..at] {
        @saved.takeoff.entries.get(done) is some(entry)
          and entry.is_correction_of((old @saved.takeoff.entries)[done], @id, quantity)
          and @saved.takeoff.own_quantity(done) == quantity
      }

      @correct_part(part, quantity)
    }
  } else {
    @correct_part(item, quantity)  // Most items have no ties, and this saves making a list.
  }
}

fn Node.correct_part(edit self, part: Item, quantity: Quantity) {
  claim @is_edit_of(old self) and @saved.takeoff.differs_only_at(old @saved.takeoff, part)
  claim @saved.takeoff.own_quantity(part) == quantity
  claim @saved.takeoff.entries[part].is_correction_of(
    (old @saved.takeoff.entries)[part],
    @id,
    quantity,
  )

  var entry = copy @saved.takeoff.entries[part]
  entry.correct(@id, quantity)
  @record(part, entry)
}

// Removes an item that isn't combined. Removing one again dismisses any measurements that its first
// removal had set aside, whatever it's tied to.
pub fn Node.remove(edit self, item: Item) {
  claim @is_edit_of(old self)
  claim succeeds == (old @saved.takeoff).can_remove(item)
  claim if fails { identical(self, old self) }
  claim if succeeds { @saved.takeoff.is_removal_of(old @saved.takeoff, item) }

  var entry = copy (@saved.takeoff.entries.get(item) else fail Refusal.unknown_item)
  if not entry.is_listed() { fail Refusal.removed_item }
  if @saved.takeoff.is_combined(item) { fail Refusal.combined_item }
  entry.remove()
  @record(item, entry)
}

// Ties two items. The tie takes the number of the change that makes it, which is never used again.
pub fn Node.combine(edit self, first: Item, second: Item) {
  proved require @is_past_its_ties()
  claim @is_edit_of(old self)
  claim succeeds == (old @saved.takeoff).can_combine(first, second)
  claim if fails { identical(self, old self) }
  claim if succeeds { @has_combined(old self, first, second) }

  check_present(@saved.takeoff, first)
  check_present(@saved.takeoff, second)
  if first.kind != second.kind { fail Refusal.different_kinds }
  if @saved.takeoff.ties.group(first).has(second) { fail Refusal.already_combined }
  @record_tie(Tie { author: @id, number: @saved.latest_change + 1, first, second }, :holds)
}

// Undoes every tie in the combined item that this node knows of, including those of removed items.
pub fn Node.separate(edit self, item: Item) {
  claim @is_edit_of(old self)
  claim succeeds == (old @saved.takeoff).can_separate(item)
  claim if fails { identical(self, old self) }
  claim if succeeds { @saved.takeoff.is_separating_of(old @saved.takeoff, item) }

  check_present(@saved.takeoff, item)
  if not @saved.takeoff.is_combined(item) { fail Refusal.not_combined }
  ties = @saved.takeoff.ties.in_group(item)
  for tie in ties {
    invariant @is_edit_of(old self)
      and identical(@saved.takeoff.entries, old @saved.takeoff.entries)
    invariant every other: Tie {
      if ties.has(other) and not _rest.has(other) {
        @saved.takeoff.ties.statuses.get(other) == :undone
      } else {
        @saved.takeoff.ties.statuses.get(other) == (old @saved.takeoff.ties.statuses).get(other)
      }
    }

    @record_tie(tie, :undone)
  }
}

pub fn check_present(takeoff: Takeoff, item: Item) {
  entry = takeoff.entries.get(item) else fail Refusal.unknown_item
  if entry.is_removed { fail Refusal.removed_item }
}

fn check_quantity(kind: Kind, quantity: Quantity) {
  if kind == :count and quantity.units % 1000 != 0 { fail Refusal.fractional_count }
}
