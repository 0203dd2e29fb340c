// Finds the items that a name or an id means on one laptop, without going through them all.
import ./entry { NodeId }
import ./report
import ./takeoff { Item, Takeoff }

// The items with one name that may still be listed. An item stays in `mine` or `theirs`, by who
// added it, until a lookup finds that it was removed. It's then in `removed` until one finds that
// nothing is set aside on it.
data Namesakes { mine: List<Item> = [], theirs: List<Item> = [], removed: List<Item> = [] }

// Each call has to pass the same laptop's takeoff.
pub type Catalog {
  laptop: NodeId,
  items_read: Size = 0,
  by_id: Map<Text, Item> = Map(),
  by_name: Map<Text, Namesakes> = Map(),
  unlisted: Set<Item> = Set(),  // the items that have been dropped from `by_name`
}

pub fn Catalog.new(laptop: NodeId) -> Catalog { Catalog { laptop } }

// Call this before a lookup. A takeoff keeps its items for good, in the order that they came, so
// only those after the first `items_read` are new.
pub fn Catalog.read_new_items(edit self, names: [Text], takeoff: Takeoff) {
  for at in @items_read..takeoff.entries.size {
    item = takeoff.entries.key_at(at)
    @by_id[report.item_id(names, item)] = item
    edit namesakes = @by_name.get_or_insert(item.name, Namesakes {})
    if item.author == @laptop { namesakes.mine.push(item) } else { namesakes.theirs.push(item) }
  }

  @items_read = takeoff.entries.size
}

// Call this with whatever the laptop is sent. A late correction can put a removed item back on the
// list, so the next lookup has to look at it again.
pub fn Catalog.notice(edit self, sent: Takeoff) {
  for item, entry in sent.entries {
    if not report.is_listed(entry) { continue }  // It has no measurement to set aside.
    if @unlisted.swap_remove(item) { @by_name[item.name].removed.push(item) }
  }
}

pub fn Catalog.with_id(self, id: Str) -> Item? { @by_id.get(id) }

// Whether any item has the name, even one that was removed.
pub fn Catalog.has_name(self, name: Str) -> Bool { @by_name.has(name) }

// The counted item with this name, if there's just one. It doesn't go through all of them.
pub fn Catalog.only_counted(edit self, takeoff: Takeoff, name: Str) -> Item? {
  edit namesakes = try @by_name.get(name)
  move_removed(takeoff, edit namesakes.mine, edit namesakes.removed, enough: 2)
  move_removed(takeoff, edit namesakes.theirs, edit namesakes.removed, enough: 2)
  if namesakes.mine.size + namesakes.theirs.size != 1 { return none }
  namesakes.mine.first() else namesakes.theirs[0]
}

// The counted items with this name that this laptop added.
pub fn Catalog.mine(edit self, takeoff: Takeoff, name: Str) -> List<Item> {
  edit namesakes = @by_name.get(name) else return []
  move_removed(takeoff, edit namesakes.mine, edit namesakes.removed)
  namesakes.mine
}

// The items with this name that are counted.
pub fn Catalog.counted(edit self, takeoff: Takeoff, name: Str) -> List<Item> {
  edit namesakes = @by_name.get(name) else return []
  move_removed(takeoff, edit namesakes.mine, edit namesakes.removed)
  move_removed(takeoff, edit namesakes.theirs, edit namesakes.removed)
  namesakes.mine + namesakes.theirs
}

// Moves the items that were removed. With `enough`, it stops at that many that weren't.
fn move_removed(
  takeoff: Takeoff,
  edit items: List<Item>,
  edit removed: List<Item>,
  enough: Size? = none,
) {
  var at = 0
  while at < items.size and at != enough {
    if takeoff.entries[items[at]].is_removed {
      removed.push(items.swap_remove(at))
    } else {
      at += 1
    }
  }
}

// The items with this name that the report lists, whether they're counted or set aside.
pub fn Catalog.listed(edit self, takeoff: Takeoff, name: Str) -> List<Item> {
  counted = @counted(takeoff, name)
  edit namesakes = @by_name.get(name) else return []
  for item in replace(edit namesakes.removed, []) {
    if report.is_listed(takeoff.entries[item]) {
      namesakes.removed.push(item)
    } else {
      @unlisted.add(item)
    }
  }

  counted + namesakes.removed
}
