// Finds the items that a name or an id means on one laptop, without going through them all.
import ./entry { NodeId }
import ./likeness { name_likeness }
import ./report
import ./takeoff { Item, Takeoff }

// Where an item is among a takeoff's entries, which are kept for good, in the order that they came.
type Position = Size

// The items with one name that may still be counted, by who added them. Each stays until a lookup
// finds that it was removed.
data Namesakes {
  mine: List<Position> = [],
  theirs: List<Position> = [],
  likeness_at: Size,  // where the name's `Lookalikes` are in `by_likeness`
}

// The items whose names are alike. Each stays in `listed` until a lookup finds that the report no
// longer lists it. One that this laptop added is also in `mine`, until one finds it was removed.
data Lookalikes { mine: List<Position> = [], listed: List<Position> = [] }

// Each call has to pass the same laptop's takeoff.
pub type Catalog {
  pub readonly laptop: NodeId,
  ids_read: Size = 0,
  by_id: Map<Text, Position> = Map(),
  names_read: Size = 0,
  by_name: Map<Text, Namesakes> = Map(),
  by_likeness: Map<Text, Lookalikes> = Map(),
  unlisted: Map<Item, Position> = Map(),  // the items that have been dropped from `listed`
}

pub fn Catalog.new(laptop: NodeId) -> Catalog { Catalog { laptop } }

pub fn Catalog.with_id(edit self, names: [Text], takeoff: Takeoff, id: Str) -> Item? {
  for at in @ids_read..takeoff.entries.size {
    @by_id.put(report.item_id(names, takeoff.entries.key_at(at)), at)
  }

  @ids_read = takeoff.entries.size
  takeoff.entries.key_at(try @by_id.get(id))
}

// Call this before looking up a name. Only the items after the first `names_read` are new.
pub fn Catalog.read_new_names(edit self, takeoff: Takeoff) {
  for at in @names_read..takeoff.entries.size {
    item = takeoff.entries.key_at(at)
    edit namesakes = @by_name.get_or_insert_by(item.name, () => {
      likeness = name_likeness(item.name)
      Namesakes { likeness_at: @by_likeness.position_or_insert(likeness, Lookalikes {}) }
    })

    edit lookalikes = @by_likeness.value_at(namesakes.likeness_at)
    lookalikes.listed.push(at)
    if item.author == @laptop {
      namesakes.mine.push(at)
      lookalikes.mine.push(at)
    } else {
      namesakes.theirs.push(at)
    }
  }

  @names_read = takeoff.entries.size
}

// Call this with whatever the laptop is sent. A late correction can put a removed item back on the
// list, so the next lookup has to look at it again.
pub fn Catalog.notice(edit self, sent: Takeoff) {
  for item, entry in sent.entries {
    if not entry.is_listed() { continue }  // It has no measurement to set aside.
    if @unlisted.swap_remove(item) is some(at) { @lookalikes(item.name).listed.push(at) }
  }
}

// Whether any item has the name, even one that was removed. The lookups below need such a name.
pub fn Catalog.has_name(self, name: Str) -> Bool { @by_name.has(name) }

// The counted item with this name, if there's just one. It doesn't go through all of them.
pub fn Catalog.only_counted(edit self, takeoff: Takeoff, name: Str) -> Item? {
  edit namesakes = @by_name[name]
  drop_removed(takeoff, edit namesakes.mine, enough: 2)
  drop_removed(takeoff, edit namesakes.theirs, enough: 2)
  if namesakes.mine.size + namesakes.theirs.size != 1 { return none }
  takeoff.entries.key_at(namesakes.mine.first() else namesakes.theirs[0])
}

// The counted items with this name that this laptop added.
pub fn Catalog.mine(edit self, takeoff: Takeoff, name: Str) -> List<Item> {
  still_counted(takeoff, edit @by_name[name].mine)
}

// The items with this name that are counted.
pub fn Catalog.counted(edit self, takeoff: Takeoff, name: Str) -> List<Item> {
  @mine(takeoff, name) + still_counted(takeoff, edit @by_name[name].theirs)
}

// The counted items with this name or a like one that this laptop added.
pub fn Catalog.mine_like(edit self, takeoff: Takeoff, name: Str) -> List<Item> {
  still_counted(takeoff, edit @lookalikes(name).mine)
}

// The items with this name or a like one that the report lists, whether counted or set aside.
pub fn Catalog.listed_like(edit self, takeoff: Takeoff, name: Str) -> List<Item> {
  edit listed = @by_likeness.value_at(@by_name[name].likeness_at).listed
  listed.retain(at => {
    is_listed = takeoff.entries.value_at(at).is_listed()
    if not is_listed { @unlisted[takeoff.entries.key_at(at)] = at }
    is_listed
  })

  items_at(takeoff, listed)
}

fn Catalog.lookalikes(self, name: Str) -> edit Lookalikes {
  @by_likeness.value_at(@by_name[name].likeness_at)
}

fn still_counted(takeoff: Takeoff, edit positions: List<Position>) -> List<Item> {
  drop_removed(takeoff, edit positions)
  items_at(takeoff, positions)
}

// Drops the items that were removed. With `enough`, it stops at that many that weren't.
fn drop_removed(takeoff: Takeoff, edit positions: List<Position>, enough: Size? = none) {
  var kept = 0
  while kept < positions.size and kept != enough {
    if takeoff.entries.value_at(positions[kept]).is_removed {
      positions.swap_remove(kept)
    } else {
      kept += 1
    }
  }
}

fn items_at(takeoff: Takeoff, positions: [Position]) -> List<Item> {
  positions.map(at => copy takeoff.entries.key_at(at))
}
