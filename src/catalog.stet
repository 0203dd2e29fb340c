// Finds the items that a name or an id means on one laptop, without going through them all.
import ./entry { NodeId }
import ./likeness { name_likeness }
import ./report
import ./takeoff { Item, Takeoff }

// Where an item is among a takeoff's entries, which are kept for good, in the order that they came.
type Position = Size

// The items with one name that may still be counted, by who added them. Each stays until a lookup
// finds that it was removed.
data Namesakes {
  mine: List<Position> = [],
  theirs: List<Position> = [],
  likeness_at: Size,  // where the name's `Lookalikes` are in `by_likeness`
}

// The items whose names are alike. Each stays in `listed` until a lookup finds that the report no
// longer lists it. One that this laptop added is also in `mine`, until one finds it was removed.
data Lookalikes { mine: List<Position> = [], listed: List<Position> = [] }

// What the lookups by name take. Only `find_name` gives one, having brought the catalog up to date,
// so it's good until the takeoff changes.
pub type KnownName {
  pub readonly spelling: Str,
  at: Size,  // where its `Namesakes` are in `by_name`
}

// Each call has to pass the same laptop's takeoff.
pub type Catalog {
  laptop: NodeId,
  pub readonly laptop_names: [Text],
  ids_read: Size = 0,
  by_id: Map<Text, Position> = Map(),
  names_read: Size = 0,
  by_name: Map<Text, Namesakes> = Map(),
  by_likeness: Map<Text, Lookalikes> = Map(),
  unlisted: Map<Item, Position> = Map(),  // the items that have been dropped from `listed`
}

pub fn Catalog.new(laptop: NodeId, laptop_names: [Text]) -> Catalog {
  Catalog { laptop, laptop_names }
}

pub fn Catalog.find_id(edit self, takeoff: Takeoff, id: Str) -> Item? {
  for at in @ids_read..takeoff.entries.size {
    @by_id.put(report.item_id(@laptop_names, takeoff.entries.key_at(at)), at)
  }

  @ids_read = takeoff.entries.size
  takeoff.entries.key_at(try @by_id.get(id))
}

// Finds the name if any item has it, even one that was removed.
pub fn Catalog.find_name(edit self, takeoff: Takeoff, spelling: Str) -> KnownName? {
  @read_new_names(takeoff)
  KnownName { spelling, at: try @by_name.position(spelling) }
}

// Only the items after the first `names_read` are new.
fn Catalog.read_new_names(edit self, takeoff: Takeoff) {
  for at in @names_read..takeoff.entries.size {
    item = takeoff.entries.key_at(at)
    edit namesakes = @by_name.get_or_insert_by(item.name, () => {
      likeness = name_likeness(item.name)
      Namesakes { likeness_at: @by_likeness.position_or_insert(likeness, Lookalikes {}) }
    })

    edit lookalikes = @by_likeness.value_at(namesakes.likeness_at)
    lookalikes.listed.push(at)
    if item.author == @laptop {
      namesakes.mine.push(at)
      lookalikes.mine.push(at)
    } else {
      namesakes.theirs.push(at)
    }
  }

  @names_read = takeoff.entries.size
}

// Call this with whatever the laptop is sent. A late correction can put a removed item back on the
// list, so the next lookup has to look at it again.
pub fn Catalog.notice(edit self, sent: Takeoff) {
  if @unlisted.is_empty() { return }
  for item, entry in sent.entries {
    if not entry.is_listed() { continue }  // It has no measurement to set aside.
    if @unlisted.swap_remove(item) is some(at) {
      @by_likeness.value_at(@by_name[item.name].likeness_at).listed.push(at)
    }
  }
}

// The counted items with just this name that this laptop added.
pub fn Catalog.my_namesakes(edit self, takeoff: Takeoff, name: KnownName) -> List<Item> {
  still_counted(takeoff, edit @namesakes(name).mine)
}

// The counted items with just this name that other laptops added.
pub fn Catalog.their_namesakes(edit self, takeoff: Takeoff, name: KnownName) -> List<Item> {
  still_counted(takeoff, edit @namesakes(name).theirs)
}

// The counted items with this name or a like one that this laptop added.
pub fn Catalog.my_lookalikes(edit self, takeoff: Takeoff, name: KnownName) -> List<Item> {
  still_counted(takeoff, edit @lookalikes(name).mine)
}

// The items with this name or a like one that the report lists, whether counted or set aside.
pub fn Catalog.listed_lookalikes(edit self, takeoff: Takeoff, name: KnownName) -> List<Item> {
  var dropped = List<Position>()
  @lookalikes(name).listed.retain(at => {
    is_listed = takeoff.entries.value_at(at).is_listed()
    if not is_listed { dropped.push(at) }
    is_listed
  })

  for at in dropped { @unlisted[takeoff.entries.key_at(at)] = at }
  items_at(takeoff, @lookalikes(name).listed)
}

fn Catalog.namesakes(self, name: KnownName) -> edit Namesakes { @by_name.value_at(name.at) }

fn Catalog.lookalikes(self, name: KnownName) -> edit Lookalikes {
  @by_likeness.value_at(@namesakes(name).likeness_at)
}

fn still_counted(takeoff: Takeoff, edit positions: List<Position>) -> List<Item> {
  positions.retain(at => not takeoff.entries.value_at(at).is_removed)
  items_at(takeoff, positions)
}

fn items_at(takeoff: Takeoff, positions: [Position]) -> List<Item> {
  positions.map(at => copy takeoff.entries.key_at(at))
}
