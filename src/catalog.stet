// Finds the items that a name or an id means on one laptop, without going through them all.
import ./report
import ./takeoff { Item, Takeoff }

// The items that go by one word. One stays in `counted` until a lookup finds that it was removed.
data Namesakes { counted: List<Item> = [], removed: List<Item> = [] }

// A takeoff keeps its items for good, in the order that they came. So the catalog only has to read
// those after the first `items_read`.
pub type Catalog { items_read: Size, by_word: Map<Text, Namesakes> }

pub fn Catalog.new() -> Catalog { Catalog { items_read: 0, by_word: Map() } }

// The counted items that the word means, or if there are none, the removed ones. Each call has to
// pass the same laptop's takeoff.
pub fn Catalog.find(edit self, names: [Text], takeoff: Takeoff, word: Str) -> List<Item> {
  @read_new_items(names, takeoff)
  edit namesakes = @by_word.get(word) else return []
  for item in replace(edit namesakes.counted, []) {
    if takeoff.entries[item].is_removed {
      namesakes.removed.push(item)
    } else {
      namesakes.counted.push(item)
    }
  }

  if namesakes.counted.is_empty() { namesakes.removed } else { namesakes.counted }
}

fn Catalog.read_new_items(edit self, names: [Text], takeoff: Takeoff) {
  for at in @items_read..takeoff.entries.size {
    item = takeoff.entries.key_at(at)
    for word in [item.name, report.item_id(names, item)] {
      @by_word.get_or_insert(word, Namesakes {}).counted.push(item)
    }
  }

  @items_read = takeoff.entries.size
}
