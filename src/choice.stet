// Which item a script's word means on one laptop. The word is an id or a name, and the rules are
// those under "Which item a name means" in README.md. "Mine" is whatever that laptop added.
import ./catalog { Catalog, KnownName }
import ./node { Refusal, check_present }
import ./report
import ./script { Problem }
import ./takeoff { Item, Takeoff }
import ./ties { connects_to_itself, group_is_shared }

// A removal is for good, so it never prefers my item, or chooses between lookalikes (rule 7 in
// NOTES.md). Every listed item is a choice, whether it's counted or set aside.
pub fn item_to_remove(edit catalog: Catalog, takeoff: Takeoff, word: Str) -> Item {
  if is_id(word) {
    return catalog.find_id(takeoff, word) else fail Refusal.unknown_item
  }

  name = catalog.find_name(takeoff, word) else fail Refusal.unknown_item
  listed = catalog.listed_lookalikes(takeoff, name)
  item = listed.first_where(it => it.name == word) else fail Refusal.removed_item
  if not are_within(takeoff, listed, item) { fail several(catalog, takeoff, word, listed) }
  item
}

// The item for `correct` or `separate`, or either of those for `combine`. It has to be counted. Of
// a combined item, it's the part that a new tie goes to.
pub fn item_to_change(edit catalog: Catalog, takeoff: Takeoff, word: Str) -> Item {
  if is_id(word) {
    item = catalog.find_id(takeoff, word) else fail Refusal.unknown_item
    check_present(takeoff, item)
    return item
  }

  // If I have an item with the name, nobody else's is a choice.
  name = catalog.find_name(takeoff, word) else fail Refusal.unknown_item
  mine = catalog.my_namesakes(takeoff, name)
  if not mine.is_empty() {
    return only_choice(takeoff, mine) else fail several_counted(edit catalog, takeoff, name)
  }

  theirs = catalog.their_namesakes(takeoff, name)
  if theirs.is_empty() { fail Refusal.removed_item }

  // A name that looks like mine doesn't reach a colleague's separate item (rule 12).
  if only_choice(takeoff, theirs) is some(item)
      and are_within(takeoff, catalog.my_lookalikes(takeoff, name), item) {
    return item
  }

  fail several_counted(edit catalog, takeoff, name)
}

pub fn items_to_combine(
  edit catalog: Catalog,
  takeoff: Takeoff,
  first_word: Str,
  second_word: Str,
) -> (Item, Item) {
  first = item_to_change(edit catalog, takeoff, first_word)
  second = item_to_change(edit catalog, takeoff, second_word)

  // One name twice can't be meant as my item twice, so a colleague's namesake is a choice too.
  if first_word == second_word
      and catalog.find_name(takeoff, first_word) is some(name)
      and not are_within(takeoff, catalog.their_namesakes(takeoff, name), first) {
    fail several_counted(edit catalog, takeoff, name)
  }

  (first, second)
}

// No item's name starts like this.
fn is_id(word: Str) -> Bool { word.starts_with("@") }

// The refusal of a name that could mean any of these items. It gives the id of each one's row.
fn several(catalog: Catalog, takeoff: Takeoff, word: Str, items: [Item]) -> Problem {
  ids = report.item_ids(catalog.laptop_names, takeoff.rows_of(items).map(row => copy row[0]))
  Problem { message: "several items are called {word}, so use one of their ids: {ids}" }
}

fn several_counted(edit catalog: Catalog, takeoff: Takeoff, name: KnownName) -> Problem {
  counted = catalog.listed_lookalikes(takeoff, name).filter(item => takeoff.is_present(item))
  several(catalog, takeoff, name.spelling, counted)
}

// The choice among counted namesakes, unless they're separate items.
fn only_choice(takeoff: Takeoff, take namesakes: List<Item>) -> Item? {
  if namesakes.size == 1 { return namesakes.pop() }  // This saves going through its parts.
  first_if_one_item(takeoff, namesakes)
}

// The first of the candidates in the report's order, if they're all parts of one item.
fn first_if_one_item(takeoff: Takeoff, candidates: [Item]) -> Item? {
  // It never leads to an item that's separate from one of them, or to any other part.
  claim if result is some(item) {
    candidates.has(item) and every other in candidates {
      takeoff.is_part(other, item) and item.place() <= other.place()
    }
  }

  // It does choose whenever they're one item.
  claim if candidates.first() is some(one) {
    (result is not none) == every other in candidates { takeoff.is_part(other, one) }
  }

  parts = takeoff.parts(try candidates.first())
  if not Set.of(parts).has_all(Set.of(candidates)) { return none }
  first = try candidates.min_by(item => item.place())
  proof group_is_shared(takeoff.ties, candidates[0], first)
  first
}

// Whether the report has all of the others in the item's row.
fn are_within(takeoff: Takeoff, others: [Item], item: Item) -> Bool {
  claim result == every other in others {
    other == item or (takeoff.is_present(item) and takeoff.is_part(other, item))
  }

  if others.all(other => other == item) { return true }  // This saves going through its parts.
  proof connects_to_itself(takeoff.ties, item)
  Set.of(takeoff.row_of(item)).has_all(Set.of(others))
}
