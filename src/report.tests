import ./network { no_faults }

const names: List<Text> = ["ann", "bob", "cy"]

test thousandths {
  0       => "0"
  5       => "0.005"
  12_500  => "12.5"
  100_000 => "100"
}

test "laptops that agree share a listing" {
  var network = Network(3, 100, no_faults, 1)
  network.set_online(1, false)
  _ = network.enter(0, :add("wall", :length, 12.5))
  _ = network.enter(2, :add("doors", :count, 4))
  network.settle_unwatched()
  network.crash(2)
  expect takeoffs(names, network) == """
    ann, cy (crashed):
      @ann.1  length  wall   12.5
      @cy.1   count   doors     4
      totals: length 12.5, area 0, count 4
    bob (offline):
      totals: length 0, area 0, count 0
    """
}

test "what needs an estimator's attention is pointed out" {
  var network = Network(2, 100, no_faults, 1)
  [wall, beam, slab, shed] = ["wall", "beam", "slab", "shed"].map(
    name => network.enter(0, :add(name, :area, 1))
  ) else panic("four were added")
  network.settle_unwatched()
  for id in 0..2 {
    _ = network.enter(id, :correct(wall, if id == 0 { 3 } else { 2 }))
    _ = network.enter(id, :correct(beam, 5))
    _ = network.enter(id, if id == 0 { :remove(slab) } else { :correct(slab, 7) })
    _ = network.enter(id, :remove(shed))
    _ = network.enter(id, :add("doors", :count, 4))
  }

  network.settle_unwatched()
  expect takeoffs(names, network) == """
    ann, bob:
      @ann.1  area   wall         3  conflict: ann 3, bob 2
      @ann.2  area   beam         5
      @ann.3  area   slab   removed  set aside: bob 7
      @ann.5  count  doors        4  same name as another item
      @bob.1  count  doors        4  same name as another item
      totals: length 0, area 8, count 8
    """
}

test "a combined item has one row, whose conflict is in order and has no repeats" {
  var network = Network(2, 100, no_faults, 1)
  first = network.enter(0, :add("wall", :length, 12))
  _ = network.enter(0, :add("beam", :length, 4))
  others = [(1, "Wall", 11), (0, "north", 9), (0, "wall", 12), (1, "side", 9)].map(
    ((id, name, measured)) => network.enter(
      id,
      :add(name, :length, Quantity.units(measured * 1000)),
    )
  )
  network.settle_unwatched()
  for other in others { _ = network.enter(1, :combine(other, first)) }
  network.settle_unwatched()
  expect takeoffs(names, network).lines() == [
    "ann, bob:",
    "  @ann.1  length  wall  12  conflict: ann 9, ann 12, bob 9, bob 11; "
      + "combined with @ann.3 north, @ann.4 wall, @bob.1 Wall, @bob.2 side",
    "  @ann.2  length  beam   4",
    "  totals: length 16, area 0, count 0",
  ]
}

test "any part's name makes a lookalike of a counted item outside it" {
  var network = Network(1, 100, no_faults, 1)
  [north, wall, _, gone] = ["north", "wall", "WALL", "north"].map(
    name => network.enter(0, :add(name, :length, 5))
  ) else panic("four were added")
  _ = network.enter(0, :add("north", :area, 5))
  _ = network.enter(0, :combine(north, wall))
  _ = network.enter(0, :remove(gone))
  expect takeoffs(names, network) == """
    ann:
      @ann.1  length  north  5  combined with @ann.2 wall; same name as another item
      @ann.3  length  WALL   5  same name as another item
      @ann.5  area    north  5
      totals: length 10, area 5, count 0
    """
}

test "the trace counts the ties in a message" {
  var network = Network(2, 100, no_faults, 1), lines = List<Text>()
  wall = network.enter(0, :add("wall", :length, 10))
  twin = network.enter(0, :add("twin", :length, 10))
  _ = network.enter(0, :combine(wall, twin))
  network.settle(happened => lines.push(event(names, happened)))
  expect lines[0] == "tick 6: ann -> bob: range 1..3, 2 items, 1 tie (delivered)"
}

test "the trace of a repair" {
  var network = Network(2, 100, no_faults, 1), lines = List<Text>()
  _ = network.enter(0, :add("wall", :length, 10))
  network.crash(0)
  network.restart(0)
  network.settle(happened => lines.push(event(names, happened)))
  expect lines.join("\n") == """
    tick 6: ann -> bob: empty range at 1 (delivered)
    tick 7: bob -> ann: found a gap, asks for repair (delivered)
    tick 8: ann -> bob: full copy at 1, 1 item (delivered)
    tick 9: bob -> ann: acknowledges 1 (delivered)
    tick 12: bob -> ann: range 1..1, 1 item (delivered)
    tick 13: ann -> bob: acknowledges 1 (delivered)
    """
}

// How many rows are pointed out as lookalikes, once two laptops have each added one item.
fn lookalike_count(first: Str, second: Str) -> Int {
  var network = Network(2, 100, no_faults, 1)
  _ = network.enter(0, :add(first, :area, 80))
  _ = network.enter(1, :add(second, :area, 80))
  network.settle_unwatched()
  takeoffs(names, network).count("same name as another item")
}

test "a name that two estimators typed differently is pointed out too" {
  expect lookalike_count("fa\u{e7}ade", "fac\u{327}ade") == 2
  expect lookalike_count("north-wall", each("North-Wall", "north-wall\u{a0}")) == 2
}

// The same name can be written in all of these ways.
data Spelling { is_upper: Bool, is_decomposed: Bool, is_padded: Bool, unseen: Unseen, at: u8 }

table Unseen       | text: Str {
  nothing          | ""
  soft_hyphen      | "\u{ad}"
  zero_width_space | "\u{200b}"
  word_joiner      | "\u{2060}"
}

table Name | text: Str {
  wall     | "wall"
  walls    | "walls"
  facade   | "facade"
  cedilla  | "fa\u{e7}ade"
  greek    | "\u{3c4}\u{3bf}\u{3af}\u{3c7}\u{3bf}\u{3c2}"
}

fn Spelling.of_name(self, name: Name) -> Text {
  var text: Text = name.text
  if @is_upper { text = unicode.upper(text) }
  if @is_decomposed { text = unicode.nfd(text) }
  if @is_padded { text.add("\u{a0}") }
  text.insert(text.first_bytes(Int(@at) % (text.size + 1)).size, @unseen.text)
  text
}

test "two items are lookalikes exactly when they have one name, however it's written" (
  name: Name,
  first: Spelling,
  second: Spelling,
) {
  for other in Name.all {
    expect lookalike_count(first.of_name(name), second.of_name(other))
      == if other == name { 2 } else { 0 }
  }
}
