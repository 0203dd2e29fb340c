const wall = Item { author: 0, number: 1, name: "wall", kind: :length }
const beam = Item { author: 1, number: 1, name: "beam", kind: :length }
const slab = Item { author: 1, number: 2, name: "slab", kind: :area }

test "an item that arrives twice is counted once, with its own kind" {
  var takeoff = Takeoff()
  expect takeoff.merge(wall, Entry(0, 12.5))
  expect not takeoff.merge(wall, Entry(0, 12.5))
  expect takeoff.merge(beam, Entry(1, 4))
  expect takeoff.merge(slab, Entry(1, 80))
  expect Kind.all.map(kind => takeoff.total(kind)) == [16_500, 80_000, 0]
}

test "an old copy doesn't bring back a removed item" {
  var takeoff = Takeoff(), removed = Entry(0, 12.5)
  removed.remove()
  expect takeoff.merge(wall, removed)
  expect not takeoff.merge(wall, Entry(0, 12.5))
  expect takeoff.own_quantity(wall) is none and takeoff.total(:length) == 0
}

test "a total can be larger than any quantity" {
  largest = Quantity.units(Int.max_value())
  var takeoff = Takeoff()
  expect takeoff.merge(wall, Entry(0, largest)) and takeoff.merge(beam, Entry(1, largest))
  expect takeoff.total(:length) == i128(Int.max_value()) * 2
}

const kerb = Item { author: 2, number: 1, name: "kerb", kind: :length }
const wall_to_beam = Tie { author: 0, number: 1, first: wall, second: beam }
const kerb_to_beam = Tie { author: 2, number: 1, first: kerb, second: beam }

// A wall of 12 and a kerb of 9, each tied to a beam of 15.
fn tied_lengths() -> Takeoff {
  var takeoff = Takeoff()
  _ = takeoff.merge(kerb, Entry(2, 9))
  _ = takeoff.merge(beam, Entry(1, 15))
  _ = takeoff.merge(wall, Entry(0, 12))
  for tie in [kerb_to_beam, wall_to_beam] { _ = takeoff.merge_tie(tie, :holds) }
  takeoff
}

test "a combined item counts once, by the most revisions and then the largest quantity" {
  var takeoff = tied_lengths()
  expect takeoff.parts(each(wall, beam, kerb)) == [wall, beam, kerb]
  expect takeoff.total(:length) == 15_000

  var corrected = Entry(2, 9)
  corrected.correct(2, 8)
  expect takeoff.merge(kerb, corrected) and takeoff.total(:length) == 8000
}

test "parts with equal measurements count once" {
  var takeoff = Takeoff()
  expect takeoff.merge(wall, Entry(0, 12)) and takeoff.merge(beam, Entry(1, 12))
  expect takeoff.merge_tie(wall_to_beam, :holds) and takeoff.total(:length) == 12_000
}

test "a removed item never counts, but still ties the others" {
  var takeoff = tied_lengths(), removed = Entry(1, 15)
  removed.remove()
  expect takeoff.merge(beam, removed)
  expect takeoff.parts(kerb) == [wall, kerb] and takeoff.total(:length) == 12_000

  expect takeoff.merge_tie(kerb_to_beam, :undone)
  expect takeoff.parts(wall) == [wall] and takeoff.parts(kerb) == [kerb]
  expect takeoff.total(:length) == 21_000
}
