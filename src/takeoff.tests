const wall = Item { author: 0, number: 1, name: "wall", kind: :length }
const beam = Item { author: 1, number: 1, name: "beam", kind: :length }
const slab = Item { author: 1, number: 2, name: "slab", kind: :area }

test "an item that arrives twice is counted once, with its own kind" {
  var takeoff = Takeoff()
  expect takeoff.merge(wall, Entry(0, 12.5))
  expect not takeoff.merge(wall, Entry(0, 12.5))
  expect takeoff.merge(beam, Entry(1, 4))
  expect takeoff.merge(slab, Entry(1, 80))
  expect Kind.all.map(kind => takeoff.total(kind)) == [16_500, 80_000, 0]
}

test "an old copy doesn't bring back a removed item" {
  var takeoff = Takeoff(), removed = Entry(0, 12.5)
  removed.remove()
  expect takeoff.merge(wall, removed)
  expect not takeoff.merge(wall, Entry(0, 12.5))
  expect takeoff.counted(wall) is none and takeoff.total(:length) == 0
}

test "a total can be larger than any quantity" {
  largest = Quantity.units(Int.max_value())
  var takeoff = Takeoff()
  expect takeoff.merge(wall, Entry(0, largest)) and takeoff.merge(beam, Entry(1, largest))
  expect takeoff.total(:length) == i128(Int.max_value()) * 2
}
