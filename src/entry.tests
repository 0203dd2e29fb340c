const ann = 0
const bob = 1

fn merged(take first: Entry, second: Entry) -> Entry {
  _ = first.merge(second)
  first
}

fn corrected(take entry: Entry, author: NodeId, quantity: Quantity) -> Entry {
  entry.correct(author, quantity)
  entry
}

fn removed(take entry: Entry) -> Entry {
  entry.remove()
  entry
}

test "a correction replaces the measurement that it has seen, even a larger one" {
  first = Entry(ann, 10)
  entry = merged(first, corrected(first, bob, 7.5))
  expect entry.own_quantity() == 7.5
  expect entry.standing() == [(bob, 7.5)]
}

test "of two simultaneous corrections the larger counts, and both stand" {
  first = Entry(ann, 10)
  entry = merged(corrected(first, ann, 12), corrected(first, bob, 11))
  expect entry.own_quantity() == 12
  expect entry.standing() == [(ann, 12), (bob, 11)]
  expect corrected(entry, bob, 11).standing() == [(bob, 11)]
}

test "the estimator who revised an item more often wins" {
  first = Entry(ann, 10)
  entry = merged(corrected(first, ann, 12), corrected(corrected(first, bob, 9), bob, 8))
  expect entry.own_quantity() == 8
  expect entry.standing() == [(ann, 12), (bob, 8)]
}

test "a removal wins over a correction that it hadn't seen, which is kept" {
  first = Entry(ann, 10)
  entry = merged(removed(first), corrected(first, bob, 11))
  expect entry.own_quantity() is none
  expect entry.standing() == [(bob, 11)]
  expect removed(entry).standing() == []
}

test "the order of merges and repeats don't matter" (a: Entry, b: Entry, c: Entry) {
  expect merged(a, b) == merged(b, a)
  expect merged(merged(a, b), c) == merged(a, merged(b, c))
  var both = merged(a, b)
  expect not both.merge(a) and not both.merge(b)
}
