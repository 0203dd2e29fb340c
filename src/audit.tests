import ./entry { Entry }
import ./network { no_faults }

test "the audit notices each edit that a copy lacks" {
  var network = Network(2, 100, no_faults, 1), audit = Audit()
  wall = audit.enter(edit network, 0, :add("wall", :length, 10))
  network.settle_unwatched()
  expect audit.check(network) succeeds

  (change, violation) = each(
    (Edit.add("slab", :area, 80), Violation.wrong_items),
    (Edit.correct(wall, 11), Violation.wrong_measurement),
    (Edit.remove(wall), Violation.wrong_removal),
  )
  _ = audit.enter(edit network, 0, change)
  expect audit.check(network) fails :disagreement
  found: Violation? = {
    audit.check_copy(network.cluster.nodes[1].saved.takeoff)
    none
  } catch e {
    e
  }

  expect found == violation

  network.settle_unwatched()
  expect audit.check(network) succeeds
}

test "the audit notices an item that nobody entered" {
  var network = Network(2, 100, no_faults, 1), audit = Audit()
  _ = audit.enter(edit network, 0, :add("wall", :length, 10))
  _ = network.enter(0, :add("wall", :length, 10))
  network.settle_unwatched()
  expect audit.check(network) fails :wrong_items
}

// A copy in which the first laptop corrected the wall to 12, and the second to 11, at once. Each
// reached its quantity in the given number of corrections.
fn copy_with_conflict(wall: Item, corrections: [Size]) -> Takeoff {
  var takeoff = Takeoff()
  for author, count in corrections {
    var entry = Entry(0, 10)
    for _ in 0..count {
      entry.correct(author, if author == 0 { 12 } else { 11 })
    }

    _ = takeoff.merge(wall, entry)
  }

  takeoff
}

test "the audit notices a wrong revision, and a total that counts the wrong correction" {
  var network = Network(2, 100, no_faults, 1), audit = Audit()
  wall = audit.enter(edit network, 0, :add("wall", :length, 10))
  network.settle_unwatched()
  _ = audit.enter(edit network, 0, :correct(wall, 12))
  _ = audit.enter(edit network, 1, :correct(wall, 11))

  expect audit.check_copy(copy_with_conflict(wall, [1, 1])) succeeds
  expect audit.check_copy(copy_with_conflict(wall, [1, 2])) fails :wrong_total
  expect audit.check_copy(copy_with_conflict(wall, [2, 1])) fails :wrong_revision
}

test "the audit doesn't take a revision from the laptop that it's checking" {
  var network = Network(1, 100, no_faults, 1), audit = Audit()
  wall = audit.enter(edit network, 0, :add("wall", :length, 10))
  _ = network.enter(0, :correct(wall, 10))  // This leaves the laptop a revision ahead.
  expect audit.check(network) fails :wrong_revision

  _ = audit.enter(edit network, 0, :correct(wall, 11))
  expect audit.items[wall].entered.all(it => it.revision < 3)
  expect audit.check(network) fails :wrong_measurement
}

test "the audit looks at every laptop" {
  var network = Network(3, 100, no_faults, 1), audit = Audit()
  network.set_online(each(1, 2), false)
  _ = audit.enter(edit network, 0, :add("wall", :length, 10))
  network.settle_unwatched()
  expect audit.check(network) fails :disagreement
}

test "the audit notices one item in place of another" {
  var network = Network(1, 100, no_faults, 1), audit = Audit(), takeoff = Takeoff()
  wall = audit.enter(edit network, 0, :add("wall", :length, 10))
  _ = takeoff.merge(Item { ..wall, number: 2 }, Entry(0, 10))
  expect audit.check_copy(takeoff) fails :wrong_items
}

test "the audit notices a combining or a separating that a copy lacks, or that nobody entered" {
  var network = Network(1, 100, no_faults, 1), audit = Audit()
  wall = audit.enter(edit network, 0, :add("wall", :length, 10))
  twin = audit.enter(edit network, 0, :add("twin", :length, 11))
  for change in [Edit.combine(wall, twin), :separate(twin), :combine(wall, twin)] {
    before = copy network
    _ = audit.enter(edit network, 0, change)
    expect audit.check(before) fails :wrong_tie
    expect audit.check(network) succeeds
  }

  _ = network.enter(0, :separate(wall))
  expect audit.check(network) fails :wrong_tie
}

test "the audit expects a combined item to count once, and a correction to reach the known parts" {
  var network = Network(2, 100, no_faults, 1), audit = Audit()
  [wall, twin, third] = ["wall", "twin", "third"].map(
    name => audit.enter(edit network, 0, :add(name, :length, 10))
  ) else panic("three were added")
  network.settle_unwatched()
  _ = audit.enter(edit network, 0, :combine(wall, twin))
  _ = audit.enter(edit network, 1, :combine(twin, third))
  _ = audit.enter(edit network, 0, :correct(wall, 7))
  expect [wall, twin, third].map(item => audit.items[item].standing[0].quantity) == [7, 7, 10]
  expect audit.totals() == [7000, 0, 0]

  expect audit.enter(edit network, 0, :remove(twin)) fails :combined_item
  for change in [Edit.separate(twin), :remove(wall), :remove(twin)] {
    _ = audit.enter(edit network, 0, change)
  }

  expect audit.totals() == [10_000, 0, 0]
  network.settle_unwatched()
  expect audit.check(network) succeeds
}
