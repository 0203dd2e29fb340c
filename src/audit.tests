import ./network { no_faults }

test "the audit notices each edit that a copy lacks" {
  var network = Network(2, 100, no_faults, 1), audit = Audit()
  wall = audit.enter(edit network, 0, :add("wall", :length, 10))
  network.settle(_ => {})
  expect audit.check(network) succeeds

  (change, violation) = each(
    (Edit.add("slab", :area, 80), Violation.wrong_items),
    (Edit.correct(wall, 11), Violation.wrong_measurement),
    (Edit.remove(wall), Violation.wrong_removal),
  )
  _ = audit.enter(edit network, 0, change)
  expect audit.check(network) fails :disagreement
  found: Violation? = {
    audit.check_copy(network.cluster.nodes[1].saved.takeoff)
    none
  } catch e {
    e
  }

  expect found == violation

  network.settle(_ => {})
  expect audit.check(network) succeeds
}

test "the audit notices an item that nobody entered" {
  var network = Network(2, 100, no_faults, 1), audit = Audit()
  _ = audit.enter(edit network, 0, :add("wall", :length, 10))
  _ = network.enter(0, :add("wall", :length, 10))
  network.settle(_ => {})
  expect audit.check(network) fails :wrong_items
}
