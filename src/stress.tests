import ./network { Fate, Faults, no_faults }

type LaptopCount = Int where 1 <= it <= 5

test "whatever goes wrong, every laptop ends with just what was entered" (
  laptop_count: LaptopCount,
  log_limit: u8,
  faults: Faults,
  crashes: Percent,
  outages: Percent,
  seed: Int,
) {
  var network = Network(laptop_count, log_limit, faults, seed)
  audit = run(edit network, Workload { edits: 60, crashes, outages }, seed, _ => {})
  expect audit.check(network) succeeds
  expect network.is_settled()
}

test "a run has repairs, conflicts and corrections of removed items" {
  var network = Network(4, 100, Faults { loss: 20, repeat: 10, max_delay: 8 }, 1)
  audit = run(edit network, Workload { edits: 500, crashes: 1, outages: 1 }, 1, _ => {})
  expect audit.check(network) succeeds
  expect network.counts.crashes > 0 and network.counts.full_copies > 0

  entries = network.cluster.nodes[0].saved.takeoff.entries
  expect entries.any((_, entry) => not entry.is_removed and entry.standing().size > 1)
  expect entries.any((_, entry) => entry.is_removed and entry.standing().size > 0)
}

test "a run has combined items, undone ties, and ties to removed items" {
  var network = Network(4, 100, Faults { loss: 20, repeat: 10, max_delay: 8 }, 1)
  audit = run(edit network, Workload { edits: 1000, crashes: 1, outages: 1 }, 1, _ => {})
  expect audit.check(network) succeeds

  takeoff = network.cluster.nodes[0].saved.takeoff
  expect takeoff.entries.any((item, _) => takeoff.parts(item).size > 2)
  expect takeoff.ties.statuses.any((_, status) => status == :undone)
  expect takeoff.ties.statuses.any((tie, status) => {
    status == :holds and takeoff.is_present(tie.first) and not takeoff.is_present(tie.second)
  })
}

test "outages cut laptops off, and crash none" {
  var network = Network(3, 100, no_faults, 1), fates = List<Fate>()
  _ = run(
    edit network,
    Workload { edits: 100, crashes: 0, outages: 5 },
    1,
    it => fates.push(it.fate),
  )
  expect fates.has(:unreachable) and network.counts.crashes == 0
}
