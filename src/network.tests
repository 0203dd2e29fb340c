const ann = 0
const bob = 1
const cy = 2

fn with_a_wall(faults: Faults, seed: Int = 1) -> Network {
  var network = Network(3, 100, faults, seed)
  _ = network.enter(ann, :add("wall", :length, 10))
  network
}

fn Network.run(edit self, ticks: Int) {
  for _ in 0..ticks {
    @tick(_ => {})
  }
}

fn Network.lengths(self) -> List<i128> {
  @cluster.nodes.map(node => node.saved.takeoff.total(:length))
}

test "whatever the faults, the network settles with the wall counted once" (
  faults: Faults,
  seed: Int,
) {
  var network = with_a_wall(faults, seed)
  network.run(30)
  network.settle_unwatched()
  expect network.lengths() == [10_000, 10_000, 10_000]
  expect network.is_settled() and network.cluster.in_flight.is_empty()
  expect network.delivered.is_empty()
  expect network.faults == faults
}

test "retries get through a bad network without its settling" {
  var network = with_a_wall(Faults { loss: 60, repeat: 50, max_delay: 12 }, each(0..10))
  network.run(1000)
  expect network.is_settled() and network.lengths() == [10_000, 10_000, 10_000]
}

test "nothing arrives when everything is lost" {
  var network = with_a_wall(Faults { ..no_faults, loss: 100 })
  network.run(20)
  expect network.lengths() == [10_000, 0, 0]
  expect network.counts == Counts { ranges: 8, lost: 8 }
}

test "every message arrives twice when everything is repeated" {
  var network = with_a_wall(Faults { loss: 0, repeat: 100, max_delay: 4 }), fates = List<Fate>()
  for _ in 0..100 { network.tick(event => fates.push(event.fate)) }
  expect network.counts.repeated == network.counts.ranges + network.counts.acknowledgments
  expect fates.count(fate => fate == :delivered) == network.counts.repeated
}

test "delays let messages overtake each other" {
  var network = Network(2, 100, Faults { ..no_faults, max_delay: 30 }, 1), order = List<Int>()
  for _ in 0..100 {
    _ = network.enter(ann, :add("post", :count, 1))
    network.tick(event => if event.packet.sender == ann and event.packet.message is :range(range) {
      order.push(range.through)
    })
  }

  expect not order.is_sorted()
}

test "an offline or crashed laptop hears nothing, and catches up when it's back" {
  var network = with_a_wall(no_faults)
  network.set_online(bob, false)
  network.crash(cy)
  network.settle_unwatched()
  network.run(20)
  expect network.lengths() == [10_000, 0, 0]

  network.set_online(bob, true)
  network.restart(cy)
  network.settle_unwatched()
  expect network.lengths() == [10_000, 10_000, 10_000] and network.counts.full_copies == 0
}

test "a crash before sending loses the log, so the peers are repaired" {
  var network = with_a_wall(no_faults)
  network.crash(ann)
  network.run(20)
  expect network.lengths() == [10_000, 0, 0]

  network.restart(ann)
  network.settle_unwatched()
  expect network.lengths() == [10_000, 10_000, 10_000] and network.counts.full_copies == 2
}

test "a laptop that goes down neither takes nor answers what was already in flight" {
  var network = with_a_wall(no_faults), fates = List<Fate>()
  network.run(ticks_between_sends)
  expect network.cluster.in_flight.any((_, packet) => packet.receiver == bob)

  if each(true, false) { network.crash(bob) } else { network.set_online(bob, false) }
  for _ in 0..20 {
    network.tick(event => {
      expect event.packet.sender != bob
      if event.packet.receiver == bob { fates.push(event.fate) }
    })
  }

  expect network.lengths() == [10_000, 0, 10_000]
  expect not fates.is_empty() and fates.all(fate => fate == :unreachable)
}

test "an offline laptop sends nothing" {
  var network = with_a_wall(no_faults)
  network.set_online(ann, false)
  network.run(20)
  expect network.lengths() == [10_000, 0, 0] and network.counts == Counts {}
}

test "settling waits for a straggler from a laptop that's gone, and spreads its news" {
  var network = with_a_wall(Faults { ..no_faults, max_delay: 1_000_000 })
  network.set_online(cy, false)
  network.run(ticks_between_sends)
  network.crash(ann)
  network.set_online(cy, true)
  expect network.is_settled() and network.lengths() == [10_000, 0, 0]

  arrival = network.timetable.next_tick() else panic("a range is on its way to bob")
  network.settle_unwatched()
  expect network.lengths() == [10_000, 10_000, 10_000]
  expect network.now <= arrival + 2 * ticks_in_round
}

test "each event has its tick and its fate, and the counts add up to the events" {
  var network = with_a_wall(Faults { loss: 30, repeat: 30, max_delay: 6 }, each(1..4))
  var fates = List<Fate>()
  for tick in 1..=200 {
    _ = network.enter(ann, :add("post", :count, 1))
    network.set_online(bob, tick % 20 < 10)
    network.tick(event => {
      expect event.tick == tick
      fates.push(event.fate)
    })
  }

  expect Fate.all.all(fate => fates.has(fate))
  expect network.counts.lost == fates.count(fate => fate is :lost | :unreachable)
  expect network.counts.repeated == fates.count(fate => fate == :repeated)
}

type Presence = here | offline | crashed

test "whoever is away, a message is only delivered again after it was delivered" (
  presences: List<Presence>,
  seed: Int,
) {
  var network = with_a_wall(Faults { loss: 10, repeat: 80, max_delay: 3 }, seed)
  var delivered = List<Packet>()
  for presence in presences {
    _ = network.enter(ann, :add("post", :count, 1))
    network.set_online(bob, presence != :offline)
    if presence == :crashed { network.crash(bob) }
    for _ in 0..3 {
      network.tick(event => match event.fate {
        :delivered => delivered.push(event.packet)
        :repeated => {
          at = delivered.find(event.packet)
          expect at is not none
          if at is some(first) { delivered.remove(first) }
        }
        :lost | :unreachable => {}
      })
    }

    if presence == :crashed { network.restart(bob) }
  }
}
