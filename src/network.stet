// A simulated network, which decides when the cluster's messages arrive, if they do. Time passes in
// ticks, and a seed repeats a run exactly.
part proofs/network

import random
import ./cluster { Cluster, Edit, Packet, PacketId, is_made, is_valid }
import ./entry { NodeId }
import ./history { with_edit }
import ./takeoff { Item }
import ./timetable { Arrival, Timetable }

// Every laptop keeps counters for every other, so memory grows with the square of their number.
pub const max_laptops = 100

const ticks_between_sends = 5

// With no faults, a range, a request, a full copy and an acknowledgment take a tick each.
const ticks_in_exchange = 4
const ticks_in_round = ticks_between_sends + 2 * ticks_in_exchange

spec data Tick { number: Int }

pub type Percent = Int where 0 <= it <= 100
pub type Delay = u32 where it >= 1, "has to be at least 1"
pub data Faults { loss: Percent, repeat: Percent, max_delay: Delay }

pub const no_faults = Faults { loss: 0, repeat: 0, max_delay: 1 }

// A laptop that's offline still takes edits, and one that has crashed doesn't.
pub data Laptop { is_running: Bool = true, is_online: Bool = true }

pub table Fate | text: Str {
  delivered    | "delivered"
  repeated     | "delivered again"
  lost         | "lost"
  unreachable  | "not reachable"
}

pub data Event { tick: Int, packet: read Packet, fate: Fate }

pub data Counts {
  ranges: Int = 0,
  acknowledgments: Int = 0,
  repair_requests: Int = 0,
  full_copies: Int = 0,
  lost: Int = 0,
  repeated: Int = 0,
  crashes: Int = 0,
}

pub type Network {
  pub readonly cluster: Cluster,
  pub readonly laptops: List<Laptop>,
  pub readonly now: Int = 0,  // how many ticks have ended
  pub readonly counts: Counts = Counts {},
  faults: Faults,
  rng: random.Rng,
  timetable: Timetable,
  delivered: Set<PacketId> = Set(),  // the packets in flight that have reached their laptops
  settles_by: ProofOnly<Tick> = proof_only(Tick { number: 0 }),  // only for the proof of `settle`
}
  claim @now >= 0 and @laptops.size == @cluster.nodes.size
  // No arrival is overdue, and a packet is kept until it has arrived for the last time.
  claim every arrival in @timetable.arrivals() {
    arrival.tick > @now and @cluster.in_flight.has(arrival.packet)
  }
  claim every last in @timetable.arrivals(), other in @timetable.arrivals() {
    if last.is_last and other.packet == last.packet { other == last or other.tick < last.tick }
  }
  // Whatever the network does, no edit is made up or struck out, and no laptop forgets anything.
  claim every method except [enter] { @cluster.has_only_learned_since(old @cluster) }

pub fn Network.new(laptop_count: Size, log_limit: Size, faults: Faults, seed: Int) -> Network {
  proved require laptop_count <= max_laptops

  laptops = List.filled(laptop_count, Laptop {})
  Network {
    cluster: Cluster(laptop_count, log_limit),
    laptops,
    faults,
    rng: random.new(seed),
    timetable: Timetable(),
  }
}

pub fn Network.enter(edit self, id: NodeId, change: Edit) -> Item {
  require @laptops[id].is_running
  spec before = (old @cluster.nodes)[id]
  claim succeeds == is_valid(change, before.saved.takeoff)
  claim if fails { identical(self, old self) }
  claim every other, node in old @cluster.nodes {
    other == id or identical(@cluster.nodes[other], node)
  }

  claim if succeeds {
    after = @cluster.nodes[id]
    is_made(change, result, id, before.saved.takeoff, after.saved.takeoff)
      and identical(
        @cluster.history,
        with_edit(old @cluster.history, change, result, before, after),
      )
  }

  claim if succeeds and change is :add(_, _, _) { not before.saved.takeoff.entries.has(result) }

  @cluster.enter(id, change)
}

pub fn Network.set_online(edit self, id: NodeId, is_online: Bool) {
  @laptops[id].is_online = is_online
}

pub fn Network.crash(edit self, id: NodeId) {
  require @laptops[id].is_running
  claim identical(@cluster, old @cluster)

  @laptops[id].is_running = false
  @counts.crashes += 1
}

pub fn Network.restart(edit self, id: NodeId) {
  require not @laptops[id].is_running
  claim every at, node in old @cluster.nodes { identical(@cluster.nodes[at].saved, node.saved) }

  @cluster.restart(id)
  @laptops[id].is_running = true
}

// Delivers what's due, and lets the laptops whose timers have run out send their ranges.
pub fn Network.tick(edit self, watch: fn(Event)) {
  claim @spares_the_unreachable(old self)
  claim @now == old @now + 1 and @settles_by == old @settles_by
  claim if (old self).is_in_time() {
    @is_on_schedule(@timetable.arrivals()) and @now <= @deadline()
  }

  @deliver_due(watch)
  spec delivered = self
  for sender in @current_tick() % ticks_between_sends..@laptops.size by ticks_between_sends {
    invariant @has_only_sent_since(delivered)
    invariant @next_send(sender) == @now + 1
    invariant if delivered.is_in_time() {
      every origin in 0..sender {
        @next_send(origin) > @now + 1 or @has_served_peers(origin, @laptops.size)
      }
    }

    spec before = self
    if @is_reachable(sender) { @send_ranges(sender, watch) }
    proof peers_stay_served(before, self)
  }

  @now += 1
}

fn Network.deliver_due(edit self, watch: fn(Event)) {
  claim @now == old @now and @spares_the_unreachable(old self)
  claim every arrival in @timetable.arrivals() { arrival.tick > @now + 1 }
  claim @settles_by == old @settles_by and if (old self).is_in_time() { @is_in_time() }

  while @timetable.take_due(@current_tick()) is some(arrival) {
    invariant @settles_by == old @settles_by and if (old self).is_in_time() { @is_in_time() }
    decreases @timetable.count_due(@now + 1)

    spec before = self
    @arrive(arrival, watch)
    prove if (old self).is_in_time() { @is_in_time() } by {
      prove before.is_on_schedule(before.timetable.arrivals() + [arrival])
      arrival_keeps_schedule(before, arrival, self)
    }
  }
}

fn Network.send_ranges(edit self, sender: NodeId, watch: fn(Event)) {
  proved require @can_be_reached(sender) and @next_send(sender) == @now + 1
  claim @has_only_sent_since(old self)
  claim if (old self).is_in_time() { @has_served_peers(sender, @laptops.size) }

  for receiver in 0..@laptops.size {
    invariant @has_only_sent_since(old self)

    // Each peer so far is up to date, or has an exchange under way that will make it so.
    invariant if (old self).is_in_time() { @has_served_peers(sender, receiver) }

    spec before = self
    if @cluster.send(sender, receiver) is some(id) { @transmit(id, watch) }
    proof peers_stay_served(before, self)
    prove if before.is_in_time() { @is_served(@timetable.arrivals(), sender, receiver) }
    prove if before.is_in_time() {
      every arrival in @timetable.arrivals() { @ends_by(arrival, @deadline()) }
    }
  }
}

fn Network.current_tick(self) -> Int { @now + 1 }

// Whether each laptop that has crashed or is offline has heard nothing since the earlier state.
pub spec fn Network.spares_the_unreachable(self, earlier: Network) -> Bool {
  @laptops == earlier.laptops and every id, laptop in @laptops {
    (laptop.is_running and laptop.is_online)
      or identical(@cluster.nodes.get(id), earlier.cluster.nodes.get(id))
  }
}

// Runs with no new faults until nothing is in flight, and the laptops that can reach each other
// have nothing more to say.
pub fn Network.settle(edit self, watch: fn(Event)) {
  claim @reachable_laptops_agree() and @timetable.arrivals().is_empty()
  claim @spares_the_unreachable(old self)

  // After the last straggler, it takes at most a round for each thing that a laptop has yet to
  // learn, and one more. So it doesn't just end because the clock overflows.
  spec limit =
    (old @timetable).last_tick(old @now) + ticks_in_round * ((old @cluster).news_left() + 1)
  claim @now <= limit

  faults = replace(edit @faults, no_faults)
  @settles_by = proof_only(Tick { number: limit })
  loop {
    invariant @settles_by.number == limit and @now <= @deadline()
    invariant @is_on_schedule(@timetable.arrivals())
    invariant @cluster.has_only_learned_since(old @cluster)
    decreases limit - @now

    if @is_settled() {
      // Skip to the next straggler, which may still bring news from a laptop that's gone.
      next = @timetable.next_tick() else break
      @now = next - 1
    }

    prove @is_in_time()
    @tick(watch)
  }

  @faults = faults
}

// `settle` ends. That's claimed here, with nobody watching, since a `watch` that prints may block.
pub fn Network.settle_unwatched(edit self) {
  claim terminates

  @settle(_ => {})
}

fn Network.is_reachable(self, id: NodeId) -> Bool {
  @laptops[id].is_running and @laptops[id].is_online
}

pub spec fn Network.can_be_reached(self, id: Int) -> Bool {
  @laptops.get(id) == Laptop { is_running: true, is_online: true }
}

// Whether one reachable laptop has changes that another hasn't acknowledged.
pub spec fn Network.has_more_to_say(self, origin: Int, peer: Int) -> Bool {
  @can_be_reached(origin) and @can_be_reached(peer) and @cluster.nodes[origin].is_waiting_for(peer)
}

// Whether all the laptops that can reach each other are in step.
pub fn Network.is_settled(self) -> Bool {
  claim result == every a in 0..@laptops.size, b in 0..@laptops.size { not @has_more_to_say(a, b) }
  claim if result { @reachable_laptops_agree() }

  for a in 0..@laptops.size {
    for b in 0..@laptops.size {
      if @is_reachable(a) and @is_reachable(b) and not @cluster.are_in_step(a, b) { return false }
    }
  }

  true
}

pub spec fn Network.reachable_laptops_agree(self) -> Bool {
  every a, first in @cluster.nodes, b, second in @cluster.nodes {
    if @can_be_reached(a) and @can_be_reached(b) {
      first.saved.takeoff.agrees_with(second.saved.takeoff)
    }
  }
}

// Whether no arrival has been taken since the earlier state, or added for the current tick.
spec fn Network.is_later_in_tick(self, earlier: Network) -> Bool {
  @now == earlier.now
    and @laptops == earlier.laptops
    and @faults == earlier.faults
    and @settles_by == earlier.settles_by
    and @timetable.count_due(@now + 1) == earlier.timetable.count_due(@now + 1)
    and (every arrival in earlier.timetable.arrivals() {
      @timetable.arrivals().has(arrival)
        and identical(
          @cluster.in_flight.get(arrival.packet),
          earlier.cluster.in_flight.get(arrival.packet),
        )
    })
    and every arrival in @timetable.arrivals() {
      earlier.timetable.arrivals().has(arrival) or arrival.tick > @now + 1
    }
}

spec fn Network.is_scheduled(self, id: PacketId) -> Bool {
  any arrival in @timetable.arrivals() { arrival.packet == id }
}

fn Network.transmit(edit self, id: PacketId, watch: fn(Event)) {
  proved require @cluster.in_flight.has(id) and not @is_scheduled(id)
  claim @is_later_in_tick(old self) and identical(@cluster.nodes, old @cluster.nodes)
  claim identical(@cluster.history, old @cluster.history)
    and @cluster.keeps_packets(old @cluster, id)
  claim every arrival in @timetable.arrivals() {
    (old @timetable).arrivals().has(arrival) or arrival.packet == id
  }

  // With no faults, a packet to a reachable laptop arrives once, in the next tick.
  spec is_sent = (old self).can_be_reached((old @cluster.in_flight)[id].receiver)
  claim if @faults == no_faults {
    @is_scheduled(id) == is_sent
      and (if is_sent {
        identical(@cluster.in_flight.get(id), (old @cluster.in_flight).get(id))
      })
      and every arrival in @timetable.arrivals() {
        arrival.packet != id or arrival.tick == @now + 2
      }
  }

  tick = @current_tick()
  packet = @cluster.in_flight[id]
  match packet.message {
    :range(_) => @counts.ranges += 1
    :acknowledgment(_) => @counts.acknowledgments += 1
    :repair_request => @counts.repair_requests += 1
    :full_copy(_) => @counts.full_copies += 1
  }

  is_cut_off = not @is_reachable(packet.receiver)
  if is_cut_off or @rng.below(100) < @faults.loss {
    @counts.lost += 1
    watch(Event { tick, packet, fate: if is_cut_off { :unreachable } else { :lost } })
    @cluster.drop(id)
    return
  }

  repeats = @rng.below(100) < @faults.repeat
  first = tick + 1 + @rng.below(@faults.max_delay)
  @timetable.add(Arrival { tick: first, packet: id, is_last: not repeats })
  if repeats {
    second = first + 1 + @rng.below(@faults.max_delay)
    @timetable.add(Arrival { tick: second, packet: id, is_last: true })
  }
}

fn Network.arrive(edit self, arrival: Arrival, watch: fn(Event)) {
  proved require @cluster.in_flight.has(arrival.packet) and arrival.tick == @now + 1
  proved require not (arrival.is_last and @is_scheduled(arrival.packet))
  claim @is_later_in_tick(old self) and @spares_the_unreachable(old self)
  claim if @faults == no_faults {
    @has_passed_on(old self, (old @cluster.in_flight)[arrival.packet])
  }

  packet = @cluster.in_flight[arrival.packet]
  if @is_reachable(packet.receiver) {
    fate: Fate = if @delivered.add(arrival.packet) { :delivered } else { :repeated }
    if fate == :repeated { @counts.repeated += 1 }
    watch(Event { tick: arrival.tick, packet, fate })
    if @cluster.deliver(arrival.packet) is some(reply) { @transmit(reply, watch) }
  } else {
    @counts.lost += 1
    watch(Event { tick: arrival.tick, packet, fate: :unreachable })
  }

  if arrival.is_last {
    @cluster.drop(arrival.packet)
    @delivered.swap_remove(arrival.packet)
  }
}
