// A simulated network, which decides when the cluster's messages arrive, if they do. Time passes in
// ticks, and a seed repeats a run exactly.
import random
import ./cluster { Cluster, Edit, Packet, PacketId }
import ./entry { NodeId }
import ./takeoff { Item }

const ticks_between_sends = 5

pub type Percent = Int where 0 <= it <= 100
pub type Delay = u32 where it >= 1, "has to be at least 1"
pub data Faults { loss: Percent, repeat: Percent, max_delay: Delay }

pub const no_faults = Faults { loss: 0, repeat: 0, max_delay: 1 }

// A laptop that's offline still takes edits, and one that has crashed doesn't.
pub data Laptop { is_running: Bool = true, is_online: Bool = true }

pub table Fate | text: Str {
  delivered    | "delivered"
  repeated     | "delivered again"
  lost         | "lost"
  unreachable  | "not reachable"
}

pub data Event { tick: Int, packet: read Packet, fate: Fate }

pub data Counts {
  ranges: Int = 0,
  acknowledgments: Int = 0,
  repair_requests: Int = 0,
  full_copies: Int = 0,
  lost: Int = 0,
  repeated: Int = 0,
  crashes: Int = 0,
}

data Arrival { tick: Int, packet: PacketId, is_repeat: Bool, is_last: Bool }

fn is_sooner(a: Arrival, b: Arrival) -> Bool {
  (a.tick, a.packet, a.is_repeat) < (b.tick, b.packet, b.is_repeat)
}

pub type Network {
  pub readonly cluster: Cluster,
  pub readonly laptops: List<Laptop>,
  pub readonly now: Int = 0,
  pub readonly counts: Counts = Counts {},
  faults: Faults,
  rng: random.Rng,
  arrivals: Heap<Arrival> = Heap(),
}

pub fn Network.new(laptop_count: Size, log_limit: Size, faults: Faults, seed: Int) -> Network {
  laptops = List.filled(laptop_count, Laptop {})
  Network { cluster: Cluster(laptop_count, log_limit), laptops, faults, rng: random.new(seed) }
}

pub fn Network.enter(edit self, id: NodeId, change: Edit) -> Item {
  require @laptops[id].is_running

  @cluster.enter(id, change)
}

pub fn Network.set_online(edit self, id: NodeId, is_online: Bool) {
  @laptops[id].is_online = is_online
}

pub fn Network.crash(edit self, id: NodeId) {
  require @laptops[id].is_running

  @laptops[id].is_running = false
  @counts.crashes += 1
}

pub fn Network.restart(edit self, id: NodeId) {
  require not @laptops[id].is_running

  @cluster.restart(id)
  @laptops[id].is_running = true
}

// Delivers what's due, and lets the laptops whose timers have run out send their ranges.
pub fn Network.tick(edit self, watch: fn(Event)) {
  claim @spares_the_unreachable(old self)

  @now += 1
  while @arrivals.peek() is some(next) and next.tick <= @now {
    invariant @spares_the_unreachable(old self)

    arrival = copy next
    @arrivals.pop(is_sooner)
    @arrive(arrival, watch)
  }

  for sender in @now % ticks_between_sends..@laptops.size by ticks_between_sends {
    invariant @spares_the_unreachable(old self)

    if not @is_reachable(sender) { continue }
    for receiver in 0..@laptops.size {
      invariant @spares_the_unreachable(old self)

      if @cluster.send(sender, receiver) is some(id) { @transmit(id, watch) }
    }
  }
}

// Whether each laptop that has crashed or is offline has heard nothing since the earlier state.
pub spec fn Network.spares_the_unreachable(self, earlier: Network) -> Bool {
  @laptops == earlier.laptops and every id, laptop in @laptops {
    (laptop.is_running and laptop.is_online)
      or identical(@cluster.nodes.get(id), earlier.cluster.nodes.get(id))
  }
}

// Runs with no new faults until nothing is in flight, and the laptops that can reach each other
// have nothing more to say.
pub fn Network.settle(edit self, watch: fn(Event)) {
  claim @reachable_laptops_agree()

  faults = replace(edit @faults, no_faults)
  loop {
    if @is_settled() {
      // Skip to the next straggler, which may still bring news from a laptop that's gone.
      next = @arrivals.peek() else break
      @now = next.tick - 1
    }

    @tick(watch)
  }

  @faults = faults
}

fn Network.is_reachable(self, id: NodeId) -> Bool {
  @laptops[id].is_running and @laptops[id].is_online
}

// Whether all the laptops that can reach each other are in step.
pub fn Network.is_settled(self) -> Bool {
  claim if result { @reachable_laptops_agree() }

  for a in 0..@laptops.size {
    for b in 0..@laptops.size {
      if @is_reachable(a) and @is_reachable(b) and not @cluster.are_in_step(a, b) { return false }
    }
  }

  true
}

pub spec fn Network.reachable_laptops_agree(self) -> Bool {
  every a, first in @cluster.nodes, b, second in @cluster.nodes {
    if @laptops.get(a) == Laptop { is_running: true, is_online: true }
        and @laptops.get(b) == Laptop { is_running: true, is_online: true } {
      first.saved.takeoff.agrees_with(second.saved.takeoff)
    }
  }
}

fn Network.transmit(edit self, id: PacketId, watch: fn(Event)) {
  packet = @cluster.in_flight[id]
  match packet.message {
    :range(_) => @counts.ranges += 1
    :acknowledgment(_) => @counts.acknowledgments += 1
    :repair_request => @counts.repair_requests += 1
    :full_copy(_) => @counts.full_copies += 1
  }

  is_cut_off = not @is_reachable(packet.receiver)
  if is_cut_off or @rng.below(100) < @faults.loss {
    @counts.lost += 1
    watch(Event { tick: @now, packet, fate: if is_cut_off { :unreachable } else { :lost } })
    @cluster.drop(id)
    return
  }

  repeats = @rng.below(100) < @faults.repeat
  first = @now + 1 + @rng.below(@faults.max_delay)
  @arrivals.push(
    Arrival { tick: first, packet: id, is_repeat: false, is_last: not repeats },
    is_sooner,
  )
  if repeats {
    second = first + 1 + @rng.below(@faults.max_delay)
    @arrivals.push(Arrival { tick: second, packet: id, is_repeat: true, is_last: true }, is_sooner)
  }
}

fn Network.arrive(edit self, arrival: Arrival, watch: fn(Event)) {
  claim @spares_the_unreachable(old self)

  packet = @cluster.in_flight[arrival.packet]
  if @is_reachable(packet.receiver) {
    if arrival.is_repeat { @counts.repeated += 1 }
    watch(Event {
      tick: @now,
      packet,
      fate: if arrival.is_repeat { :repeated } else { :delivered },
    })

    if @cluster.deliver(arrival.packet) is some(reply) { @transmit(reply, watch) }
  } else {
    @counts.lost += 1
    watch(Event { tick: @now, packet, fate: :unreachable })
  }

  if arrival.is_last { @cluster.drop(arrival.packet) }
}
