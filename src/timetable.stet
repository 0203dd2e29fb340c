// When the packets that are in flight will arrive.
import ./cluster { PacketId }

pub data Arrival { tick: Int, packet: PacketId, is_last: Bool }

fn is_sooner(a: Arrival, b: Arrival) -> Bool { (a.tick, a.packet) < (b.tick, b.packet) }

pub type Timetable { heap: Heap<Arrival> }
  claim is_heap(@heap.items(), is_sooner)
  claim every arrival in @heap.items() { @heap.items().count_of(arrival) == 1 }

pub spec fn Timetable.arrivals(self) -> [Arrival] { @heap.items() }

pub spec fn Timetable.count_due(self, tick: Int) -> Int {
  @arrivals().count(arrival => arrival.tick <= tick)
}

// The tick of the last arrival, or `now` if that's later.
pub spec fn Timetable.last_tick(self, now: Int) -> Int {
  claim result >= now and every arrival in @arrivals() { arrival.tick <= result }

  max(now, @arrivals().map(arrival => arrival.tick).max() else now)
}

pub fn Timetable.new() -> Timetable {
  claim result.arrivals().is_empty()

  Timetable { heap: Heap() }
}

pub fn Timetable.add(edit self, arrival: Arrival) {
  proved require not @arrivals().has(arrival)
  claim every other: Arrival {
    @arrivals().has(other) == ((old self).arrivals().has(other) or other == arrival)
  }

  claim every tick: Int {
    tick >= arrival.tick or @count_due(tick) == (old self).count_due(tick)
  }

  @heap.push(arrival, is_sooner)
}

// The tick of the soonest arrival.
pub fn Timetable.next_tick(self) -> Int? {
  claim (result is none) == @arrivals().is_empty()
  claim if result is some(tick) {
    @arrivals().any(arrival => arrival.tick == tick)
      and every arrival in @arrivals() { tick <= arrival.tick }
  }

  @heap.peek()?.tick
}

// Removes the soonest arrival, if it's due by the tick.
pub fn Timetable.take_due(edit self, tick: Int) -> Arrival? {
  claim if result is none {
    identical(self, old self) and every arrival in @arrivals() { tick < arrival.tick }
  }

  claim if result is some(due) {
    due.tick <= tick
      and (old self).arrivals().has(due)
      and @count_due(tick) < (old self).count_due(tick)
      and (every later in @arrivals() { due.tick <= later.tick })
      and every other: Arrival {
        @arrivals().has(other) == ((old self).arrivals().has(other) and other != due)
      }
  }

  if try @next_tick() > tick { return none }
  @heap.pop(is_sooner)
}
