// Why `settle` ends.
//
// With no faults, a laptop that's waiting for a peer sends a range within `ticks_between_sends`,
// and has its acknowledgment one exchange later. The ranges that it sent meanwhile take one more
// exchange to die down. That makes a round. Only news can start another, and news runs out.
part of network

// The tick by which the network will have settled, unless some laptop learns something first.
spec fn Network.deadline(self) -> Int { @settles_by.number - ticks_in_round * @cluster.news_left() }

// The first tick that hasn't ended in which the laptop's timer runs out.
spec fn Network.next_send(self, id: Int) -> Int {
  @now + 1 + (id - @now - 1).floor_mod(ticks_between_sends)
}

// Whether the arrival and all the replies to it will be over by the tick.
spec fn Network.ends_by(self, arrival: Arrival, tick: Int) -> Bool {
  @cluster.in_flight.get(arrival.packet) is some(packet)
    and arrival.tick + packet.message.replies_left() <= tick
}

// Whether the arrival will bring the peer up to date, with an exchange's time to spare.
spec fn Network.serves(self, arrival: Arrival, origin: Int, peer: Int) -> Bool {
  @ends_by(arrival, @deadline() - ticks_in_exchange)
    and @cluster.catches_up(@cluster.in_flight[arrival.packet], origin, peer)
}

spec fn Network.is_served(self, arrivals: [Arrival], origin: Int, peer: Int) -> Bool {
  not @has_more_to_say(origin, peer) or any arrival in arrivals { @serves(arrival, origin, peer) }
}

// Whether the network will meet its deadline, given the arrivals that are still to come.
spec fn Network.is_on_schedule(self, arrivals: [Arrival]) -> Bool {
  @faults == no_faults
    and (every arrival in arrivals { @ends_by(arrival, @deadline()) })
    and every origin in 0..@laptops.size, peer in 0..@laptops.size {
      @is_served(arrivals, origin, peer)
        or @next_send(origin) + ticks_in_exchange <= @deadline() - ticks_in_exchange
    }
}

// Whether the network is on schedule, and has time for the current tick.
spec fn Network.is_in_time(self) -> Bool {
  @is_on_schedule(@timetable.arrivals()) and @now < @deadline()
}

// Whether the arrival is a reply to the packet, and comes in the next tick.
spec fn Network.is_prompt_reply(self, arrival: Arrival, packet: Packet) -> Bool {
  arrival.tick == @now + 2
    and @cluster.in_flight.get(arrival.packet) is some(reply)
    and reply.message.replies_left() < packet.message.replies_left()
}

// What the arrival of a packet does to a network that has no faults.
spec fn Network.has_passed_on(self, earlier: Network, packet: Packet) -> Bool {
  (every arrival in @timetable.arrivals() {
    earlier.timetable.arrivals().has(arrival) or @is_prompt_reply(arrival, packet)
  })
    and (@cluster.news_left() < earlier.cluster.news_left()
      or (@cluster.has_no_news_since(earlier.cluster)
        and every origin in 0..@laptops.size, peer in 0..@laptops.size {
          if earlier.cluster.catches_up(packet, origin, peer) and @has_more_to_say(origin, peer) {
            any arrival in @timetable.arrivals() {
              @is_prompt_reply(arrival, packet)
                and @cluster.catches_up(@cluster.in_flight[arrival.packet], origin, peer)
            }
          }
        }))
}

// News puts the deadline back by a round, which is time enough to start again. Otherwise a reply
// takes over whatever the arrival was doing.
proof fn arrival_keeps_schedule(before: Network, arrival: Arrival, after: Network) {
  require arrival.tick == before.now + 1, before.now < before.deadline()
  require before.is_on_schedule(before.timetable.arrivals() + [arrival])
  require after.is_later_in_tick(before)
  require after.has_passed_on(before, before.cluster.in_flight[arrival.packet])
  claim after.is_in_time()

  spec arrivals = after.timetable.arrivals()
  prove every other in arrivals { after.ends_by(other, after.deadline()) }
  if after.cluster.news_left() >= before.cluster.news_left() {
    prove every origin in 0..after.laptops.size, peer in 0..after.laptops.size {
      if before.is_served(before.timetable.arrivals() + [arrival], origin, peer) {
        after.is_served(arrivals, origin, peer)
      }
    } by {
      prove if before.serves(arrival, origin, peer) { after.is_served(arrivals, origin, peer) }
    }
  }
}

// Whether all that has happened since the earlier state is that ranges were sent, in good time.
spec fn Network.has_only_sent_since(self, earlier: Network) -> Bool {
  @is_later_in_tick(earlier)
    and identical(@cluster.nodes, earlier.cluster.nodes)
    and identical(@cluster.history, earlier.cluster.history)
    and if earlier.is_in_time() { @is_in_time() }
}

// Whether each peer that the laptop is waiting for will be brought up to date in time.
spec fn Network.has_served_peers(self, origin: Int, peer_count: Int) -> Bool {
  every peer in 0..peer_count { @is_served(@timetable.arrivals(), origin, peer) }
}

proof fn peers_stay_served(before: Network, after: Network) {
  require after.is_later_in_tick(before)
  require identical(after.cluster.nodes, before.cluster.nodes)
  require identical(after.cluster.history, before.cluster.history)
  claim every origin in 0..after.laptops.size, peer in 0..after.laptops.size {
    if before.is_served(before.timetable.arrivals(), origin, peer) {
      after.is_served(after.timetable.arrivals(), origin, peer)
    }
  }
}
