test "arrivals come out when they're due, in the order of their ticks and then their packets" {
  var timetable = Timetable(), taken = List<PacketId>()
  for (tick, packet) in [(3, 1), (2, 4), (2, 3), (1, 5)] {
    timetable.add(Arrival { tick, packet, is_last: true })
  }

  while timetable.take_due(2) is some(arrival) { taken.push(arrival.packet) }
  expect taken == [5, 3, 4] and timetable.next_tick() == 3
}
