type SubjectNumber = Int where 0 <= it <= 5
type Times = Int where 1 <= it <= 20
type Step = push(SubjectNumber, Times) | discard(Times)
type Steps = List<Step> where it.size <= 30

// Items and ties whose authors and numbers overlap.
fn subject(number: SubjectNumber) -> Subject {
  wall = Item { author: number % 2, number: 1 + number / 2, name: "wall", kind: :length }
  if number < 4 { return :item(wall) }
  :tie(Tie { author: wall.author, number: 1, first: wall, second: Item { ..wall, number: 1 } })
}

test "the log finds just the first changes that a plain search does" (steps: Steps) {
  var log = ChangeLog(), plain = List<Int>()
  for step in steps {
    match step {
      :push(number, times) => for _ in 0..times {
        log.push(subject(number))
        plain.push(number)
      }
      :discard(times) => for _ in 0..min(times, plain.size) {
        log.discard_first()
        plain.remove(0)
      }
    }

    var firsts = Map<Int, Size>()
    expect log.first_changes(plain.size).is_empty()
    for start, number in reverse plain {
      firsts[number] = start
      expect log.first_changes(start) == firsts.values().sorted()
    }

    expect log.latest.size == firsts.size  // Nothing is kept of a subject that has left the log.
  }
}
