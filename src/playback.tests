import ./network { no_faults }
import ./takeoff { Takeoff }

type Laptop = Int where 0 <= it <= 1
type Word = wall | beam
type Move = add(Laptop, Word) | remove(Laptop, Word) | remove_by_id(Laptop, u8) | settle | restart

const names: List<Text> = ["ann", "bob"]

// What a word means on a laptop, found by reading its whole takeoff.
fn meanings(takeoff: Takeoff, word: Str) -> List<Item> {
  known = takeoff.entries.keys().filter(it => it.name == word or report.item_id(names, it) == word)
  counted = known.filter(item => not takeoff.entries[item].is_removed)
  if counted.is_empty() { known } else { counted }
}

fn Player.check_word(edit self, id: NodeId, word: Str) {
  expected = meanings(@network.cluster.nodes[id].saved.takeoff, word)
  item = @find(id, word) catch e {
    match e {
      Refusal(refusal) => expect refusal == :unknown_item and expected.is_empty()
      Problem(problem) => {
        expect expected.size > 1 and problem.message.count("@") == expected.size
        expect expected.all(it => problem.message.contains(report.item_id(names, it)))
      }
    }

    return
  }

  expect expected == [item]
}

test "after any edits, a word means just what the laptop's takeoff says" (moves: List<Move>) {
  var player = Player { network: Network(2, 2, no_faults, 1), names }, ids = List<Text>()
  for move in moves {
    // A step that's refused changes nothing, so the run goes on.
    match move {
      :add(id, word) => {
        player.act(id, :add(word.name, :length, 1))
        ids.push("@{names[id]}.{player.network.cluster.nodes[id].saved.items_added}")
      }
      :remove(id, word) => player.act(id, :remove(word.name)) catch _ {}
      :remove_by_id(id, at) => if not ids.is_empty() {
        player.act(id, :remove(ids[Int(at) % ids.size])) catch _ {}
      }
      :settle => player.network.settle_unwatched()
      :restart => for action in [Action.crash, :restart] { player.act(0, action) }
    }

    for id in 0..2 {
      for word in Word.all { player.check_word(id, word.name) }
      for word in ids { player.check_word(id, word) }
    }
  }
}
