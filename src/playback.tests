import ./cluster { Edit }
import ./network { Faults }
import ./takeoff { Takeoff }

type Laptop = Int where 0 <= it <= 2
type Word = wall | beam | capital_wall | spaced_wall
type Ticks = Int where 1 <= it <= 12

type Move =
  | add(Laptop, Word)
  | correct(Laptop, Word)
  | remove(Laptop, Word)
  | correct_by_id(Laptop, u8)
  | remove_by_id(Laptop, u8)
  | combine(Laptop, Word, Word)
  | combine_by_id(Laptop, u8, u8)
  | separate(Laptop, Word)
  | duplicate(Laptop, Word)  // it adds an item, and combines it with the one that was added before
  | clash(Laptop, Word)      // it adds an item, and removes it while the next laptop corrects it
  | offline(Laptop)
  | online(Laptop)
  | restart(Laptop)
  | run(Ticks)
  | settle

// Every id is tried after every move, on a copy, so a run's time grows with the cube of its length.
type Moves = List<Move> where it.size <= 100

// These are checked less often.
type ManyMoves = List<Move> where 300 <= it.size <= 500

const names: List<Text> = ["ann", "bob", "cy"]

fn Word.spelling(self) -> Str {
  match self {
    :capital_wall => "Wall"
    :spaced_wall => "\u{a0}wall"
    :wall | :beam => @name
  }
}

// Every word but one looks like "wall".
fn are_alike(a: Str, b: Str) -> Bool { (a == "beam") == (b == "beam") }

// One item of what `show` prints, with the id and the name of each of its parts.
data Row { parts: List<(Text, Text)>, is_counted: Bool }

// The id of the first part that the laptop added with the name, or else of the first with the name.
fn Row.id_for(self, id: NodeId, name: Str) -> Text? {
  ids = @parts.filter(part => part.1 == name).map(part => part.0)
  ids.first_where(it => it.starts_with("@{names[id]}.")) else ids.first()
}

// Whether the laptop added a part with the name.
fn Row.is_mine(self, id: NodeId, name: Str) -> Bool {
  @parts.any(part => part.1 == name and part.0.starts_with("@{names[id]}."))
}

fn Row.is_like(self, name: Str) -> Bool { @parts.any(part => are_alike(part.1, name)) }

// Whether the laptop added a part with the name, or with a like one.
fn Row.is_mine_like(self, id: NodeId, name: Str) -> Bool {
  @parts.any(part => are_alike(part.1, name) and @is_mine(id, part.1))
}

fn Row.has_part(self, id: Str) -> Bool { @parts.any(part => part.0 == id) }

fn Player.rows_shown(self, id: NodeId) -> List<Row> {
  var rows = List<Row>(), is_mine = false
  for line in report.takeoffs(names, @network).lines() {
    words = line.words().list()
    if not line.starts_with(" ") {
      is_mine = line.contains(names[id])
    } else if is_mine and words[0] != "totals:" {
      var parts: List<(Text, Text)> = [(words[0], words[2])]
      for at in 4..words.size {
        if words[at].starts_with("@") {
          parts.push((words[at], words[at + 1].trim_suffix(",").trim_suffix(";")))
        }
      }

      rows.push(Row { parts, is_counted: words[3] != "removed" })
    }
  }

  rows
}

// Plays one line, and returns the message if it's refused.
fn Player.attempt(edit self, command: Command) -> Text? {
  @obey(command, _ => {}, _ => {}) catch e {
    return match e {
      Problem(problem) => problem.message
      Refusal(refusal) => refusal.message
    }
  }

  none
}

fn saved_state(network: Network) -> List<(Takeoff, Int, Int)> {
  network.cluster.nodes.map(it => (it.saved.takeoff, it.saved.items_added, it.saved.latest_change))
}

// The action has to do just what the edit does when it's given straight to the laptop.
fn Player.expect_edit(self, id: NodeId, action: Action, change: Edit) {
  var trial = copy self, direct = copy @network, expected: Text? = none
  _ = direct.enter(id, change) catch refusal { expected = refusal.message }
  expect trial.attempt(:act(id, action)) == expected
  expect saved_state(trial.network) == saved_state(direct)
}

fn Player.expect_refusal(self, id: NodeId, action: Action, message: Str) {
  var trial = copy self
  expect trial.attempt(:act(id, action)) == message
  expect saved_state(trial.network) == saved_state(@network)
}

type Verb = remove | correct | combine_as_first | combine_as_second | combine_twice | separate

// The rows that the estimator could mean by a name, of those that have it or a like one.
fn rows_meant(id: NodeId, name: Str, verb: Verb, alike: [Row]) -> List<Row> {
  named = alike.filter(row => row.id_for(id, name) is not none)
  mine = named.filter(row => row.is_mine(id, name))
  if named.is_empty() { return [] }
  if verb == :remove { return copy alike }
  if mine.is_empty() {
    return alike.filter(row => named.has(row) or row.is_mine_like(id, name))
  }

  if verb == :combine_twice { named } else { mine }
}

// Tries each edit by the word, on a copy of the player. It's combined with the last counted row,
// and with itself.
fn Player.check_word(self, id: NodeId, word: Str, rows: [Row]) {
  known = @network.cluster.nodes[id].saved.takeoff.entries.keys()
  partner = rows.last_where(row => row.is_counted).map(row => row.parts[0].0)
  for verb in Verb.all {
    is_id = word.starts_with("@")
    action: Action = match verb {
      :remove => :remove(word)
      :correct => :correct(word, 3)
      :combine_as_first | :combine_twice if is_id => continue  // These only matter for a name.
      :combine_as_first => :combine(word, partner else continue)
      :combine_as_second => :combine(partner else continue, word)
      :combine_twice => :combine(word, word)
      :separate => :separate(word)
    }

    alike = rows.filter(row => row.is_like(word) and (verb == :remove or row.is_counted))
    choices = if is_id {
      known.map(item => report.item_id(names, item)).filter(it => it == word)
    } else {
      rows_meant(id, word, verb, alike).map(row => row.id_for(id, word) else row.parts[0].0)
    }

    match choices {
      [] if known.any(item => item.name == word) =>
        @expect_refusal(id, action, "that item was removed")
      [] => @expect_refusal(id, action, "this laptop doesn't have that item")
      [only] if verb == :remove and combined_row(rows, only) is some(row) => {
        ids = row.parts.map(part => part.0).join(", ")
        @expect_refusal(id, action, "that item is combined, so separate it first: {ids}")
      }
      [only] => {
        item = with_id(known, only)
        @expect_edit(id, action, match verb {
          :remove => :remove(item)
          :correct => :correct(item, 3)
          :combine_as_first => :combine(item, with_id(known, partner else panic("it was skipped")))
          :combine_as_second => :combine(with_id(known, partner else panic("it was skipped")), item)
          :combine_twice => :combine(item, item)
          :separate => :separate(item)
        })
      }
      else => {
        ids = alike.map(row => row.parts[0].0).join(", ")
        @expect_refusal(
          id,
          action,
          "several items are called {word}, so use one of their ids: {ids}",
        )
      }
    }
  }
}

// Whatever the rule for choosing is, neither the name of my counted item nor a like one leads to a
// colleague's separate item.
fn Player.check_stays_with_mine(self, id: NodeId, name: Str, rows: [Row]) {
  mine = rows.filter(row => row.is_counted and row.is_mine_like(id, name))
  if mine.is_empty() { return }
  var trial = copy self
  for among in Among.all {
    item = trial.find(id, name, among) catch e {
      // Only a spelling that none of mine has can be unknown, or removed.
      expect e is Problem(_) or not mine.any(row => row.is_mine(id, name))
      continue
    }

    expect mine.any(row => row.has_part(report.item_id(names, item)))
  }
}

// Nor does a removal choose between items that an estimator could take for each other.
fn Player.check_removal_never_guesses(self, id: NodeId, name: Str, rows: [Row]) {
  if rows.count(row => row.is_like(name)) < 2 { return }
  var trial = copy self
  expect trial.attempt(:act(id, :remove(name))) is not none
}

// Nor does a tie that I make by name go to a colleague's part, when one of mine has the name.
fn Player.check_ties_my_part(self, id: NodeId, name: Str, rows: [Row]) {
  mine = rows.first_where(row => row.is_counted and row.is_mine(id, name)) else return
  kind = with_id(@network.cluster.nodes[id].saved.takeoff.entries.keys(), mine.parts[0].0).kind
  for action in [Action.combine(name, "new"), :combine("new", name)] {
    var trial = copy self
    expect trial.attempt(:act(id, :add("new", kind, 1))) is none
    if trial.attempt(:act(id, action)) is not none { continue }
    ties = trial.network.cluster.nodes[id].saved.takeoff.ties.statuses
    tie = ties.key_at(ties.size - 1)
    expect (tie.first.author, tie.second.author) == (id, id)
  }
}

fn combined_row(rows: [Row], id: Str) -> Row? {
  rows.first_where(row => row.parts.size > 1 and row.has_part(id))
}

fn with_id(known: [Item], id: Str) -> Item {
  known.first_where(item => report.item_id(names, item) == id) else panic("it's listed")
}

// The lines that make a move. `ids` has the id of every item that has been added.
fn Move.lines(self, edit ids: List<Text>) -> List<Command> {
  if self is :add(id, _) | :clash(id, _) | :duplicate(id, _) {
    prefix = "@{names[id]}."
    ids.push("{prefix}{ids.count(it => it.starts_with(prefix)) + 1}")
  }

  match self {
    :add(id, word) => [:act(id, :add(word.spelling(), :length, 1))]
    :correct(id, word) => [:act(id, :correct(word.spelling(), 2))]
    :remove(id, word) => [:act(id, :remove(word.spelling()))]
    :correct_by_id(_, _) | :remove_by_id(_, _) | :combine_by_id(_, _, _) if ids.is_empty() => []
    :correct_by_id(id, at) => [:act(id, :correct(ids[Int(at) % ids.size], 2))]
    :remove_by_id(id, at) => [:act(id, :remove(ids[Int(at) % ids.size]))]
    :combine(id, first, second) => [:act(id, :combine(first.spelling(), second.spelling()))]
    :combine_by_id(id, first, second) => [
      :act(id, :combine(ids[Int(first) % ids.size], ids[Int(second) % ids.size])),
    ]
    :separate(id, word) => [:act(id, :separate(word.spelling()))]
    :duplicate(id, word) => [
      :act(id, :add(word.spelling(), :length, 1)),
      :settle,
      :act(id, :combine(ids[ids.size - 1], ids[max(ids.size - 2, 0)])),
    ]
    :clash(id, word) => [
      :act(id, :add(word.spelling(), :area, 1)),
      :settle,
      :act(id, :remove(ids[ids.size - 1])),
      :act((id + 1) % names.size, :correct(ids[ids.size - 1], 2)),
    ]
    :offline(id) => [:act(id, :offline)]
    :online(id) => [:act(id, :online)]
    :restart(id) => [:act(id, :crash), :act(id, :restart)]
    :run(ticks) => [:run(u32(ticks))]
    :settle => [:settle]
  }
}

fn player_with_faults(seed: Int) -> Player {
  network = Network(names.size, 2, Faults { loss: 20, repeat: 20, max_delay: 6 }, seed)
  Player { network, names }
}

// Tries every name, and each of these ids, on every laptop.
fn Player.check_words(self, ids: [Text]) {
  for id in 0..names.size {
    rows = @rows_shown(id)
    for word in Word.all {
      @check_word(id, word.spelling(), rows)
      @check_stays_with_mine(id, word.spelling(), rows)
      @check_removal_never_guesses(id, word.spelling(), rows)
      @check_ties_my_part(id, word.spelling(), rows)
    }

    for word in ids { @check_word(id, word, rows) }
  }
}

test "after any edits, a name means just what the laptop lists, and a refusal changes nothing" (
  moves: Moves,
  seed: Int,
) {
  set_time_limit(480s)
  var player = player_with_faults(seed), ids = List<Text>()
  for move in moves {
    for line in move.lines(edit ids) { _ = player.attempt(line) }
    player.check_words(ids)
  }
}

test "that's still so through several hundred moves" (moves: ManyMoves, seed: Int) {
  set_time_limit(480s)
  var player = player_with_faults(seed), ids = List<Text>()
  for at, move in moves {
    for line in move.lines(edit ids) { _ = player.attempt(line) }
    if at % 10 == 0 { player.check_words([]) }
  }

  player.check_words(ids)
}
