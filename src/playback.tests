// Makes random edits, and checks which item each name and id then means on each laptop. `predict`
// is a model of the rules for that, and three more checks look for harm without going by them.
import ./cluster { Edit }
import ./network { Faults }
import ./takeoff { Takeoff }

type Laptop = Int where 0 <= it <= 2
type Word = wall | beam | capital_wall | spaced_wall
type Ticks = Int where 1 <= it <= 12

type Move =
  | add(Laptop, Word)
  | correct(Laptop, Word)
  | remove(Laptop, Word)
  | correct_by_id(Laptop, u8)
  | remove_by_id(Laptop, u8)
  | combine(Laptop, Word, Word)
  | combine_by_id(Laptop, u8, u8)
  | separate(Laptop, Word)
  | duplicate(Laptop, Word)  // it adds an item, and combines it with the one that was added before
  | clash(Laptop, Word)      // it adds an item, and removes it while the next laptop corrects it
  | offline(Laptop)
  | online(Laptop)
  | restart(Laptop)
  | run(Ticks)
  | settle

// Every id is tried after every move, on a copy, so a run's time grows with the cube of its length.
type Moves = List<Move> where it.size <= 100

// These are checked less often.
type ManyMoves = List<Move> where 300 <= it.size <= 500

const names: List<Text> = ["ann", "bob", "cy"]

fn Word.spelling(self) -> Str {
  match self {
    :capital_wall => "Wall"
    :spaced_wall => "\u{a0}wall"
    :wall | :beam => @name
  }
}

// Every word but one looks like "wall".
fn are_alike(a: Str, b: Str) -> Bool { (a == "beam") == (b == "beam") }

// One item, as it's read back from what `show` prints.
data ShownRow { parts: List<ShownPart>, is_counted: Bool }
data ShownPart { id: Text, name: Text }

fn ShownRow.id(self) -> Text { @parts[0].id }

// The id of the first part that the laptop added with the name, or else of the first with the name.
fn ShownRow.id_for(self, id: NodeId, name: Str) -> Text? {
  ids = @parts.filter(part => part.name == name).map(part => part.id)
  ids.first_where(it => it.starts_with("@{names[id]}.")) else ids.first()
}

// Whether the laptop added a part with the name.
fn ShownRow.is_mine(self, id: NodeId, name: Str) -> Bool {
  @parts.any(part => part.name == name and part.id.starts_with("@{names[id]}."))
}

fn ShownRow.is_like(self, name: Str) -> Bool { @parts.any(part => are_alike(part.name, name)) }

// Whether the laptop added a part with the name, or with a like one.
fn ShownRow.is_mine_like(self, id: NodeId, name: Str) -> Bool {
  @parts.any(part => are_alike(part.name, name) and @is_mine(id, part.name))
}

fn ShownRow.has_part(self, id: Str) -> Bool { @parts.any(part => part.id == id) }

// The rows that `show` prints for one laptop.
fn Player.rows_shown(self, id: NodeId) -> List<ShownRow> {
  var rows = List<ShownRow>(), is_in_its_listing = false
  for line in report.takeoffs(names, @network).lines() {
    words = line.words().list()
    if not line.starts_with(" ") {
      is_in_its_listing = line.contains(names[id])
    } else if is_in_its_listing and words[0] != "totals:" {
      var parts: List<ShownPart> = [ShownPart { id: words[0], name: words[2] }]
      for at in 4..words.size {
        if words[at].starts_with("@") {
          name = words[at + 1].trim_suffix(",").trim_suffix(";")
          parts.push(ShownPart { id: words[at], name })
        }
      }

      rows.push(ShownRow { parts, is_counted: words[3] != "removed" })
    }
  }

  rows
}

// Plays one line, and returns the message if it's refused.
fn Player.attempt(edit self, command: Command) -> Text? {
  @obey(command, _ => {}, _ => {}) catch e {
    return match e {
      Problem(problem) => problem.message
      Refusal(refusal) => refusal.message
    }
  }

  none
}

fn saved_state(network: Network) -> List<(Takeoff, Int, Int)> {
  network.cluster.nodes.map(it => (it.saved.takeoff, it.saved.items_added, it.saved.latest_change))
}

// The action has to do just what the edit does when it's given straight to the laptop.
fn Player.expect_edit(self, id: NodeId, action: Action, change: Edit) {
  var trial = copy self, direct = copy @network, expected: Text? = none
  _ = direct.enter(id, change) catch refusal { expected = refusal.message }
  expect trial.attempt(:act(id, action)) == expected
  expect saved_state(trial.network) == saved_state(direct)
}

fn Player.expect_refusal(self, id: NodeId, action: Action, message: Str) {
  var trial = copy self
  expect trial.attempt(:act(id, action)) == message
  expect saved_state(trial.network) == saved_state(@network)
}

// What a line does with the word that's being tried. A `combine` may have another item too.
type Verb =
  | remove
  | correct
  | separate
  | combine_twice
  | combine_as_first(Item)
  | combine_as_second(Item)

// The line, as an estimator would write it.
fn Verb.action(self, word: Str) -> Action {
  match self {
    :remove => :remove(word)
    :correct => :correct(word, 3)
    :separate => :separate(word)
    :combine_twice => :combine(word, word)
    :combine_as_first(other) => :combine(word, report.item_id(names, other))
    :combine_as_second(other) => :combine(report.item_id(names, other), word)
  }
}

// The edit that the line stands for, if its word means this item.
fn Verb.change(self, item: Item) -> Edit {
  match self {
    :remove => :remove(item)
    :correct => :correct(item, 3)
    :separate => :separate(item)
    :combine_twice => :combine(item, item)
    :combine_as_first(other) => :combine(item, other)
    :combine_as_second(other) => :combine(other, item)
  }
}

// A word is combined with the last counted row, if there is one, and with itself.
fn verbs_to_try(word: Str, rows: [ShownRow], known: [Item]) -> List<Verb> {
  var verbs: List<Verb> = [:remove, :correct, :separate]
  is_name = not word.starts_with("@")  // Two of the verbs only matter for a name.
  if is_name { verbs.push(:combine_twice) }
  if rows.last_where(row => row.is_counted) is some(last) {
    other = with_id(known, last.id())
    verbs.push(:combine_as_second(other))
    if is_name { verbs.push(:combine_as_first(other)) }
  }

  verbs
}

// The rows that the estimator could mean by a name, of those that have it or a like one.
fn rows_meant(id: NodeId, name: Str, verb: Verb, alike: [ShownRow]) -> List<ShownRow> {
  named = alike.filter(row => row.id_for(id, name) is not none)
  mine = named.filter(row => row.is_mine(id, name))
  if named.is_empty() { return [] }
  if verb == :remove { return copy alike }
  if mine.is_empty() {
    return alike.filter(row => named.has(row) or row.is_mine_like(id, name))
  }

  if verb == :combine_twice { named } else { mine }
}

// A word either means an item, or has its line refused with a message.
type Prediction = means(Item) | refused(Text)

// The model of README.md's rules. It goes by the rows that the laptop shows, and the items that it
// has heard of.
fn predict(id: NodeId, word: Str, verb: Verb, rows: [ShownRow], known: [Item]) -> Prediction {
  alike = rows.filter(row => row.is_like(word) and (verb == :remove or row.is_counted))
  choices = if word.starts_with("@") {
    known.map(item => report.item_id(names, item)).filter(it => it == word)
  } else {
    rows_meant(id, word, verb, alike).map(row => row.id_for(id, word) else row.id())
  }

  match choices {
    [] if known.any(item => item.name == word) => :refused("that item was removed")
    [] => :refused("this laptop doesn't have that item")
    [only] if verb == :remove and combined_row(rows, only) is some(row) => {
      ids = row.parts.map(part => part.id).join(", ")
      :refused("that item is combined, so separate it first: {ids}")
    }
    [only] => :means(with_id(known, only))
    else => {
      ids = alike.map(row => row.id()).join(", ")
      :refused("several items are called {word}, so use one of their ids: {ids}")
    }
  }
}

// Tries each edit by the word, on a copy of the player.
fn Player.check_word(self, id: NodeId, word: Str, rows: [ShownRow]) {
  known = @network.cluster.nodes[id].saved.takeoff.entries.keys()
  for verb in verbs_to_try(word, rows, known) {
    match predict(id, word, verb, rows, known) {
      :means(item) => @expect_edit(id, verb.action(word), verb.change(item))
      :refused(message) => @expect_refusal(id, verb.action(word), message)
    }
  }
}

// The item that the program takes a name to mean.
fn Player.item_chosen(edit self, id: NodeId, name: Str, verb: Verb) -> Item {
  takeoff = takeoff_on(@network, id)
  match verb {
    :remove => choice.item_to_remove(edit @catalogs[id], takeoff, name)
    :combine_twice => choice.items_to_combine(edit @catalogs[id], takeoff, name, name).0
    else => choice.item_to_change(edit @catalogs[id], takeoff, name)
  }
}

// Whatever the rule for choosing is, neither the name of my counted item nor a like one leads to a
// colleague's separate item.
fn Player.check_stays_with_mine(self, id: NodeId, name: Str, rows: [ShownRow]) {
  mine = rows.filter(row => row.is_counted and row.is_mine_like(id, name))
  if mine.is_empty() { return }
  var trial = copy self
  for verb in [Verb.remove, :correct, :combine_twice] {
    item = trial.item_chosen(id, name, verb) catch e {
      // Only a spelling that none of mine has can be unknown, or removed.
      expect e is Problem(_) or not mine.any(row => row.is_mine(id, name))
      continue
    }

    expect mine.any(row => row.has_part(report.item_id(names, item)))
  }
}

// Nor does a removal choose between items that an estimator could take for each other.
fn Player.check_removal_never_guesses(self, id: NodeId, name: Str, rows: [ShownRow]) {
  if rows.count(row => row.is_like(name)) < 2 { return }
  var trial = copy self
  expect trial.attempt(:act(id, :remove(name))) is not none
}

// Nor does a tie that I make by name go to a colleague's part, when one of mine has the name.
fn Player.check_ties_my_part(self, id: NodeId, name: Str, rows: [ShownRow]) {
  mine = rows.first_where(row => row.is_counted and row.is_mine(id, name)) else return
  kind = with_id(@network.cluster.nodes[id].saved.takeoff.entries.keys(), mine.id()).kind
  for action in [Action.combine(name, "new"), :combine("new", name)] {
    var trial = copy self
    expect trial.attempt(:act(id, :add("new", kind, 1))) is none
    if trial.attempt(:act(id, action)) is not none { continue }
    ties = trial.network.cluster.nodes[id].saved.takeoff.ties.statuses
    tie = ties.key_at(ties.size - 1)
    expect (tie.first.author, tie.second.author) == (id, id)
  }
}

fn combined_row(rows: [ShownRow], id: Str) -> ShownRow? {
  rows.first_where(row => row.parts.size > 1 and row.has_part(id))
}

fn with_id(known: [Item], id: Str) -> Item {
  known.first_where(item => report.item_id(names, item) == id) else panic("it's listed")
}

// The lines that make a move. `ids` has the id of every item that has been added.
fn Move.lines(self, edit ids: List<Text>) -> List<Command> {
  if self is :add(id, _) | :clash(id, _) | :duplicate(id, _) {
    prefix = "@{names[id]}."
    ids.push("{prefix}{ids.count(it => it.starts_with(prefix)) + 1}")
  }

  match self {
    :add(id, word) => [:act(id, :add(word.spelling(), :length, 1))]
    :correct(id, word) => [:act(id, :correct(word.spelling(), 2))]
    :remove(id, word) => [:act(id, :remove(word.spelling()))]
    :correct_by_id(_, _) | :remove_by_id(_, _) | :combine_by_id(_, _, _) if ids.is_empty() => []
    :correct_by_id(id, at) => [:act(id, :correct(ids[Int(at) % ids.size], 2))]
    :remove_by_id(id, at) => [:act(id, :remove(ids[Int(at) % ids.size]))]
    :combine(id, first, second) => [:act(id, :combine(first.spelling(), second.spelling()))]
    :combine_by_id(id, first, second) => [
      :act(id, :combine(ids[Int(first) % ids.size], ids[Int(second) % ids.size])),
    ]
    :separate(id, word) => [:act(id, :separate(word.spelling()))]
    :duplicate(id, word) => [
      :act(id, :add(word.spelling(), :length, 1)),
      :settle,
      :act(id, :combine(ids[ids.size - 1], ids[max(ids.size - 2, 0)])),
    ]
    :clash(id, word) => [
      :act(id, :add(word.spelling(), :area, 1)),
      :settle,
      :act(id, :remove(ids[ids.size - 1])),
      :act((id + 1) % names.size, :correct(ids[ids.size - 1], 2)),
    ]
    :offline(id) => [:act(id, :offline)]
    :online(id) => [:act(id, :online)]
    :restart(id) => [:act(id, :crash), :act(id, :restart)]
    :run(ticks) => [:run(u32(ticks))]
    :settle => [:settle]
  }
}

fn player_with_faults(seed: Int) -> Player {
  network = Network(names.size, 2, Faults { loss: 20, repeat: 20, max_delay: 6 }, seed)
  Player(network, names)
}

// Tries every name, and each of these ids, on every laptop.
fn Player.check_words(self, ids: [Text]) {
  for id in 0..names.size {
    rows = @rows_shown(id)
    for word in Word.all {
      @check_word(id, word.spelling(), rows)
      @check_stays_with_mine(id, word.spelling(), rows)
      @check_removal_never_guesses(id, word.spelling(), rows)
      @check_ties_my_part(id, word.spelling(), rows)
    }

    for word in ids { @check_word(id, word, rows) }
  }
}

test "after any edits, a name means just what the laptop lists, and a refusal changes nothing" (
  moves: Moves,
  seed: Int,
) {
  set_time_limit(480s)
  var player = player_with_faults(seed), ids = List<Text>()
  for move in moves {
    for line in move.lines(edit ids) { _ = player.attempt(line) }
    player.check_words(ids)
  }
}

test "after hundreds of moves, a name means just what's listed, and a refusal changes nothing" (
  moves: ManyMoves,
  seed: Int,
) {
  set_time_limit(480s)
  var player = player_with_faults(seed), ids = List<Text>()
  for at, move in moves {
    for line in move.lines(edit ids) { _ = player.attempt(line) }
    if at % 10 == 0 { player.check_words([]) }
  }

  player.check_words(ids)
}
