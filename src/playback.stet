// Plays a script on a simulated network.
import ./catalog { Catalog }
import ./entry { NodeId }
import ./network { Event, Network }
import ./node { Refusal, check_present }
import ./report
import ./script { Action, Command, Mistake, Problem, Script }
import ./takeoff { Item, Takeoff }
import ./ties { connects_to_itself, group_is_shared }

type Player { network: Network, names: [Text], catalogs: Map<NodeId, Catalog> = Map() }

// Stops at the first step that can't be taken, and fails with its Mistake.
pub fn play(script: Script, take network: Network, print: fn(Str), watch: fn(Event)) {
  require network.laptops.size == script.names.size

  var player = Player { network, names: script.names }
  for step in script.steps {
    player.obey(step.command, print, watch) catch e {
      message = match e {
        Problem(problem) => problem.message
        Refusal(refusal) => refusal.message
      }

      fail Mistake { line_number: step.line_number, message }
    }
  }
}

fn Player.obey(edit self, command: Command, print: fn(Str), watch: fn(Event)) {
  match command {
    :act(id, action) => @act(id, action)
    :run(ticks) => for _ in 0..ticks {
      @network.tick(event => observe(edit @catalogs, event, watch))
    }
    :settle => @network.settle(event => observe(edit @catalogs, event, watch))
    :show => print(report.takeoffs(@names, @network))
  }
}

// Tells a laptop's catalog what's delivered to it, and passes the event on.
fn observe(edit catalogs: Map<NodeId, Catalog>, event: Event, watch: fn(Event)) {
  if event.fate is :delivered | :repeated
      and edit catalogs.get(event.packet.receiver) is some(catalog) {
    match event.packet.message {
      :range(range) => catalog.notice(range.changes)
      :full_copy(full) => catalog.notice(full.takeoff)
      :acknowledgment(_) | :repair_request => {}
    }
  }

  watch(event)
}

fn Player.act(edit self, id: NodeId, action: Action) {
  is_running = @network.laptops[id].is_running
  match action {
    :offline => @network.set_online(id, false)
    :online => @network.set_online(id, true)
    :restart if is_running => fail Problem { message: "{@names[id]} hasn't crashed" }
    :restart => @network.restart(id)
    _ if not is_running => fail Problem { message: "{@names[id]} has crashed, and needs a restart" }
    :crash => @network.crash(id)
    :add(name, kind, quantity) => _ = @network.enter(id, :add(name, kind, quantity))
    :correct(word, quantity) =>
      _ = @network.enter(id, :correct(@find(id, word, :mine_first), quantity))
    // A removal is for good, so it never chooses between lookalikes (rule 7 in NOTES.md).
    :remove(word) => @remove(id, @find(id, word, :listed))
    :combine(first_word, second_word) => {
      // One name twice can't be meant as my item twice.
      among: Among = if first_word == second_word { :counted } else { :mine_first }
      first = @find(id, first_word, among)
      second = @find(id, second_word, among)
      _ = @network.enter(id, :combine(first, second))
    }
    :separate(word) => _ = @network.enter(id, :separate(@find(id, word, :mine_first)))
  }
}

// The refusal of a combined item gives its parts.
fn Player.remove(edit self, id: NodeId, item: Item) {
  _ = @network.enter(id, :remove(item)) catch :combined_item {
    parts = @network.cluster.nodes[id].saved.takeoff.parts(item)
    fail Problem { message: "{Refusal.combined_item.message}: {id_list(@names, parts)}" }
  }
}

fn id_list(names: [Text], items: [Item]) -> Text {
  items.map(item => report.item_id(names, item)).join(", ")
}

// The items that a name chooses among.
type Among =
  | counted
  | mine_first  // those that are counted, and of several the one that's mine
  | listed

// The item that a name or an id means on one laptop. Of a combined item, that's the part with the
// id, or the first part with the name that the laptop added, or else the first with the name.
fn Player.find(edit self, id: NodeId, word: Str, among: Among) -> Item {
  takeoff = @network.cluster.nodes[id].saved.takeoff
  edit catalog = @catalogs.get_or_insert(id, Catalog(id))
  if word.starts_with("@") {
    item = catalog.with_id(@names, takeoff, word) else fail Refusal.unknown_item
    if among != :listed { check_present(takeoff, item) }
    return item
  }

  catalog.read_new_names(takeoff)
  if not catalog.has_name(word) { fail Refusal.unknown_item }
  if choose(edit catalog, takeoff, word, among) is some(item) { return item }

  var alike = catalog.listed_like(takeoff, word)
  if among != :listed { alike.retain(item => takeoff.is_present(item)) }
  if not alike.any(item => item.name == word) { fail Refusal.removed_item }
  ids = id_list(@names, takeoff.rows_of(alike).map(row => copy row[0]))
  fail Problem { message: "several items are called {word}, so use one of their ids: {ids}" }
}

// The item that a name means, unless there's none, or the estimator could have meant another.
fn choose(edit catalog: Catalog, takeoff: Takeoff, name: Str, among: Among) -> Item? {
  if among == :listed {
    alike = catalog.listed_like(takeoff, name)
    item = try alike.first_where(it => it.name == name)
    return if are_within(takeoff, alike, item) { item } else { none }
  }

  item = try choose_counted(edit catalog, takeoff, name, among)
  if item.author == catalog.laptop { return item }
  if are_within(takeoff, catalog.mine_like(takeoff, name), item) { item } else { none }
}

// The choice among the counted items that have just this spelling.
fn choose_counted(edit catalog: Catalog, takeoff: Takeoff, name: Str, among: Among) -> Item? {
  if catalog.only_counted(takeoff, name) is some(item) { return item }
  mine = first_if_one_item(takeoff, catalog.mine(takeoff, name))
  if among == :mine_first and mine is not none { return mine }
  first = try first_if_one_item(takeoff, catalog.counted(takeoff, name))
  mine else first
}

// The first of the candidates in the report's order, if they're all parts of one item.
fn first_if_one_item(takeoff: Takeoff, candidates: [Item]) -> Item? {
  // It never leads to an item that's separate from one of them, or to any other part.
  claim if result is some(item) {
    candidates.has(item) and every other in candidates {
      takeoff.is_part(other, item) and item.place() <= other.place()
    }
  }

  // It does choose whenever they're one item.
  claim if candidates.first() is some(one) {
    (result is not none) == every other in candidates { takeoff.is_part(other, one) }
  }

  parts = takeoff.parts(try candidates.first())
  if not Set.of(parts).has_all(Set.of(candidates)) { return none }
  first = try candidates.min_by(item => item.place())
  proof group_is_shared(takeoff.ties, candidates[0], first)
  first
}

// Whether the report has all of the others in the item's row.
fn are_within(takeoff: Takeoff, others: [Item], item: Item) -> Bool {
  claim result == every other in others {
    other == item or (takeoff.is_present(item) and takeoff.is_part(other, item))
  }

  if others.all(other => other == item) { return true }  // This saves going through its parts.
  proof connects_to_itself(takeoff.ties, item)
  Set.of(takeoff.row_of(item)).has_all(Set.of(others))
}
