// Plays a script on a simulated network.
import ./catalog { Catalog }
import ./choice
import ./entry { NodeId }
import ./network { Event, Network }
import ./node { Refusal }
import ./report
import ./script { Action, Command, Mistake, Problem, Script }
import ./takeoff { Item, Takeoff }

type Player { network: Network, names: [Text], catalogs: List<Catalog> }

fn Player.new(take network: Network, names: [Text]) -> Player {
  Player { network, names, catalogs: List.filled_by(names.size, id => Catalog(id, names)) }
}

// Stops at the first step that can't be taken, and fails with its Mistake.
pub fn play(script: Script, take network: Network, print: fn(Str), watch: fn(Event)) {
  require network.laptops.size == script.names.size

  var player = Player(network, script.names)
  for step in script.steps {
    player.obey(step.command, print, watch) catch e {
      message = match e {
        Problem(problem) => problem.message
        Refusal(refusal) => refusal.message
      }

      fail Mistake { line_number: step.line_number, message }
    }
  }
}

fn Player.obey(edit self, command: Command, print: fn(Str), watch: fn(Event)) {
  match command {
    :act(id, action) => @act(id, action)
    :run(ticks) => for _ in 0..ticks {
      @network.tick(event => observe(edit @catalogs, event, watch))
    }
    :settle => @network.settle(event => observe(edit @catalogs, event, watch))
    :show => print(report.takeoffs(@names, @network))
  }
}

// Tells a laptop's catalog what's delivered to it, and passes the event on.
fn observe(edit catalogs: [Catalog], event: Event, watch: fn(Event)) {
  if event.fate is :delivered | :repeated {
    edit catalog = catalogs[event.packet.receiver]
    match event.packet.message {
      :range(range) => catalog.notice(range.changes)
      :full_copy(full) => catalog.notice(full.takeoff)
      :acknowledgment(_) | :repair_request => {}
    }
  }

  watch(event)
}

fn Player.act(edit self, id: NodeId, action: Action) {
  is_running = @network.laptops[id].is_running
  match action {
    :offline => @network.set_online(id, false)
    :online => @network.set_online(id, true)
    :restart if is_running => fail Problem { message: "{@names[id]} hasn't crashed" }
    :restart => @network.restart(id)
    _ if not is_running => fail Problem { message: "{@names[id]} has crashed, and needs a restart" }
    :crash => @network.crash(id)
    :add(name, kind, quantity) => _ = @network.enter(id, :add(name, kind, quantity))
    :correct(word, quantity) => {
      item = choice.item_to_change(edit @catalogs[id], takeoff_on(@network, id), word)
      _ = @network.enter(id, :correct(item, quantity))
    }
    :remove(word) => {
      item = choice.item_to_remove(edit @catalogs[id], takeoff_on(@network, id), word)
      @remove(id, item)
    }
    :combine(first_word, second_word) => {
      takeoff = takeoff_on(@network, id)
      (first, second) =
        choice.items_to_combine(edit @catalogs[id], takeoff, first_word, second_word)
      _ = @network.enter(id, :combine(first, second))
    }
    :separate(word) => {
      item = choice.item_to_change(edit @catalogs[id], takeoff_on(@network, id), word)
      _ = @network.enter(id, :separate(item))
    }
  }
}

fn takeoff_on(network: Network, id: NodeId) -> read Takeoff {
  network.cluster.nodes[id].saved.takeoff
}

// The refusal of a combined item gives its parts.
fn Player.remove(edit self, id: NodeId, item: Item) {
  _ = @network.enter(id, :remove(item)) catch :combined_item {
    parts = takeoff_on(@network, id).parts(item)
    fail Problem { message: "{Refusal.combined_item.message}: {report.item_ids(@names, parts)}" }
  }
}
