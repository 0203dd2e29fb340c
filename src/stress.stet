// Random estimators who work on one takeoff while their laptops crash and drop off the network.
import random
import ./audit { Audit }
import ./cluster { Edit }
import ./entry { NodeId, Quantity }
import ./network { Event, Network, Percent }
import ./takeoff { Item, Kind, Takeoff }

// The chance in each tick that a laptop restarts, or comes back online.
const recovery: Percent = 5

// Edits go to the newest few items, so that they often clash.
const items_in_play = 8

pub data Workload { edits: Size, crashes: Percent, outages: Percent }

// Makes the edits, at most one in each tick. Then it brings every laptop back, lets the network
// settle, and returns the record of what was entered.
pub fn run(edit network: Network, workload: Workload, seed: Int, watch: fn(Event)) -> Audit {
  var rng = random.stream(seed, 1), audit = Audit(), added = List<Item>(), edits = 0
  while edits < workload.edits {
    id = rng.below(network.laptops.size)
    if network.laptops[id].is_running {
      change = choose_edit(edit rng, network, id, added)
      item = audit.enter(edit network, id, change) catch refusal {
        panic("only edits that the laptop can take are chosen, but {refusal.message}")
      }

      if change is :add(_, _, _) { added.push(item) }
      edits += 1
    }

    disturb(edit rng, edit network, workload)
    network.tick(watch)
  }

  for id in 0..network.laptops.size {
    if not network.laptops[id].is_running { network.restart(id) }
    network.set_online(id, true)
  }

  network.settle(watch)
  audit
}

fn choose_edit(edit rng: random.Rng, network: Network, id: NodeId, added: [Item]) -> Edit {
  takeoff = network.cluster.nodes[id].saved.takeoff
  editable = added.last_items(items_in_play).filter(item => takeoff.is_present(item))
  if happens(edit rng, 70) and rng.choice(editable) is some(item) {
    return choose_edit_of(edit rng, takeoff, item, editable)
  }

  kind = Kind.all[rng.below(Kind.all.size)]
  :add("item-{added.size + 1}", kind, measure(edit rng, kind))
}

fn choose_edit_of(edit rng: random.Rng, takeoff: Takeoff, item: Item, editable: [Item]) -> Edit {
  parts = takeoff.parts(item)
  if happens(edit rng, 15) and parts.size == 1 { return :remove(item) }
  if parts.size > 1 and happens(edit rng, 30) { return :separate(item) }
  others = editable.filter(other => other.kind == item.kind and not parts.has(other))
  if happens(edit rng, 25) and rng.choice(others) is some(other) { return :combine(item, other) }
  :correct(item, measure(edit rng, item.kind))
}

fn measure(edit rng: random.Rng, kind: Kind) -> Quantity {
  Quantity.units(if kind == :count { rng.below(100) * 1000 } else { rng.below(100_000) })
}

fn disturb(edit rng: random.Rng, edit network: Network, workload: Workload) {
  for id in 0..network.laptops.size {
    if not network.laptops[id].is_running {
      if happens(edit rng, recovery) { network.restart(id) }
    } else if happens(edit rng, workload.crashes) {
      network.crash(id)
    }

    is_online = network.laptops[id].is_online
    if happens(edit rng, if is_online { workload.outages } else { recovery }) {
      network.set_online(id, not is_online)
    }
  }
}

fn happens(edit rng: random.Rng, chance: Percent) -> Bool { rng.below(100) < chance }
