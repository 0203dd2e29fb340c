// Every edit that the estimators have made, in order. No laptop could keep this, and the program
// doesn't either. It's only for claims, which compare what the laptops hold with what was entered.
import ./cluster { Edit }
import ./entry { NodeId }
import ./node { Message }
import ./takeoff { Item, Takeoff }

pub data Entered { author: NodeId, change: Edit, item: Item }

pub spec fn was_added(history: [Entered], item: Item) -> Bool {
  any entered in history { entered.item == item and entered.change is :add(_, _, _) }
}

// Whether each addition has an id of its own.
pub spec fn ids_are_unique(history: [Entered]) -> Bool {
  every i, first in history, j, second in history {
    if first.change is :add(_, _, _) and second.change is :add(_, _, _) {
      i == j or not first.item.has_id_of(second.item)
    }
  }
}

// Whether all that the copy says was really entered.
pub spec fn explains(history: [Entered], takeoff: Takeoff) -> Bool {
  every item, _ in takeoff.entries { was_added(history, item) }
}

pub spec fn explains_message(history: [Entered], message: Message) -> Bool {
  if message.contents() is some(sent) { explains(history, sent) }
}
