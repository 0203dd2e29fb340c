// Every edit that the estimators have made, in order. No laptop could keep this, and the program
// doesn't either. It's only for claims, which compare what the laptops hold with what was entered.
import ./cluster { Edit }
import ./entry { NodeId, Reading }
import ./node { Message, Node }
import ./takeoff { Item, Takeoff }
import ./ties { Status, Tie }

pub spec data History { items: List<EnteredItem> = [], ties: List<EnteredTie> = [] }

// What an edit did to one item. A correction of a combined item has one of these for each part.
pub data EnteredItem {
  author: NodeId,
  change: Edit,
  item: Item,
  shown: Takeoff,         // what the author's laptop had just before
  measurement: Reading?,  // none for a removal
}

// What a combining or a separating did to one tie.
pub data EnteredTie { author: NodeId, change: Edit, tie: Tie, shown: Takeoff, status: Status }

// The history with an edit's records, which `item` is the result of.
pub spec fn with_edit(
  history: History,
  change: Edit,
  item: Item,
  before: Node,
  after: Node,
) -> History {
  History {
    items: history.items + item_records(change, item, before, after),
    ties: history.ties + tie_records(change, before, after),
  }
}

pub spec fn item_records(change: Edit, item: Item, before: Node, after: Node) -> List<EnteredItem> {
  shown = before.saved.takeoff
  match change {
    :add(_, _, _) | :remove(_) => [record_of(change, item, before, after)]
    :correct(_, _) => shown.entries.keys()
      .filter(part => shown.is_part(part, item))
      .map(part => record_of(change, part, before, after))
    :combine(_, _) | :separate(_) => []
  }
}

spec fn record_of(change: Edit, item: Item, before: Node, after: Node) -> EnteredItem {
  measurement = if change is :remove(_) {
    none
  } else {
    after.saved.takeoff.reading(item, after.id)
  }

  EnteredItem { author: after.id, change, item, shown: before.saved.takeoff, measurement }
}

// A record for each tie that the edit changed.
pub spec fn tie_records(change: Edit, before: Node, after: Node) -> List<EnteredTie> {
  shown = before.saved.takeoff
  after.saved.takeoff.ties.statuses.entry_list()
    .filter(it => shown.ties.statuses.get(it.key) != it.value)
    .map(it => EnteredTie { author: after.id, change, tie: it.key, shown, status: it.value })
}

// Whether the copy has this edit's measurement or removal, and has given up all that it replaced.
pub spec fn EnteredItem.is_known_to(self, takeoff: Takeoff) -> Bool {
  entry = takeoff.entries.get(@item) else return false
  (if @measurement is some(reading) {
    not reading.is_replaced and entry.has_reached(@author, reading)
  })
    and (if @change is :remove(_) { entry.is_removed })
    and (if @change is :correct(_, _) | :remove(_) and @shown.entries.get(@item) is some(seen) {
      every author, reading in seen.readings { entry.has_reached(author, reading.as_replaced()) }
    })
}

pub spec fn was_added(history: [EnteredItem], item: Item) -> Bool {
  any entered in history { entered.item == item and entered.change is :add(_, _, _) }
}

pub spec fn was_removed(history: [EnteredItem], item: Item) -> Bool {
  any entered in history {
    entered.item == item and entered.change is :remove(_) and entered.measurement is none
  }
}

pub spec fn was_measured(
  history: [EnteredItem],
  item: Item,
  author: NodeId,
  reading: Reading,
) -> Bool {
  any entered in history {
    entered.item == item and entered.author == author and entered.measurement == reading
  }
}

// Whether someone corrected or removed the item while their laptop was showing this measurement.
pub spec fn was_replaced(
  history: [EnteredItem],
  item: Item,
  author: NodeId,
  reading: Reading,
) -> Bool {
  any entered in history {
    entered.item == item
      and entered.change is :correct(_, _) | :remove(_)
      and entered.shown.stands(item, author, reading)
  }
}

// Whether the tie's author combined its two items.
pub spec fn was_tied(history: [EnteredTie], tie: Tie) -> Bool {
  any entered in history {
    entered.tie == tie
      and entered.status == :holds
      and entered.author == tie.author
      and entered.change == :combine(tie.first, tie.second)
  }
}

// Whether someone separated an item while their laptop had this tie in it.
pub spec fn was_undone(history: [EnteredTie], tie: Tie) -> Bool {
  any entered in history {
    entered.tie == tie
      and entered.status == :undone
      and entered.change is :separate(item)
      and entered.shown.ties.is_in_group(tie, item)
  }
}

// Whether each of the copy's ties was really made, and each undone one was really undone.
pub spec fn explains_ties(history: [EnteredTie], takeoff: Takeoff) -> Bool {
  every tie, status in takeoff.ties.statuses {
    was_tied(history, tie) and (status == :holds or was_undone(history, tie))
  }
}

// Whether each addition has an id of its own.
pub spec fn ids_are_unique(history: [EnteredItem]) -> Bool {
  every i, first in history, j, second in history {
    if first.change is :add(_, _, _) and second.change is :add(_, _, _) {
      i == j or not first.item.has_id_of(second.item)
    }
  }
}

// Whether all that the copy says was really entered.
pub spec fn explains_items(history: [EnteredItem], takeoff: Takeoff) -> Bool {
  has_nothing_made_up(history, takeoff)
    and has_nothing_wiped_out(history, takeoff)
    and has_successors(takeoff)
}

// Whether each replaced reading comes with the removal or the later revision that replaced it.
pub spec fn has_successors(takeoff: Takeoff) -> Bool {
  every _, entry in takeoff.entries {
    entry.is_removed or every _, reading in entry.readings {
      not reading.is_replaced
        or any _, later in entry.readings { later.revision > reading.revision }
    }
  }
}

pub spec fn has_nothing_made_up(history: [EnteredItem], takeoff: Takeoff) -> Bool {
  every item, entry in takeoff.entries {
    was_added(history, item)
      and (not entry.is_removed or was_removed(history, item))
      and every author, reading in entry.readings {
        was_measured(history, item, author, reading.as_entered())
      }
  }
}

// Whether each measurement that the copy has given up was replaced by someone who had seen it.
pub spec fn has_nothing_wiped_out(history: [EnteredItem], takeoff: Takeoff) -> Bool {
  every entered in history {
    if entered.measurement is some(reading)
        and takeoff.is_past(entered.item, entered.author, reading) {
      was_replaced(history, entered.item, entered.author, reading)
    }
  }
}

pub spec fn explains_message(history: History, message: Message) -> Bool {
  if message.contents() is some(sent) {
    explains_items(history.items, sent) and explains_ties(history.ties, sent)
  }
}

// How much of one edit the copy has yet to hear of: a removal, or a measurement and then its being
// replaced.
pub spec fn EnteredItem.news_for(self, takeoff: Takeoff) -> Int {
  reading = @measurement else return Int(not takeoff.has_removed(@item))
  entry = takeoff.entries.get(@item) else return 2
  Int(not entry.has_reached(@author, reading))
    + Int(not entry.has_reached(@author, reading.as_replaced()))
}

pub spec fn EnteredTie.news_for(self, takeoff: Takeoff) -> Int {
  Int(not takeoff.ties.has_reached(@tie, @status))
}

pub spec fn news_for(history: History, takeoff: Takeoff) -> Int {
  claim 0 <= result <= 2 * history.items.size + history.ties.size

  history.items.sum(entered => entered.news_for(takeoff))
    + history.ties.sum(entered => entered.news_for(takeoff))
}
