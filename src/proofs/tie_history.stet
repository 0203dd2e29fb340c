// Why the history still explains every tie after an edit or a message.
part of cluster

// Any tie of its own that a laptop has was made there, with a number that it had reached.
proof fn node_is_past_its_ties(history: [EnteredTie], nodes: [Node], id: NodeId) {
  require authors_keep_ties(history, nodes)
  require every at, node in nodes { node.id == at and explains_ties(history, node.saved.takeoff) }
  claim if nodes.get(id) is some(node) { node.is_past_its_ties() }
}

proof fn ties_stay_known(history: [EnteredTie], before: [Node], after: [Node]) {
  require authors_keep_ties(history, before), after.size == before.size
  require every id, node in before {
    after[id].saved.takeoff.ties.includes(node.saved.takeoff.ties)
      and after[id].saved.latest_change >= node.saved.latest_change
  }

  claim authors_keep_ties(history, after)
}

proof fn tie_edit_is_explained(
  history: [EnteredTie],
  change: Edit,
  item: Item,
  id: NodeId,
  before: [Node],
  after: [Node],
) {
  require id < before.size, after.size == before.size, after[id].id == id
  require every at in 0..before.size { at == id or identical(after[at], before[at]) }
  require is_made(change, item, id, before[id].saved.takeoff, after[id].saved.takeoff)
  require after[id].saved.follows(before[id].saved), after[id].is_past_its_ties()
  require authors_keep_ties(history, before)
  require every node in before { explains_ties(history, node.saved.takeoff) }

  spec records = tie_records(change, before[id], after[id])
  claim authors_keep_ties(history + records, after)
  claim every node in after { explains_ties(history + records, node.saved.takeoff) }

  ties_stay_known(history, before, after)
  prove authors_keep_ties(records, after)
  prove every node in before { explains_ties(history + records, node.saved.takeoff) }
  prove every tie, status in after[id].saved.takeoff.ties.statuses {
    before[id].saved.takeoff.ties.statuses.get(tie) == status
      or any entered in records { entered.tie == tie and entered.status == status }
  }

  prove explains_ties(history + records, after[id].saved.takeoff)
}
