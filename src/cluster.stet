// The nodes and the messages between them, with no rule about timing. The caller decides which
// message arrives next, how often, and when a node restarts. So what holds here holds on any
// network that loses, delays, reorders and repeats messages.
import ./entry { NodeId, Quantity }
import ./node { Message, Node }
import ./takeoff { Item, Kind }

pub type Edit = add(Text, Kind, Quantity) | correct(Item, Quantity) | remove(Item)

pub type PacketId = Int
pub data Packet { sender: NodeId, receiver: NodeId, message: Message }

pub type Cluster {
  pub readonly nodes: List<Node>,
  pub readonly in_flight: Map<PacketId, Packet>,
  packets_sent: Int,
}

pub fn Cluster.new(node_count: Size, log_limit: Size) -> Cluster {
  nodes = List.filled_by(node_count, id => Node(id, node_count, log_limit))
  Cluster { nodes, in_flight: Map(), packets_sent: 0 }
}

// Makes an estimator's edit on one node, and returns the item that it touched.
pub fn Cluster.enter(edit self, id: NodeId, change: Edit) -> Item {
  match change {
    :add(name, kind, quantity) => @nodes[id].add(name, kind, quantity)
    :correct(item, quantity) => {
      @nodes[id].correct(item, quantity)
      item
    }
    :remove(item) => {
      @nodes[id].remove(item)
      item
    }
  }
}

pub fn Cluster.restart(edit self, id: NodeId) { @nodes[id].restart() }

// Sends the receiver a range, unless it has acknowledged everything.
pub fn Cluster.send(edit self, sender: NodeId, receiver: NodeId) -> PacketId? {
  range = try @nodes[sender].range_for(receiver)
  @post(Packet { sender, receiver, message: :range(range) })
}

// Hands a packet to its receiver, and returns the reply. The packet stays in flight until it's
// dropped, so it can arrive again.
pub fn Cluster.deliver(edit self, id: PacketId) -> PacketId? {
  packet = @in_flight[id]
  reply = try @nodes[packet.receiver].receive(packet.sender, packet.message)
  @post(Packet { sender: packet.receiver, receiver: packet.sender, message: reply })
}

pub fn Cluster.drop(edit self, id: PacketId) { @in_flight.swap_remove(id) }

// Whether no node has anything left to send.
pub fn Cluster.is_settled(self) -> Bool {
  @nodes.all(sender => @nodes.all(peer => not sender.is_waiting_for(peer.id)))
}

fn Cluster.post(edit self, take packet: Packet) -> PacketId {
  @packets_sent += 1
  @in_flight[@packets_sent] = packet
  @packets_sent
}
