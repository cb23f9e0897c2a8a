// Says what feeds each of a node's channels, and builds its inbox from that.

import tasks { Notify }

import ./channel { Batch }
import ./checkpoint { Snapshot }
import ./exchange { LockedInbox }
import ./options { Options }
import ./pipeline { Node, Outlet, Source, Stage }

type Sender = coordinator | node(Size)

// Returns the sender of each of a node's channels. A source has one channel, which brings only the
// coordinator's markers.
fn senders_of<S: Stage, In: Source of S.Event>(node: Node<In, S>) -> List<Sender> {
  claim result.size >= node.senders.size

  if node.senders.is_empty() {
    [:coordinator]
  } else {
    node.senders.map(index => Sender.node(index))
  }
}

// Returns the stream that a sender is one of the copies of.
fn Sender.stream<S: Stage, In: Source of S.Event>(self, nodes: [Node<In, S>]) -> Str? {
  if self is :node(index) { nodes[index].wiring.stream } else { none }
}

// Returns a backlog for each of a node's channels, with nothing in it.
pub fn empty_backlogs<S: Stage, In: Source of S.Event>(
  node: Node<In, S>,
) -> List<List<Batch<S.Event>>> {
  claim result.size >= node.senders.size and every backlog in result { backlog.is_empty() }

  List.filled(senders_of(node).size, List<Batch<S.Event>>())
}

// Returns the channels that the coordinator sends its markers into.
pub fn coordinator_outlets<S: Stage, In: Source of S.Event>(nodes: [Node<In, S>]) -> List<Outlet> {
  var outlets = List<Outlet>()
  for index, node in nodes {
    if senders_of(node).find(:coordinator) is some(input) {
      outlets.push(Outlet { node: index, input })
    }
  }

  outlets
}

// These wake the coordinator and each node, whenever it may have something new to do.
pub data Wakers { coordinator: Notify, nodes: List<Notify> }

fn Wakers.of(self, sender: Sender) -> Notify {
  match sender {
    :coordinator => @coordinator
    :node(index) => @nodes[index]
  }
}

// Returns the inbox of the node with this index, with the overtaken events that it had saved.
pub fn new_inbox<S: Stage, In: Source of S.Event>(
  index: Size,
  saved: Frozen<Snapshot<S>>?,
  nodes: [Node<In, S>],
  wakers: Wakers,
  options: Options,
) -> LockedInbox<S.Event> {
  senders = senders_of(nodes[index])
  LockedInbox.new(
    saved?.overtaken else empty_backlogs(nodes[index]),
    senders.chunks_by(sender => sender.stream(nodes)).map(copies => copies.size),
    options.channel_capacity,
    options.alignment_limit,
    wakers.nodes[index],
    senders.map(sender => wakers.of(sender)),
    saved?.turn else 0,
  )
}
