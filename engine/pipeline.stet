// The description of a job: its sources, its stages and the channels between them.

import ./emitter { Emitter, Reader, Routing }
import ./positive { Positive }

// What a source or a stage fails with. The job treats it as a crash, just as it does a panic.
pub data Fault { reason: Text }

// A source's answer to a read.
pub type Supply<Event: Owned> =
  // The next events.
  | events(List<Event>)
  // There are none yet, so ask again after this long. Checkpoints go on meanwhile.
  | idle(Duration)
  // There will never be any more.
  | ended

// A replayable sequence of events.
pub trait Source: Owned {
  type Event: Copy + Owned

  // Returns up to `limit` events, starting with the one at `position`, which counts from 0. A
  // position is read again after a crash, and has to give the same event each time. Giving more
  // than `limit` counts as a crash.
  concurrent read(self, position: Size, limit: Size) -> Supply<Self.Event> fails Fault
}

// A step of a job. The value is the stage's state, and a checkpoint saves a copy of it.
pub trait Stage: Copy + Owned {
  type Event: Copy + Owned
  type Output: Copy + Owned

  // Handles one event. A crash undoes what this did to the state and what it emitted, but nothing
  // that it did to the outside world.
  concurrent process(edit self, event: Self.Event, edit downstream: Emitter<Self.Event>) fails Fault

  // Returns the output to release with a checkpoint. It's called just before the state is saved, so
  // the state can record what has been handed over.
  concurrent take_output(edit self) -> List<Self.Output> fails Fault
}

// The events of a source or a stage. Use it only with the pipeline that it came from.
pub type Stream { name: Text, first_node: Size, node_count: Size }

pub type Role<In: Source, S: Stage> = source(In) | stage(S)

// The far end of a channel.
pub data Outlet { node: Size, input: Size }

// How a source or a copy of a stage was added, in terms that a changed pipeline can be matched to.
pub data Wiring {
  // The name that it was added under, which a stage's copies share.
  stream: Text = "",
  copies: Positive = 1,
  is_keyed: Bool = false,
  // The name of the source or the copy that feeds each input.
  senders: List<Text> = [],
}

// A source, or one copy of a stage.
pub data Node<In: Source, S: Stage> {
  name: Text,
  wiring: Wiring = Wiring {},
  role: Role<In, S>,
  // The node that feeds each input.
  senders: List<Size> = [],
  readers: List<Reader<S.Event>> = [],
  // One for each copy of each reader.
  outlets: List<Outlet> = [],
}

// A stage can only read streams that already exist, so a pipeline has no cycles.
pub type Pipeline<In: Source, S: Stage> {
  internal readonly nodes: List<Node<In, S>>,
  streams: List<Stream> = [],
  // The name of each source, stage and copy.
  names: Set<Text> = Set(),
}
  // Each outlet leads to an input that expects its node, and each input is fed by just one outlet.
  claim every sender, node in @nodes {
    every outlet in node.outlets { @nodes.get(outlet.node)?.senders.get(outlet.input) == sender }
  }

  claim every index, node in @nodes {
    every input, sender in node.senders {
      sender < index and @nodes[sender].feeds_once(index, input)
    }
  }

  // No two nodes have the same name, so no saved state could go to both.
  claim every index, node in @nodes {
    @names.has(node.name) and every earlier in 0..index { @nodes[earlier].name != node.name }
  }

  // The name that a checkpoint keeps for each input is that of the node which feeds it.
  claim every node in @nodes { names_match(node.wiring.senders, node.senders, @nodes) }

spec fn names_match<In: Source, S: Stage>(
  names: [Text],
  senders: [Size],
  nodes: [Node<In, S>],
) -> Bool {
  names.size == senders.size and every input, sender in senders {
    sender < nodes.size and nodes[sender].name == names[input]
  }
}

spec fn Node.feeds_once(self, node: Int, input: Int) -> Bool {
  @outlets.count(outlet => outlet.node == node and outlet.input == input) == 1
}

pub fn Pipeline.new() -> Pipeline<In, S> { Pipeline { nodes: [] } }

pub fn Pipeline.add_source(edit self, name: Str, take source: In) -> Stream {
  @reserve_name(name)
  @nodes.push(Node { name, wiring: Wiring { stream: name }, role: :source(source) })
  stream = Stream { name, first_node: @nodes.size - 1, node_count: 1 }
  @streams.push(stream)
  stream
}

// Adds a stage that reads all of `inputs`. Each of its copies starts with the state `initial`, and
// several are named as in "count[0]" and "count[1]".
pub fn Pipeline.add_stage(
  edit self,
  name: Str,
  inputs: [Stream],
  initial: S,
  copies: Positive = 1,
  routing: Routing<S.Event> = :evenly,
) -> ignorable Stream {
  if inputs.is_empty() { panic("a stage with no inputs would never get a marker") }
  for at, input in inputs {
    if not @streams.has(input) { panic("a stage can't read a stream of another pipeline") }
    if inputs[..at].has(input) {
      panic("a stage that read a stream twice would count it twice")
    }
  }

  if copies > 1 { @reserve_name(name) }

  senders =
    inputs.flat_map(input => List.filled_by(input.node_count, at => Size(input.first_node + at)))
  for sender in senders { @nodes[sender].readers.push(Reader { copies, routing }) }

  wiring = Wiring {
    stream: name,
    copies,
    is_keyed: routing is :by_key(_),
    senders: senders.map(sender => @nodes[sender].name),
  }

  stream = Stream { name, first_node: @nodes.size, node_count: copies }
  @streams.push(stream)
  for index in 0..copies {
    copy_name = if copies == 1 { Text(name) } else { "{name}[{index}]" }
    @add_copy(copy_name, wiring, copy initial, senders)
  }

  stream
}

// A checkpoint's parts are found by name when a job resumes.
fn Pipeline.reserve_name(edit self, name: Str) {
  if not @names.add(name) {
    panic("a pipeline can't use a name twice, counting those of its copies")
  }
}

// Adds one copy of a stage, with a channel from each of its senders.
fn Pipeline.add_copy(
  edit self,
  take name: Text,
  take wiring: Wiring,
  take state: S,
  take senders: List<Size>,
) {
  require senders.all(sender => sender < @nodes.size)
  proved require names_match(wiring.senders, senders, @nodes)

  @reserve_name(name)
  add_outlets(edit @nodes, senders)
  @nodes.push(Node { name, wiring, role: :stage(state), senders })
}

// Gives each sender an outlet to the node that's about to be added.
fn add_outlets<In: Source, S: Stage>(edit nodes: List<Node<In, S>>, senders: [Size]) {
  proved require every sender in senders { sender < nodes.size }
  proved require every each in nodes {
    every outlet in each.outlets { outlet.node < nodes.size }
  }

  claim has_new_outlets(nodes, old nodes, senders)

  node = nodes.size
  for input, sender in senders {
    invariant has_new_outlets(nodes, old nodes, senders[..input])

    nodes[sender].outlets.push(Outlet { node, input })
  }
}

// Whether the only change is one outlet from each sender to its input of the next node.
spec fn has_new_outlets<In: Source, S: Stage>(
  nodes: [Node<In, S>],
  before: [Node<In, S>],
  senders: [Size],
) -> Bool {
  nodes.size == before.size
    and (every input, sender in senders {
      sender < nodes.size and nodes[sender].feeds_once(nodes.size, input)
    })
    and every at, each in nodes {
      each.name == before[at].name
        and each.wiring == before[at].wiring
        and each.senders == before[at].senders
        and (every node in 0..nodes.size {
          every input: Int {
            each.feeds_once(node, input) == before[at].feeds_once(node, input)
          }
        })
        and every outlet in each.outlets {
          if outlet.node == nodes.size {
            senders.get(outlet.input) == at
          } else {
            before[at].outlets.has(outlet)
          }
        }
    }
}
