// Works out what a caller is told of a crash, and above all which suspects it's counted against.
// Those are the node that crashed, and each source upstream of it that had read past the last
// complete checkpoint. streaks.stet does the counting.

import ./checkpoint { Checkpoint }
import ./pipeline { Node, Source, Stage }
import ./streaks { Streaks, Suspect }

// A source or a stage has panicked or failed, and all the others have been stopped.
pub data Crash {
  name: Text,
  reason: Text,
  // The checkpoint that a recovery goes back to, or 0 for the beginning.
  checkpoint_id: Size,
  // How many times in a row it has crashed in the same place, including this time. A place is its
  // own position, or that of a source whose events may have caused the crash, and the one with the
  // most crashes counts. A calm spell of `forget_crashes_after` ends every streak.
  streak: Int,
}

Crash is Shown {
  fn text(self) -> Text { "{@name} crashed: {@reason}" }
}

// A crash as its node saw it, before the others were stopped.
pub data NodeCrash { node: Size, reason: Text, suspect_nodes: List<Size> }

// Call this as soon as the node has crashed, since the sources go on reading until they're stopped.
// `last` is the last complete checkpoint.
pub fn investigate<S: Stage, In: Source of S.Event>(
  node: Size,
  take reason: Text,
  nodes: [Node<In, S>],
  last: Checkpoint<S>?,
) -> NodeCrash {
  sources = sources_upstream_of(node, nodes)
    .filter(source => { Reads.position_of(source) > saved_position(source, last) })

  NodeCrash { node, reason, suspect_nodes: [node] + sources }
}

// Adds a crash to the streaks, once every node has stopped. `last` began `calm_time` after the
// latest recovery.
pub fn count<S: Stage, In: Source of S.Event>(
  crash: NodeCrash,
  edit streaks: Streaks,
  nodes: [Node<In, S>],
  last: Checkpoint<S>?,
  calm_time: Duration,
) -> Crash {
  suspects = crash.suspect_nodes.map(node => Suspect { node, position: saved_position(node, last) })
  Crash {
    name: nodes[crash.node].name,
    reason: crash.reason,
    checkpoint_id: last?.id else 0,
    streak: streaks.count_crash(crash.node, suspects, calm_time),
  }
}

fn sources_upstream_of<S: Stage, In: Source of S.Event>(
  node: Size,
  nodes: [Node<In, S>],
) -> List<Size> {
  var upstream = Set.of(nodes[node].senders)
  for index in reverse 0..node {
    if upstream.has(index) { upstream.extend(nodes[index].senders) }
  }

  upstream.keys().filter(index => nodes[index].role is :source(_))
}

fn saved_position<S: Stage>(node: Size, last: Checkpoint<S>?) -> Size {
  if last is some(checkpoint) { checkpoint.snapshots[node].position } else { 0 }
}

// Tells `Reads` how far one source has got. Its first read after each save is enough to show that
// it has read past any checkpoint, so the others take no lock.
pub type ReadReporter { source: Size, has_read_since_save: Bool = false }

pub fn ReadReporter.new(source: Size) -> ReadReporter { ReadReporter { source } }

// Notes that some events have brought the source to this position.
pub fn ReadReporter.note_events(edit self, position: Size) {
  if not replace(edit @has_read_since_save, true) { Reads.note(@source, position) }
}

pub fn ReadReporter.note_save(edit self) { @has_read_since_save = false }

// Has the position that each source last reported. Provide a new one at a recovery.
pub locked port Reads = ReadPositions { note, position_of }

pub type ReadPositions { by_node: List<Size> }

pub fn ReadPositions.new(node_count: Size) -> ReadPositions {
  ReadPositions { by_node: List.filled(node_count, 0) }
}

fn ReadPositions.note(edit self, source: Size, position: Size) { @by_node[source] = position }

fn ReadPositions.position_of(self, source: Size) -> Size { @by_node[source] }
