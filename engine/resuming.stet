// Fits a checkpoint to a pipeline, which may have changed since it was taken. Sources, stages and
// inputs are all matched by name. Nothing here waits or reads a clock.

import ./channel { Batch }
import ./checkpoint { Checkpoint, Snapshot }
import ./inbox { Alignment }
import ./pipeline { Node, Pipeline, Source, Stage }

// Why a saved source or stage can't be resumed.
pub type Mismatch =
  | missing
  // It has changed from a source to a stage, or the other way.
  | changed_kind
  | changed_copies
  // It has begun or ceased to be routed by key.
  | changed_routing
  // It has saved events from the node with this name, which it no longer reads.
  | dropped_input(Text)
  // No run could have made this checkpoint, so its caller has built or edited it.
  | inconsistent

// A checkpoint doesn't fit a pipeline. The name is that of a source or a stage, and not of a copy.
pub data Refusal { name: Text, reason: Mismatch }

Refusal is Shown {
  fn text(self) -> Text {
    why: Text = match @reason {
      :missing => "the pipeline no longer has it"
      :changed_kind => "it has changed from a source to a stage, or from a stage to a source"
      :changed_copies => "its number of copies has changed"
      :changed_routing => "whether it's routed by key has changed"
      :dropped_input(sender) => "it has saved events from {sender}, which it no longer reads"
      :inconsistent => "the checkpoint's parts don't agree with each other"
    }

    "can't resume {@name}: {why}"
  }
}

// Returns the checkpoint as this pipeline would have saved it, with a snapshot for each node in
// turn.
pub fn fit<S: Stage, In: Source of S.Event>(
  take checkpoint: Checkpoint<S>,
  pipeline: Pipeline<In, S>,
) -> Checkpoint<S> fails Refusal {
  nodes = pipeline.nodes
  snapshots = checkpoint.snapshots
  for at, saved in snapshots {
    name = saved.wiring.stream
    if not is_consistent(snapshots, at) { fail Refusal { name, reason: :inconsistent } }
    if mismatch(saved.value, nodes) is some(reason) { fail Refusal { name, reason } }
  }

  // A copy that's left out would start afresh among others that don't.
  for node in nodes {
    name = node.wiring.stream
    if find(snapshots, node.name) is none and snapshots.any(saved => saved.wiring.stream == name) {
      fail Refusal { name, reason: :inconsistent }
    }
  }

  Checkpoint<S> {
    id: checkpoint.id,
    snapshots: nodes.map(node => Frozen.of(match find(snapshots, node.name) {
      some(at) => resumed(snapshots[at].value, node)
      none => fresh(node)
    })),
  }
}

fn find<S: Stage>(snapshots: [Frozen<Snapshot<S>>], name: Str) -> Int? {
  snapshots.find_where(saved => saved.name == name)
}

// Returns whether one snapshot has a name of its own, and one known sender for each channel.
fn is_consistent<S: Stage>(snapshots: [Frozen<Snapshot<S>>], at: Size) -> Bool {
  require at < snapshots.size

  saved = snapshots[at]
  senders = saved.wiring.senders
  if find(snapshots, saved.name) != at { return false }
  if saved.state is none {
    return senders.is_empty() and saved.overtaken.all(batches => batches.is_empty())
  }

  saved.overtaken.size == senders.size and every input, sender in senders {
    senders.find(sender) == input and find(snapshots, sender) is not none
  }
}

fn mismatch<S: Stage, In: Source of S.Event>(
  saved: Snapshot<S>,
  nodes: [Node<In, S>],
) -> Mismatch? {
  before = saved.wiring

  // A copy's name changes with the number of copies, and then any other shows what has changed.
  node = nodes.first_where(each => each.wiring.stream == before.stream and each.name == saved.name)
    else nodes.first_where(each => each.wiring.stream == before.stream)
    else return :missing

  if (node.role is :source(_)) != (saved.state is none) { return :changed_kind }
  if node.wiring.copies != before.copies { return :changed_copies }
  if node.wiring.is_keyed != before.is_keyed { return :changed_routing }
  if node.name != saved.name { return :inconsistent }

  for input, sender in before.senders {
    if not saved.overtaken[input].is_empty() and not node.wiring.senders.has(sender) {
      return :dropped_input(sender)
    }
  }

  none
}

// Returns what a node that the checkpoint doesn't have starts from.
fn fresh<S: Stage, In: Source of S.Event>(node: Node<In, S>) -> Snapshot<S> {
  start_of(node, 0, if node.role is :stage(initial) { Frozen.of(copy initial) } else { none })
}

fn resumed<S: Stage, In: Source of S.Event>(saved: Snapshot<S>, node: Node<In, S>) -> Snapshot<S> {
  var snapshot = start_of(node, saved.position, saved.state)
  for input, sender in node.wiring.senders {
    was = saved.wiring.senders.find(sender) else continue
    snapshot.overtaken[input] = saved.overtaken[was]
    if was == saved.turn % saved.overtaken.size { snapshot.turn = input }
  }

  snapshot
}

// Returns a snapshot with empty channels. A source counts as live, since its feed may have grown.
fn start_of<S: Stage, In: Source of S.Event>(
  node: Node<In, S>,
  position: Size,
  take state: Frozen<S>?,
) -> Snapshot<S> {
  // A source has one channel, for the coordinator's markers.
  is_source = node.role is :source(_)
  channel_count = if is_source { 1 } else { node.wiring.senders.size }

  Snapshot<S> {
    name: node.name,
    wiring: node.wiring,
    position,
    state,
    is_live_source: is_source,
    overtaken: List.filled(channel_count, List<Batch<S.Event>>()),
    alignment: Alignment { time: 0s, did_overtake: false },
    pause: 0s,
  }
}
