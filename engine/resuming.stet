// Fits a checkpoint to a pipeline, which may have changed since it was taken. Sources, stages and
// inputs are all matched by name. Nothing here waits or reads a clock.

import ./checkpoint { Checkpoint, Snapshot }
import ./inbox { Alignment }
import ./inputs
import ./pipeline { Node, Pipeline, Source, Stage }
import ./routes { Layout, Remaining }

// Why a saved source or stage can't be resumed.
pub type Mismatch =
  | missing
  // It has changed from a source to a stage, or the other way.
  | changed_kind
  | changed_copies
  // It has begun or ceased to be routed by key.
  | changed_routing
  // It has saved events from the node with this name, which it no longer reads.
  | dropped_input(Text)
  // It's retired, but the pipeline has a source or a stage that was added under its name.
  | retired_but_present
  // It's retired, but has saved events, which nothing would ever process.
  | retired_with_events
  // Saved events would reach it by more or fewer routes than before, so it would miss or repeat
  // them.
  | rerouted_events
  // No run could have made this checkpoint, so its caller has built or edited it.
  | inconsistent

// A pipeline doesn't fit a checkpoint, or the list of what's retired. The name is that of a source
// or a stage, and not of a copy.
pub data Refusal { name: Text, reason: Mismatch }

Refusal is Shown {
  fn text(self) -> Text {
    why: Text = match @reason {
      :missing => "the pipeline no longer has it"
      :changed_kind => "it has changed from a source to a stage, or from a stage to a source"
      :changed_copies => "its number of copies has changed"
      :changed_routing => "whether it's routed by key has changed"
      :dropped_input(sender) => "it has saved events from {sender}, which it no longer reads"
      :retired_but_present => "it's retired, but the pipeline still has it"
      :retired_with_events => "it's retired, but has saved events that it hasn't processed"
      :rerouted_events => "saved events would now reach it by more or fewer routes"
      :inconsistent => "the checkpoint's parts don't agree with each other"
    }

    "can't resume {@name}: {why}"
  }
}

// Refuses a pipeline that has something retired, which would lose its state at every restart.
pub fn check_retired<S: Stage, In: Source of S.Event>(pipeline: Pipeline<In, S>, retired: [Text])
    fails Refusal {
  claim fails == any node in pipeline.nodes { retired.has(node.wiring.stream) }

  for node in pipeline.nodes {
    name = node.wiring.stream
    if retired.has(name) { fail Refusal { name, reason: :retired_but_present } }
  }
}

// Returns the checkpoint as this pipeline would have saved it, with a snapshot for each node in
// turn. What was added under a name in `retired` is left out.
pub fn fit<S: Stage, In: Source of S.Event>(
  take checkpoint: Checkpoint<S>,
  pipeline: Pipeline<In, S>,
  retired: [Text] = [],
) -> Checkpoint<S> fails Refusal {
  claim if succeeds {
    result.id == old checkpoint.id and result.snapshots.size == pipeline.nodes.size
  }

  // A checkpoint that a run could have made is resumed just if each part that isn't retired has a
  // node like its own, and no saved event is on its way to or from a part that is.
  claim succeeds
    == (is_whole(old checkpoint.snapshots, pipeline.nodes, retired)
      and every saved in old checkpoint.snapshots {
        if retired.has(saved.wiring.stream) {
          every batches in saved.overtaken { batches.is_empty() }
        } else {
          (any node in pipeline.nodes { is_like(node, saved.value) })
            and every input, sender in saved.wiring.senders {
              saved.overtaken[input].is_empty()
                or remains(old checkpoint.snapshots, sender, retired)
            }
        }
      })

  // That node starts with all that was saved for it, and with nothing else.
  claim if succeeds {
    every saved in (old checkpoint).snapshots {
      every index, node in pipeline.nodes {
        if node.name == saved.name and not retired.has(saved.wiring.stream) {
          is_like(node, saved.value)
            and carries_on(result.snapshots[index].value, saved.value, node.wiring.senders)
        }
      }
    }
  }

  // Any other node starts from its beginning, even if a retired part had its name.
  claim if succeeds {
    every index, node in pipeline.nodes {
      if not remains((old checkpoint).snapshots, node.name, retired) {
        is_at_beginning(result.snapshots[index].value, node)
      }
    }
  }

  // Whatever is retired, no saved event is lost: a node of the same name starts with it.
  claim if succeeds {
    every saved in (old checkpoint).snapshots {
      (every batches in saved.overtaken { batches.is_empty() })
        or any index, node in pipeline.nodes {
          node.name == saved.name and has_events_of(result.snapshots[index].value, saved.value)
        }
    }
  }

  // What a crash goes back to has the pipeline's parts, and no others.
  claim if succeeds {
    every index, node in pipeline.nodes {
      result.snapshots[index].name == node.name and result.snapshots[index].wiring == node.wiring
    }
  }

  nodes = pipeline.nodes
  snapshots = checkpoint.snapshots
  remaining = snapshots.filter(saved => not retired.has(saved.wiring.stream))
  for at, saved in snapshots {
    name = saved.wiring.stream
    if not is_consistent(snapshots, at) { fail Refusal { name, reason: :inconsistent } }
    if retired.has(name) {
      // Their sender is past these events, so whatever counts them downstream would miss them.
      if saved.overtaken.any(batches => not batches.is_empty()) {
        fail Refusal { name, reason: :retired_with_events }
      }
    } else if mismatch(saved.value, nodes, remaining) is some(reason) {
      fail Refusal { name, reason }
    }
  }

  // A copy that's left out would start afresh among others that don't.
  for node in nodes {
    name = node.wiring.stream
    if find(remaining, node.name) is none and remaining.any(saved => saved.wiring.stream == name) {
      fail Refusal { name, reason: :inconsistent }
    }
  }

  Checkpoint<S> {
    id: checkpoint.id,
    snapshots: nodes.map(node => Frozen.of(match find(remaining, node.name) {
      some(at) => resumed(remaining[at].value, node)
      none => fresh(node)
    })),
  }
}

// Refuses a pipeline in which a stage that remains would miss or repeat the events that are saved
// further upstream. The snapshots have to be ones that `fit` accepts.
pub fn check_routes<S: Stage, In: Source of S.Event>(
  snapshots: [Frozen<Snapshot<S>>],
  pipeline: Pipeline<In, S>,
  retired: [Text],
) fails Refusal {
  var before = Layout.new(), after = Layout.new(), has_events = Map<Text, Bool>()
  for saved in snapshots {
    name = saved.wiring.stream
    if not before.add(saved.name, saved.wiring) { fail Refusal { name, reason: :inconsistent } }
    if retired.has(name) { continue }

    edit any_copy_has = has_events.get_or_insert(name, false)
    if saved.overtaken_count() > 0 { any_copy_has = true }
  }

  for node in pipeline.nodes {
    if not after.add(node.name, node.wiring) { panic("a stage reads only what came before it") }
  }

  // Counting takes seconds for a few thousand stages, and most restarts change none of them.
  if before == after { return }

  stages = has_events.map((name, has) => Remaining {
    before: before.place_of(name),
    after: after.place_of(name),
    has_events: has,
  })

  if routes.find_rerouted(stages, before, after) is some(at) {
    fail Refusal { name: has_events.keys()[at], reason: :rerouted_events }
  }
}

// Whether the snapshots agree with each other, and leave out no copy of a stage that remains.
spec fn is_whole<S: Stage, In: Source of S.Event>(
  snapshots: [Frozen<Snapshot<S>>],
  nodes: [Node<In, S>],
  retired: [Text],
) -> Bool {
  (every at in 0..snapshots.size { agrees(snapshots, at) }) and every node in nodes {
    if not retired.has(node.wiring.stream)
        and any saved in snapshots { saved.wiring.stream == node.wiring.stream } {
      remains(snapshots, node.name, retired)
    }
  }
}

// Whether a source or a copy of this name was saved, and isn't retired.
spec fn remains<S: Stage>(snapshots: [Frozen<Snapshot<S>>], name: Str, retired: [Text]) -> Bool {
  any saved in snapshots { saved.name == name and not retired.has(saved.wiring.stream) }
}

spec fn has_name<S: Stage>(snapshots: [Frozen<Snapshot<S>>], name: Str) -> Bool {
  any saved in snapshots { saved.name == name }
}

// Whether a snapshot is the first of its name, and has one known sender for each channel.
spec fn agrees<S: Stage>(snapshots: [Frozen<Snapshot<S>>], at: Int) -> Bool {
  require 0 <= at < snapshots.size

  saved = snapshots[at]
  (every earlier in 0..at { snapshots[earlier].name != saved.name })
    and has_distinct_inputs(saved.value)
    and every sender in saved.wiring.senders { has_name(snapshots, sender) }
}

spec fn has_distinct_inputs<S: Stage>(saved: Snapshot<S>) -> Bool {
  senders = saved.wiring.senders
  if saved.state is none {
    senders.is_empty() and every batches in saved.overtaken { batches.is_empty() }
  } else {
    saved.overtaken.size == senders.size and every input in 0..senders.size {
      every earlier in 0..input { senders[earlier] != senders[input] }
    }
  }
}

// Whether a node is what saved this snapshot, and still reads each node that it has events from.
spec fn is_like<S: Stage, In: Source of S.Event>(node: Node<In, S>, saved: Snapshot<S>) -> Bool {
  node.name == saved.name
    and node.wiring.stream == saved.wiring.stream
    and (node.role is :stage(_)) == (saved.state is not none)
    and node.wiring.copies == saved.wiring.copies
    and node.wiring.is_keyed == saved.wiring.is_keyed
    and every input, batches in saved.overtaken {
      batches.is_empty()
        or (input < saved.wiring.senders.size
          and node.wiring.senders.has(saved.wiring.senders[input]))
    }
}

// Whether a node with these senders has a saved position and state, and in each channel just the
// batches that were saved from that channel's sender.
spec fn carries_on<S: Stage>(start: Snapshot<S>, saved: Snapshot<S>, senders: [Text]) -> Bool {
  start.position == saved.position
    and identical(start.state, saved.state)
    and start.overtaken.size >= senders.size
    and every input, batches in start.overtaken {
      if input < senders.size and saved.wiring.senders.has(senders[input]) {
        every was, sender in saved.wiring.senders {
          if sender == senders[input] { identical(saved.overtaken.get(was), some(batches)) }
        }
      } else {
        batches.is_empty()
      }
    }
}

// Whether each backlog that was saved is in one of the channels.
spec fn has_events_of<S: Stage>(start: Snapshot<S>, saved: Snapshot<S>) -> Bool {
  every batches in saved.overtaken {
    batches.is_empty() or any kept in start.overtaken { identical(kept, batches) }
  }
}

spec fn is_at_beginning<S: Stage, In: Source of S.Event>(
  start: Snapshot<S>,
  node: Node<In, S>,
) -> Bool {
  start.position == 0
    and (every batches in start.overtaken { batches.is_empty() })
    and match node.role {
      :source(_) => start.state is none
      :stage(initial) => start.state is some(state) and identical(state.value, initial)
    }
}

fn find<S: Stage>(snapshots: [Frozen<Snapshot<S>>], name: Str) -> Int? {
  snapshots.find_where(saved => saved.name == name)
}

fn is_consistent<S: Stage>(snapshots: [Frozen<Snapshot<S>>], at: Size) -> Bool {
  require at < snapshots.size
  claim result == agrees(snapshots, at)

  saved = snapshots[at]
  senders = saved.wiring.senders
  if find(snapshots, saved.name) != at { return false }
  if saved.state is none {
    return senders.is_empty() and saved.overtaken.all(batches => batches.is_empty())
  }

  saved.overtaken.size == senders.size and every input, sender in senders {
    senders.find(sender) == input and find(snapshots, sender) is not none
  }
}

fn mismatch<S: Stage, In: Source of S.Event>(
  saved: Snapshot<S>,
  nodes: [Node<In, S>],
  remaining: [Frozen<Snapshot<S>>],
) -> Mismatch? {
  proved require has_distinct_inputs(saved)
  proved require every index, node in nodes {
    every earlier in 0..index { nodes[earlier].name != node.name }
  }

  claim (result is none)
    == ((any node in nodes { is_like(node, saved) })
      and every input, sender in saved.wiring.senders {
        saved.overtaken[input].is_empty() or has_name(remaining, sender)
      })

  before = saved.wiring

  // A copy's name changes with the number of copies, and then any other shows what has changed.
  node = nodes.first_where(each => each.wiring.stream == before.stream and each.name == saved.name)
    else nodes.first_where(each => each.wiring.stream == before.stream)
    else return :missing

  if (node.role is :source(_)) != (saved.state is none) { return :changed_kind }
  if node.wiring.copies != before.copies { return :changed_copies }
  if node.wiring.is_keyed != before.is_keyed { return :changed_routing }
  if node.name != saved.name { return :inconsistent }

  for input, sender in before.senders {
    if saved.overtaken[input].is_empty() { continue }

    // A new node may have the name of a retired stage's copy.
    if not node.wiring.senders.has(sender) or find(remaining, sender) is none {
      return :dropped_input(sender)
    }
  }

  none
}

// Returns what a node that the checkpoint doesn't have starts from.
fn fresh<S: Stage, In: Source of S.Event>(node: Node<In, S>) -> Snapshot<S> {
  claim is_at_beginning(result, node)
  claim result.name == node.name and result.wiring == node.wiring

  start_of(node, 0, if node.role is :stage(initial) { Frozen.of(copy initial) } else { none })
}

fn resumed<S: Stage, In: Source of S.Event>(saved: Snapshot<S>, node: Node<In, S>) -> Snapshot<S> {
  proved require has_distinct_inputs(saved) and node.senders.size == node.wiring.senders.size
  claim carries_on(result, saved, node.wiring.senders)
  claim result.name == node.name and result.wiring == node.wiring
  claim if is_like(node, saved) { has_events_of(result, saved) }

  var snapshot = start_of(node, saved.position, saved.state)
  for input, sender in node.wiring.senders {
    was = saved.wiring.senders.find(sender) else continue
    snapshot.overtaken[input] = saved.overtaken[was]
    if was == saved.turn % saved.overtaken.size { snapshot.turn = input }
  }

  snapshot
}

// Returns a snapshot with empty channels. A source counts as live, since its feed may have grown.
fn start_of<S: Stage, In: Source of S.Event>(
  node: Node<In, S>,
  position: Size,
  take state: Frozen<S>?,
) -> Snapshot<S> {
  Snapshot<S> {
    name: node.name,
    wiring: node.wiring,
    position,
    state,
    is_live_source: node.role is :source(_),
    overtaken: inputs.empty_backlogs(node),
    alignment: Alignment { time: 0s, did_overtake: false },
    pause: 0s,
  }
}
