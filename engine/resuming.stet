// Fits a checkpoint to a pipeline, which may have changed since it was taken. Sources, stages and
// inputs are all matched by name. Nothing here waits or reads a clock.

part resuming_flaws, resuming_specs

import ./checkpoint { Checkpoint, Snapshot }
import ./inbox { Alignment }
import ./inputs
import ./pipeline { Node, Pipeline, Source, Stage }
import ./routes

// Why a saved source or stage can't be resumed.
pub type Mismatch =
  | missing
  // It has changed from a source to a stage, or the other way.
  | changed_kind
  | changed_copies
  // It has begun or ceased to be routed by key.
  | changed_routing
  // It has saved events from the node with this name, which it no longer reads.
  | dropped_input(Text)
  // It's retired, but the pipeline has a source or a stage that was added under its name.
  | retired_but_present
  // It's retired, but has saved events, which nothing would ever process.
  | retired_with_events
  // Saved events would reach it by more or fewer routes than before, so it would miss or repeat
  // them.
  | rerouted_events
  // No run could have made this checkpoint, so its caller has built or edited it.
  | inconsistent

// A pipeline doesn't fit a checkpoint, or the list of what's retired. The name is that of a source
// or a stage, and not of a copy.
pub data Refusal { name: Text, reason: Mismatch }

Refusal is Shown {
  fn text(self) -> Text {
    why: Text = match @reason {
      :missing => "the pipeline no longer has it"
      :changed_kind => "it has changed from a source to a stage, or from a stage to a source"
      :changed_copies => "its number of copies has changed"
      :changed_routing => "whether it's routed by key has changed"
      :dropped_input(sender) => "it has saved events from {sender}, which it no longer reads"
      :retired_but_present => "it's retired, but the pipeline still has it"
      :retired_with_events => "it's retired, but has saved events that it hasn't processed"
      :rerouted_events => "saved events would now reach it by more or fewer routes"
      :inconsistent => "the checkpoint's parts don't agree with each other"
    }

    "can't resume {@name}: {why}"
  }
}

// Returns what a run starts from, if there's a checkpoint. Refusals come in the order of the
// checks.
pub fn start_from<S: Stage, In: Source of S.Event>(
  take saved: Checkpoint<S>?,
  pipeline: Pipeline<In, S>,
  retired: [Text],
) -> Checkpoint<S>? fails Refusal {
  claim before fit(_, _, names) {
    check_retired(retired: names) returned _
      and check_parts(retired: names) returned _
      and check_routes(retired: names) returned _
  }

  check_retired(pipeline, retired)
  checkpoint = try saved
  check_parts(checkpoint.snapshots, pipeline, retired)
  check_routes(checkpoint.snapshots, pipeline, retired)
  fit(checkpoint, pipeline, retired)
}

// Refuses a pipeline that has something retired, which would lose its state at every restart.
fn check_retired<S: Stage, In: Source of S.Event>(pipeline: Pipeline<In, S>, retired: [Text])
    fails Refusal {
  claim fails == any node in pipeline.nodes { retired.has(node.wiring.stream) }

  for node in pipeline.nodes {
    name = node.wiring.stream
    if retired.has(name) { fail Refusal { name, reason: :retired_but_present } }
  }
}

// Refuses the first saved part that can't be resumed, unless a flaw in the checkpoint comes first.
fn check_parts<S: Stage, In: Source of S.Event>(
  snapshots: [Frozen<Snapshot<S>>],
  pipeline: Pipeline<In, S>,
  retired: [Text],
) fails Refusal {
  claim succeeds == can_resume(snapshots, pipeline.nodes, retired)

  remaining = without_retired(snapshots, retired)
  flaw = find_flaw(snapshots, pipeline.nodes, retired)
  for saved in snapshots[..flaw?.parts_before else snapshots.size] {
    name = saved.wiring.stream
    if retired.has(name) {
      // Their sender is past these events, so whatever counts them downstream would miss them.
      if saved.overtaken.any(batches => not batches.is_empty()) {
        fail Refusal { name, reason: :retired_with_events }
      }
    } else if mismatch(saved.value, pipeline.nodes, remaining) is some(reason) {
      fail Refusal { name, reason }
    }
  }

  if flaw is some(found) { fail Refusal { name: found.name, reason: :inconsistent } }
}

// Returns why the pipeline can't take over a part that has no flaw and isn't retired.
fn mismatch<S: Stage, In: Source of S.Event>(
  saved: Snapshot<S>,
  nodes: [Node<In, S>],
  remaining: [Frozen<Snapshot<S>>],
) -> Mismatch? {
  proved require has_distinct_inputs(saved) and not is_unknown_copy(saved, nodes)
  proved require every index, node in nodes {
    every earlier in 0..index { nodes[earlier].name != node.name }
  }

  claim (result is none)
    == ((any node in nodes { is_like(node, saved) })
      and every input, sender in saved.wiring.senders {
        saved.overtaken[input].is_empty() or has_name(remaining, sender)
      })

  node = nodes[find_counterpart(saved, nodes) else return :missing]
  if change_between(saved, node) is some(change) { return change }

  for input, sender in saved.wiring.senders {
    if saved.overtaken[input].is_empty() { continue }

    // A new node may have the name of a retired stage's copy.
    if not node.wiring.senders.has(sender) or find(remaining, sender) is none {
      return :dropped_input(sender)
    }
  }

  none
}

// Returns the node to compare a part with. A copy's name changes with the number of copies, and
// then any other shows what has changed.
fn find_counterpart<S: Stage, In: Source of S.Event>(
  saved: Snapshot<S>,
  nodes: [Node<In, S>],
) -> Int? {
  stream = saved.wiring.stream
  nodes.find_where(node => node.wiring.stream == stream and node.name == saved.name)
    else nodes.find_where(node => node.wiring.stream == stream)
}

fn change_between<S: Stage, In: Source of S.Event>(
  saved: Snapshot<S>,
  node: Node<In, S>,
) -> Mismatch? {
  if (node.role is :source(_)) != (saved.state is none) { return :changed_kind }
  if node.wiring.copies != saved.wiring.copies { return :changed_copies }
  if node.wiring.is_keyed != saved.wiring.is_keyed { return :changed_routing }
  none
}

// Refuses a pipeline in which a stage that remains would miss or repeat the events that are saved
// further upstream.
fn check_routes<S: Stage, In: Source of S.Event>(
  snapshots: [Frozen<Snapshot<S>>],
  pipeline: Pipeline<In, S>,
  retired: [Text],
) fails Refusal {
  proved require can_resume(snapshots, pipeline.nodes, retired)

  if routes.name_rerouted(snapshots, pipeline.nodes, retired) is some(name) {
    fail Refusal { name, reason: :rerouted_events }
  }
}

// Returns the checkpoint as this pipeline would have saved it, with a snapshot for each node in
// turn. What was added under a name in `retired` is left out.
fn fit<S: Stage, In: Source of S.Event>(
  checkpoint: Checkpoint<S>,
  pipeline: Pipeline<In, S>,
  retired: [Text],
) -> Checkpoint<S> {
  proved require can_resume(checkpoint.snapshots, pipeline.nodes, retired)
  claim result.id == checkpoint.id and result.snapshots.size == pipeline.nodes.size

  // A node that remains starts with all that was saved for it, and with nothing else.
  claim every saved in checkpoint.snapshots {
    every index, node in pipeline.nodes {
      if node.name == saved.name and not retired.has(saved.wiring.stream) {
        is_like(node, saved.value)
          and carries_on(result.snapshots[index].value, saved.value, node.wiring.senders)
      }
    }
  }

  // Any other node starts from its beginning, even if a retired part had its name.
  claim every index, node in pipeline.nodes {
    if not remains(checkpoint.snapshots, node.name, retired) {
      is_at_beginning(result.snapshots[index].value, node)
    }
  }

  // Whatever is retired, no saved event is lost: a node of the same name starts with it.
  claim every saved in checkpoint.snapshots {
    (every batches in saved.overtaken { batches.is_empty() }) or any index, node in pipeline.nodes {
      node.name == saved.name and has_events_of(result.snapshots[index].value, saved.value)
    }
  }

  // What a crash goes back to has the pipeline's parts, and no others.
  claim every index, node in pipeline.nodes {
    result.snapshots[index].name == node.name and result.snapshots[index].wiring == node.wiring
  }

  remaining = without_retired(checkpoint.snapshots, retired)
  Checkpoint<S> {
    id: checkpoint.id,
    snapshots: pipeline.nodes.map(node => Frozen.of(match find(remaining, node.name) {
      some(at) => resumed(remaining[at].value, node)
      none => fresh(node)
    })),
  }
}

// Returns what a node that the checkpoint doesn't have starts from.
fn fresh<S: Stage, In: Source of S.Event>(node: Node<In, S>) -> Snapshot<S> {
  claim is_at_beginning(result, node)
  claim result.name == node.name and result.wiring == node.wiring

  start_of(node, 0, if node.role is :stage(initial) { Frozen.of(copy initial) } else { none })
}

fn resumed<S: Stage, In: Source of S.Event>(saved: Snapshot<S>, node: Node<In, S>) -> Snapshot<S> {
  proved require has_distinct_inputs(saved) and node.senders.size == node.wiring.senders.size
  claim carries_on(result, saved, node.wiring.senders)
  claim result.name == node.name and result.wiring == node.wiring
  claim if is_like(node, saved) { has_events_of(result, saved) }

  var snapshot = start_of(node, saved.position, saved.state)
  for input, sender in node.wiring.senders {
    was = saved.wiring.senders.find(sender) else continue
    snapshot.overtaken[input] = saved.overtaken[was]
    if was == saved.turn % saved.overtaken.size { snapshot.turn = input }
  }

  snapshot
}

// Returns a snapshot with empty channels. A source counts as live, since its feed may have grown.
fn start_of<S: Stage, In: Source of S.Event>(
  node: Node<In, S>,
  position: Size,
  take state: Frozen<S>?,
) -> Snapshot<S> {
  Snapshot<S> {
    name: node.name,
    wiring: node.wiring,
    position,
    state,
    is_live_source: node.role is :source(_),
    overtaken: inputs.empty_backlogs(node),
    alignment: Alignment { time: 0s, did_overtake: false },
    pause: 0s,
  }
}

fn without_retired<S: Stage>(
  snapshots: [Frozen<Snapshot<S>>],
  retired: [Text],
) -> List<Frozen<Snapshot<S>>> {
  snapshots.filter(saved => not retired.has(saved.wiring.stream))
}

fn find<S: Stage>(snapshots: [Frozen<Snapshot<S>>], name: Str) -> Int? {
  snapshots.find_where(saved => saved.name == name)
}
