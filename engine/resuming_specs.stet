// The terms that resuming's claims are stated in. None of this runs.

part of resuming

// Whether a run could have made the snapshots, each that isn't retired has a node like its own, and
// no saved event is on its way to or from one that is.
spec fn can_resume<S: Stage, In: Source of S.Event>(
  snapshots: [Frozen<Snapshot<S>>],
  nodes: [Node<In, S>],
  retired: [Text],
) -> Bool {
  is_whole(snapshots, nodes, retired) and every saved in snapshots {
    if retired.has(saved.wiring.stream) {
      every batches in saved.overtaken { batches.is_empty() }
    } else {
      (any node in nodes { is_like(node, saved.value) })
        and every input, sender in saved.wiring.senders {
          saved.overtaken[input].is_empty() or remains(snapshots, sender, retired)
        }
    }
  }
}

// Whether the snapshots agree with each other, are in order, and leave out no copy of a stage that
// remains.
spec fn is_whole<S: Stage, In: Source of S.Event>(
  snapshots: [Frozen<Snapshot<S>>],
  nodes: [Node<In, S>],
  retired: [Text],
) -> Bool {
  (every at in 0..snapshots.size { agrees(snapshots, at) and is_in_order(snapshots, at) })
    and every node in nodes {
      if not retired.has(node.wiring.stream)
          and any saved in snapshots { saved.wiring.stream == node.wiring.stream } {
        remains(snapshots, node.name, retired)
      }
    }
}

// Whether a source or a copy of this name was saved, and isn't retired.
spec fn remains<S: Stage>(snapshots: [Frozen<Snapshot<S>>], name: Str, retired: [Text]) -> Bool {
  any saved in snapshots { saved.name == name and not retired.has(saved.wiring.stream) }
}

spec fn has_name<S: Stage>(snapshots: [Frozen<Snapshot<S>>], name: Str) -> Bool {
  any saved in snapshots { saved.name == name }
}

// Whether a snapshot is the first of its name, and has one known sender for each channel.
spec fn agrees<S: Stage>(snapshots: [Frozen<Snapshot<S>>], at: Int) -> Bool {
  require 0 <= at < snapshots.size

  saved = snapshots[at]
  (every earlier in 0..at { snapshots[earlier].name != saved.name })
    and has_distinct_inputs(saved.value)
    and every sender in saved.wiring.senders { has_name(snapshots, sender) }
}

// Whether a snapshot comes after all of its senders, or after another copy of its stage.
spec fn is_in_order<S: Stage>(snapshots: [Frozen<Snapshot<S>>], at: Int) -> Bool {
  require 0 <= at < snapshots.size

  wiring = snapshots[at].wiring
  (any saved in snapshots[..at] { saved.wiring.stream == wiring.stream })
    or every sender in wiring.senders { has_name(snapshots[..at], sender) }
}

spec fn has_distinct_inputs<S: Stage>(saved: Snapshot<S>) -> Bool {
  senders = saved.wiring.senders
  if saved.state is none {
    senders.is_empty() and every batches in saved.overtaken { batches.is_empty() }
  } else {
    saved.overtaken.size == senders.size and every input in 0..senders.size {
      every earlier in 0..input { senders[earlier] != senders[input] }
    }
  }
}

// Whether a node is what saved this snapshot, and still reads each node that it has events from.
spec fn is_like<S: Stage, In: Source of S.Event>(node: Node<In, S>, saved: Snapshot<S>) -> Bool {
  node.name == saved.name
    and node.wiring.stream == saved.wiring.stream
    and (node.role is :stage(_)) == (saved.state is not none)
    and node.wiring.copies == saved.wiring.copies
    and node.wiring.is_keyed == saved.wiring.is_keyed
    and every input, batches in saved.overtaken {
      batches.is_empty()
        or (input < saved.wiring.senders.size
          and node.wiring.senders.has(saved.wiring.senders[input]))
    }
}

// Whether a node with these senders has a saved position and state, and in each channel just the
// batches that were saved from that channel's sender.
spec fn carries_on<S: Stage>(start: Snapshot<S>, saved: Snapshot<S>, senders: [Text]) -> Bool {
  start.position == saved.position
    and identical(start.state, saved.state)
    and start.overtaken.size >= senders.size
    and every input, batches in start.overtaken {
      if input < senders.size and saved.wiring.senders.has(senders[input]) {
        every was, sender in saved.wiring.senders {
          if sender == senders[input] { identical(saved.overtaken.get(was), some(batches)) }
        }
      } else {
        batches.is_empty()
      }
    }
}

// Whether each backlog that was saved is in one of the channels.
spec fn has_events_of<S: Stage>(start: Snapshot<S>, saved: Snapshot<S>) -> Bool {
  every batches in saved.overtaken {
    batches.is_empty() or any kept in start.overtaken { identical(kept, batches) }
  }
}

spec fn is_at_beginning<S: Stage, In: Source of S.Event>(
  start: Snapshot<S>,
  node: Node<In, S>,
) -> Bool {
  start.position == 0
    and (every batches in start.overtaken { batches.is_empty() })
    and match node.role {
      :source(_) => start.state is none
      :stage(initial) => start.state is some(state) and identical(state.value, initial)
    }
}
