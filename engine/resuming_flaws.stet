// Finds what shows that no run could have made a checkpoint.

part of resuming

// The source or the stage to name, and how many saved parts may be refused ahead of it.
data Flaw { name: Text, parts_before: Size }

// Returns the first flaw. One in a single part has that part's place in the order of refusals, and
// one in the list of parts comes after them all.
fn find_flaw<S: Stage, In: Source of S.Event>(
  snapshots: [Frozen<Snapshot<S>>],
  nodes: [Node<In, S>],
  retired: [Text],
) -> Flaw? {
  claim if result is some(flaw) {
    flaw.parts_before <= snapshots.size and not can_resume(snapshots, nodes, retired)
  } else {
    is_whole(snapshots, nodes, retired)
  }

  claim every at in 0..(result?.parts_before else snapshots.size) {
    agrees(snapshots, at)
      and (retired.has(snapshots[at].wiring.stream)
        or not is_unknown_copy(snapshots[at].value, nodes))
  }

  for at, saved in snapshots {
    name = saved.wiring.stream
    if not is_consistent(snapshots, at)
        or (not retired.has(name) and is_unknown_copy(saved.value, nodes)) {
      return Flaw { name, parts_before: at }
    }
  }

  // A copy that's left out would start afresh among others that don't.
  remaining = without_retired(snapshots, retired)
  for node in nodes {
    name = node.wiring.stream
    if find(remaining, node.name) is none and remaining.any(saved => saved.wiring.stream == name) {
      return Flaw { name, parts_before: snapshots.size }
    }
  }

  for at, saved in snapshots {
    if is_before_an_input(snapshots, at) {
      return Flaw { name: saved.wiring.stream, parts_before: snapshots.size }
    }
  }

  none
}

fn is_consistent<S: Stage>(snapshots: [Frozen<Snapshot<S>>], at: Size) -> Bool {
  require at < snapshots.size
  claim result == agrees(snapshots, at)

  saved = snapshots[at]
  senders = saved.wiring.senders
  if find(snapshots, saved.name) != at { return false }
  if saved.state is none {
    return senders.is_empty() and saved.overtaken.all(batches => batches.is_empty())
  }

  saved.overtaken.size == senders.size and every input, sender in senders {
    senders.find(sender) == input and find(snapshots, sender) is not none
  }
}

// Returns whether a part's stage is unchanged, and yet has no copy of that name.
fn is_unknown_copy<S: Stage, In: Source of S.Event>(
  saved: Snapshot<S>,
  nodes: [Node<In, S>],
) -> Bool {
  find_counterpart(saved, nodes) is some(index)
    and nodes[index].name != saved.name
    and change_between(saved, nodes[index]) is none
}

// A stage's place, in counting routes, is that of its first copy.
fn is_before_an_input<S: Stage>(snapshots: [Frozen<Snapshot<S>>], at: Size) -> Bool {
  require at < snapshots.size
  claim result == not is_in_order(snapshots, at)

  earlier = snapshots[..at]
  wiring = snapshots[at].wiring
  not earlier.any(saved => saved.wiring.stream == wiring.stream)
    and wiring.senders.any(sender => find(earlier, sender) is none)
}
