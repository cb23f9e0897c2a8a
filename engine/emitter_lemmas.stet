part of emitter

// Moving events from `unsorted` to the lanes loses none.
proof fn sorting_keeps_accounts<Event: Copy + Owned>(
  lanes: [Lane<Event>],
  ready: [Addressed<Event>],
  before: [Lane<Event>],
  ready_before: [Addressed<Event>],
  events: [Event],
  emitted: [Event],
  taken: [Addressed<Event>],
) {
  require have_same_shapes(lanes, before)
    and account_for(before, emitted, taken, ready_before, events)
  require every at, lane in lanes { lane.has_gained(events, ready, before[at], ready_before) }
  claim account_for(lanes, emitted, taken, ready, [])

  prove every at, lane in lanes {
    every index in 0..lane.copies() {
      identical(lane.delivered(index, taken), before[at].delivered(index, taken))
        and identical(lane.share(index, emitted), before[at].share(index, emitted))
        and identical(lane.share(index, events), before[at].share(index, events))
    }
  }
}

// The batches that one lane has added change nothing for the others.
proof fn others_are_unaffected<Event: Copy + Owned>(
  lanes: [Lane<Event>],
  changed: Size,
  earlier: [Addressed<Event>],
  ready: [Addressed<Event>],
) {
  require changed < lanes.size and have_separate_outlets(lanes)
  require lanes[changed].batcher.has_extended(earlier, ready)
  claim every at, lane in lanes {
    every index in 0..lane.copies() {
      at == changed or identical(lane.pending(index, ready), lane.pending(index, earlier))
    }
  }

  prove every first: Int, end: Int {
    batcher = lanes[changed].batcher
    if end <= batcher.first_outlet or batcher.end_outlet() <= first {
      identical(events_for(ready, first, end), events_for(earlier, first, end))
    }
  } by {
    other_outlets_are_unaffected(lanes[changed].batcher, earlier, ready, first, end)
  }
}

proof fn other_outlets_are_unaffected<Event: Copy + Owned>(
  batcher: Batcher<Event>,
  earlier: [Addressed<Event>],
  ready: [Addressed<Event>],
  first: Int,
  end: Int,
) {
  require batcher.has_extended(earlier, ready)
  claim if end <= batcher.first_outlet or batcher.end_outlet() <= first {
    identical(events_for(ready, first, end), events_for(earlier, first, end))
  }

  if ready.size > earlier.size {
    other_outlets_are_unaffected(batcher, earlier, ready[..ready.size - 1], first, end)
  }
}
