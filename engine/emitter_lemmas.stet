part of emitter

// Moving events from `unsorted` to the routes loses none.
proof fn sorting_keeps_accounts<Event: Copy + Owned>(
  routes: [Route<Event>],
  ready: [Addressed<Event>],
  before: [Route<Event>],
  ready_before: [Addressed<Event>],
  events: [Event],
  emitted: [Event],
  taken: [Addressed<Event>],
) {
  require have_same_shapes(routes, before)
    and account_for(before, emitted, taken, ready_before, events)
  require every at, route in routes { route.has_gained(events, ready, before[at], ready_before) }
  claim account_for(routes, emitted, taken, ready, [])

  prove every at, route in routes {
    every index in 0..route.copies() {
      identical(route.delivered(index, taken), before[at].delivered(index, taken))
        and identical(route.share(index, emitted), before[at].share(index, emitted))
        and identical(route.share(index, events), before[at].share(index, events))
    }
  }
}

// The batches that one route has added change nothing for the others.
proof fn others_are_unaffected<Event: Copy + Owned>(
  routes: [Route<Event>],
  changed: Size,
  earlier: [Addressed<Event>],
  ready: [Addressed<Event>],
) {
  require changed < routes.size and have_separate_outlets(routes)
  require routes[changed].batcher.has_extended(earlier, ready)
  claim every at, route in routes {
    every index in 0..route.copies() {
      at == changed or identical(route.pending(index, ready), route.pending(index, earlier))
    }
  }

  prove every first: Int, end: Int {
    batcher = routes[changed].batcher
    if end <= batcher.first_outlet or batcher.end_outlet() <= first {
      identical(events_for(ready, first, end), events_for(earlier, first, end))
    }
  } by {
    other_outlets_are_unaffected(routes[changed].batcher, earlier, ready, first, end)
  }
}

proof fn other_outlets_are_unaffected<Event: Copy + Owned>(
  batcher: Batcher<Event>,
  earlier: [Addressed<Event>],
  ready: [Addressed<Event>],
  first: Int,
  end: Int,
) {
  require batcher.has_extended(earlier, ready)
  claim if end <= batcher.first_outlet or batcher.end_outlet() <= first {
    identical(events_for(ready, first, end), events_for(earlier, first, end))
  }

  if ready.size > earlier.size {
    other_outlets_are_unaffected(batcher, earlier, ready[..ready.size - 1], first, end)
  }
}
