// Sorts the events that a node emits into a batch for each of its output channels.
//
// Emitting only appends to a list. The sorting comes afterward, in a tight loop for each reader.

import ./batcher { Batcher, Ready }

// Multiplying by this spreads keys such as 0, 8, 16 over the high bits.
const golden_ratio: u64 = 0x9e37_79b9_7f4a_7c15

pub type Positive = Size where it >= 1

// How a stage's events are divided among its copies.
pub type Routing<Event: Owned> =
  // The copies take turns, a batch at a time.
  | evenly
  // Events with the same key always go to the same copy.
  | by_key(fn(Event) -> Int)

// A stage that reads a node's events.
pub data Reader<Event: Owned> { copies: Positive, routing: Routing<Event> }

// Takes the events that a stage passes on.
pub type Emitter<Event: Copy + Owned> {
  unsorted: List<Event> = [],
  routes: List<Route<Event>>,
  ready: Ready<Event> = [],
}

// Returns an emitter with an outlet for each copy of each reader, in that order.
internal fn Emitter.new(readers: [Reader<Event>], batch_size: Positive) -> Emitter<Event> {
  var routes = List<Route<Event>>(), first_outlet: Size = 0
  for reader in readers {
    routes.push(Route {
      routing: reader.routing,
      batcher: Batcher.new(batch_size, first_outlet, reader.copies),
    })

    first_outlet += reader.copies
  }

  Emitter { routes }
}

// Passes an event to every stage that reads this one. If none does, the event goes nowhere.
pub inline fn Emitter.emit(edit self, take event: Event) { @unsorted.push(event) }

// Does the same as emitting each event.
internal fn Emitter.emit_all(edit self, take events: List<Event>) {
  @sort()
  @add_to_routes(events)
}

// Finishes the batches that aren't full yet.
internal fn Emitter.flush(edit self) {
  @sort()
  for edit route in @routes { route.batcher.flush(edit @ready) }
}

internal fn Emitter.take_ready(edit self) -> Ready<Event> {
  @sort()
  replace(edit @ready, [])
}

fn Emitter.sort(edit self) {
  count = @unsorted.size
  if count == 0 { return }

  @add_to_routes(@unsorted.take())

  // The next batch will probably give rise to about as many.
  @unsorted.reserve(count + count / 4)
}

fn Emitter.add_to_routes(edit self, take events: List<Event>) {
  if @routes.size == 1 {
    @routes[0].add(events, edit @ready)
  } else {
    for edit route in @routes { route.add_copies(events, edit @ready) }
  }
}

// The way to one reader.
type Route<Event: Copy + Owned> { routing: Routing<Event>, batcher: Batcher<Event> }
  claim @batcher.is_valid()
  claim if @routing is :evenly { @batcher.fills_only_its_turn() }

fn Route.add(edit self, take events: List<Event>, edit ready: Ready<Event>) {
  match @routing {
    :evenly => @batcher.add_evenly(events, edit ready)
    :by_key(key_of) => for event in take events {
      @batcher.push(copy_for_key(key_of(event), @batcher.filling.size), event, edit ready)
    }
  }
}

// Does the same as `add`, for events that other readers need too.
fn Route.add_copies(edit self, events: [Event], edit ready: Ready<Event>) {
  match @routing {
    :evenly => @batcher.add_evenly(copy events, edit ready)
    :by_key(key_of) => for event in events {
      @batcher.push(copy_for_key(key_of(event), @batcher.filling.size), event, edit ready)
    }
  }
}

fn copy_for_key(key: Int, copies: Positive) -> Size {
  claim result < copies

  Int((u64.wrap(key) *% golden_ratio).mul_high(u64(copies)))
}
