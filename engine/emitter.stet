// Sorts the events that a node emits into a batch for each of its output channels.

import ./channel { Batch }

// Multiplying by this spreads keys such as 0, 8, 16 over the high bits.
const golden_ratio: u64 = 0x9e37_79b9_7f4a_7c15

pub type Positive = Size where it >= 1

// How a stage's events are divided among its copies.
pub type Routing<Event: Owned> =
  // The copies take turns, a batch at a time.
  | evenly
  // Events with the same key always go to the same copy.
  | by_key(fn(Event) -> Int)

// A stage that reads a node's events.
pub data Reader<Event: Owned> { copies: Positive, routing: Routing<Event> }

// A reader's copies have consecutive outlets.
type Route<Event: Owned> { reader: Reader<Event>, first_outlet: Size, turn: Size = 0 }

// Takes the events that a stage passes on.
pub type Emitter<Event: Copy + Owned> {
  routes: List<Route<Event>>,
  batch_size: Positive,
  // The unfinished batch of each outlet.
  filling: List<List<Event>>,
  // Finished batches with their outlets, oldest first.
  ready: List<(Size, Batch<Event>)> = [],
}

// Returns an emitter with an outlet for each copy of each reader, in that order.
internal fn Emitter.new(readers: [Reader<Event>], batch_size: Positive) -> Emitter<Event> {
  var routes = List<Route<Event>>(), outlet_count: Size = 0
  for reader in readers {
    routes.push(Route { reader, first_outlet: outlet_count })
    outlet_count += reader.copies
  }

  Emitter { routes, batch_size, filling: List.filled_by(outlet_count, _ => List<Event>()) }
}

// Passes an event to every stage that reads this one. If none does, the event goes nowhere.
pub inline fn Emitter.emit(edit self, take event: Event) {
  if @routes.size == 1 { @add(0, event) } else { @add_to_all(event) }
}

// Finishes the batches that aren't full yet.
internal fn Emitter.flush(edit self) {
  for route in 0..@routes.size {
    first = @routes[route].first_outlet
    for outlet in first..first + @routes[route].reader.copies {
      if not @filling[outlet].is_empty() { @finish_batch(route, outlet) }
    }
  }
}

internal fn Emitter.take_ready(edit self) -> List<(Size, Batch<Event>)> { replace(edit @ready, []) }

fn Emitter.add_to_all(edit self, event: Event) {
  for route in 0..@routes.size { @add(route, copy event) }
}

inline fn Emitter.add(edit self, route: Size, take event: Event) {
  outlet = @routes[route].outlet_for(event)
  edit batch = @filling[outlet]
  batch.push(event)
  if batch.size == @batch_size { @finish_batch(route, outlet) }
}

fn Emitter.finish_batch(edit self, route: Size, outlet: Size) {
  events = replace(edit @filling[outlet], [])
  @filling[outlet].reserve(events.size)
  @ready.push((outlet, Frozen.of(events)))
  @routes[route].turn = (@routes[route].turn + 1) % @routes[route].reader.copies
}

fn Route.outlet_for(self, event: Event) -> Size {
  @first_outlet + match @reader.routing {
    :evenly => @turn
    :by_key(key_of) => copy_for_key(key_of(event), @reader.copies)
  }
}

fn copy_for_key(key: Int, copies: Positive) -> Size {
  Int((u64.wrap(key) *% golden_ratio).mul_high(u64(copies)))
}
