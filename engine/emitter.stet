// Sorts the events that a node emits into a batch for each of its output channels.
//
// Emitting only appends to a list. The sorting comes afterward, in a tight loop for each reader.

part emitter_lemmas

import ./batcher { Addressed, Batcher, Ready, events_for }
import ./positive { Positive }

// Multiplying by this spreads keys such as 0, 8, 16 over the high bits.
const golden_ratio: u64 = 0x9e37_79b9_7f4a_7c15

// How a stage's events are divided among its copies.
pub type Routing<Event: Owned> =
  // The copies take turns, a batch at a time.
  | evenly
  // Events with the same key always go to the same copy.
  | by_key(fn(Event) -> Int)

// A stage that reads a node's events.
pub data Reader<Event: Owned> { copies: Positive, routing: Routing<Event> }

// Takes the events that a stage passes on.
pub type Emitter<Event: Copy + Owned> {
  unsorted: List<Event> = [],
  lanes: List<Lane<Event>>,
  ready: Ready<Event> = [],

  // Every event that has been emitted, and every batch that `take_ready` has returned.
  emitted: ProofOnly<List<Event>> = proof_only([]),
  taken: ProofOnly<Ready<Event>> = proof_only([]),
}
  claim have_separate_outlets(@lanes)

  // Each reader gets each event once, in order, and a key's events all go to that key's copy.
  claim account_for(@lanes, @emitted, @taken, @ready, @unsorted)

  // Every batch is for some reader's outlet, and is neither empty nor too large.
  claim are_sound(@ready, @lanes)

  claim every method { have_same_shapes(@lanes, old @lanes) }
  claim every method except [emit, emit_all] { identical(@emitted, old @emitted) }
  claim every method except [take_ready] { identical(@taken, old @taken) }

spec fn account_for<Event: Copy + Owned>(
  lanes: [Lane<Event>],
  emitted: [Event],
  taken: [Addressed<Event>],
  ready: [Addressed<Event>],
  unsorted: [Event],
) -> Bool {
  every lane in lanes {
    every index in 0..lane.copies() {
      identical(
        lane.delivered(index, taken) + lane.pending(index, ready) + lane.share(index, unsorted),
        lane.share(index, emitted),
      )
    }
  }
}

spec fn have_separate_outlets<Event: Copy + Owned>(lanes: [Lane<Event>]) -> Bool {
  every later in 0..lanes.size {
    every at in 0..later {
      lanes[at].batcher.end_outlet() <= lanes[later].batcher.first_outlet
    }
  }
}

spec fn have_same_shapes<Event: Copy + Owned>(lanes: [Lane<Event>], before: [Lane<Event>]) -> Bool {
  lanes.size == before.size and every at, lane in lanes { lane.has_same_shape(before[at]) }
}

spec fn are_sound<Event: Copy + Owned>(ready: [Addressed<Event>], lanes: [Lane<Event>]) -> Bool {
  every entry in ready {
    any lane in lanes { lane.batcher.may_make(entry) }
  }
}

// Returns an emitter with an outlet for each copy of each reader, in that order.
internal fn Emitter.new(readers: [Reader<Event>], batch_size: Positive) -> Emitter<Event> {
  claim result.emitted.is_empty() and result.taken.is_empty() and result.lanes.size == readers.size
  claim every at, lane in result.lanes {
    identical(lane.routing, readers[at].routing)
      and lane.copies() == readers[at].copies
      and lane.batcher.batch_size == batch_size
      and lane.batcher.first_outlet == readers[..at].sum(reader => reader.copies)
  }

  var lanes = List<Lane<Event>>(), first_outlet: Size = 0
  for reader in readers {
    lanes.push(Lane {
      routing: reader.routing,
      batcher: Batcher.new(batch_size, first_outlet, reader.copies),
    })

    first_outlet += reader.copies
  }

  Emitter { lanes }
}

// Passes an event to every stage that reads this one. If none does, the event goes nowhere.
pub inline fn Emitter.emit(edit self, take event: Event) {
  claim identical(@emitted, old @emitted + [event])

  @emitted = proof_only(@emitted + [event])
  @unsorted.push(event)
}

// Does the same as emitting each event.
internal fn Emitter.emit_all(edit self, take events: List<Event>) {
  claim identical(@emitted, old @emitted + events)

  @sort()
  @emitted = proof_only(@emitted + events)
  spec before = @lanes
  spec ready_before = @ready
  prove account_for(before, @emitted, @taken, ready_before, events)
  add_to_lanes(edit @lanes, events, edit @ready)
  proof sorting_keeps_accounts(@lanes, @ready, before, ready_before, old events, @emitted, @taken)
}

// Finishes the batches that aren't full yet.
internal fn Emitter.flush(edit self) {
  // All that has been emitted is then in a finished batch.
  claim @unsorted.is_empty() and every lane in @lanes { lane.batcher.is_empty() }

  @sort()
  flush_lanes(edit @lanes, edit @ready)
}

internal fn Emitter.take_ready(edit self) -> Ready<Event> {
  claim identical(@taken, old @taken + result) and @ready.is_empty()
  claim are_sound(result, @lanes)

  @sort()
  @taken = proof_only(@taken + @ready)
  replace(edit @ready, [])
}

fn Emitter.sort(edit self) {
  claim @unsorted.is_empty()

  count = @unsorted.size
  if count == 0 { return }

  add_to_lanes(edit @lanes, @unsorted.take(), edit @ready)

  // The next batch will probably give rise to about as many.
  @unsorted.reserve(count + count / 4)
}

fn add_to_lanes<Event: Copy + Owned>(
  edit lanes: List<Lane<Event>>,
  take events: List<Event>,
  edit ready: Ready<Event>,
) {
  proved require have_separate_outlets(lanes) and are_sound(ready, lanes)
  claim have_same_shapes(lanes, old lanes) and are_sound(ready, lanes)
  claim every at, lane in lanes { lane.has_gained(events, ready, (old lanes)[at], old ready) }

  if lanes.size == 1 {
    lanes[0].add(events, edit ready)
  } else {
    for done in 0..lanes.size {
      invariant every at, lane in lanes {
        lane.has_gained(if at < done { events } else { [] }, ready, (old lanes)[at], old ready)
      }

      spec earlier = ready
      lanes[done].add_copies(events, edit ready)
      proof others_are_unaffected(lanes, done, earlier, ready)
    }
  }
}

fn flush_lanes<Event: Copy + Owned>(edit lanes: List<Lane<Event>>, edit ready: Ready<Event>) {
  proved require have_separate_outlets(lanes) and are_sound(ready, lanes)
  claim have_same_shapes(lanes, old lanes) and are_sound(ready, lanes)
  claim every at, lane in lanes { lane.has_gained([], ready, (old lanes)[at], old ready) }
  claim every lane in lanes { lane.batcher.is_empty() }

  for done in 0..lanes.size {
    spec earlier = ready
    lanes[done].flush(edit ready)
    proof others_are_unaffected(lanes, done, earlier, ready)
  }
}

// Sorts events into batches for the copies of one reader.
type Lane<Event: Copy + Owned> { routing: Routing<Event>, batcher: Batcher<Event> }
  claim @batcher.is_valid()
  claim if @routing is :evenly { @batcher.fills_only_its_turn() }

spec fn Lane.copies(self) -> Int { @batcher.filling.size }

spec fn Lane.has_same_shape(self, before: Lane<Event>) -> Bool {
  identical(@routing, before.routing) and @batcher.has_same_shape(before.batcher)
}

// Returns the events that are meant for one copy. Copies that take turns count as one.
spec fn Lane.share(self, index: Int, events: [Event]) -> [Event] {
  share_of(@routing, @batcher.filling.size, index, events)
}

spec fn share_of<Event: Owned>(
  routing: Routing<Event>,
  copies: Size,
  index: Int,
  events: [Event],
) -> [Event] {
  if routing is :evenly { return events }
  if events.is_empty() or copies == 0 { return [] }

  earlier = share_of(routing, copies, index, events[..events.size - 1])
  last = events[events.size - 1]
  if keyed_copy(routing, copies, last) == index { earlier + [last] } else { earlier }
}

// Only claims call this. To them it's none if the key's function panics, so they needn't assume
// that it doesn't.
fn keyed_copy<Event: Owned>(routing: Routing<Event>, copies: Positive, event: Event) -> Int? {
  if routing is :by_key(key_of) { copy_for_key(key_of(event), copies) } else { none }
}

// Returns the events that it's sent in these batches.
spec fn Lane.delivered(self, index: Int, batches: [Addressed<Event>]) -> [Event] {
  first = @batcher.first_outlet
  if @routing is :evenly {
    events_for(batches, first, first + @copies())
  } else {
    events_for(batches, first + index, first + index + 1)
  }
}

// Returns the events that it gets, from `ready` and then from its unfinished batch.
spec fn Lane.pending(self, index: Int, ready: [Addressed<Event>]) -> [Event] {
  if @routing is :evenly {
    @batcher.pending_in_turn(ready)
  } else {
    @batcher.pending_for(index, ready)
  }
}

// Whether each copy has its share of `events` pending, after what it had before.
spec fn Lane.has_gained(
  self,
  events: [Event],
  ready: [Addressed<Event>],
  before: Lane<Event>,
  ready_before: [Addressed<Event>],
) -> Bool {
  every index in 0..@copies() {
    identical(@pending(index, ready), before.pending(index, ready_before) + @share(index, events))
  }
}

fn Lane.flush(edit self, edit ready: Ready<Event>) {
  claim @has_same_shape(old self) and @batcher.has_extended(old ready, ready)
  claim @has_gained([], ready, old self, old ready) and @batcher.is_empty()

  @batcher.flush(edit ready)
}

fn Lane.add(edit self, take events: List<Event>, edit ready: Ready<Event>) {
  claim @has_same_shape(old self) and @batcher.has_extended(old ready, ready)
  claim @has_gained(events, ready, old self, old ready)

  match @routing {
    :evenly => @batcher.add_evenly(events, edit ready)
    :by_key(key_of) => for event in take events {
      @batcher.push(copy_for_key(key_of(event), @batcher.filling.size), event, edit ready)
    }
  }
}

// Does the same as `add`, for events that other readers need too.
fn Lane.add_copies(edit self, events: [Event], edit ready: Ready<Event>) {
  claim @has_same_shape(old self) and @batcher.has_extended(old ready, ready)
  claim @has_gained(events, ready, old self, old ready)

  match @routing {
    :evenly => @batcher.add_evenly(copy events, edit ready)
    :by_key(key_of) => for event in events {
      @batcher.push(copy_for_key(key_of(event), @batcher.filling.size), event, edit ready)
    }
  }
}

// This can't change, or a job that resumes after an upgrade would find its keys in the wrong
// copies.
fn copy_for_key(key: Int, copies: Positive) -> Size {
  claim result < copies

  Int((u64.wrap(key) *% golden_ratio).mul_high(u64(copies)))
}
