// Fills batches for the copies of one reader, which have consecutive outlets.

import ./channel { Batch }
import ./positive { Positive }

// A finished batch, with its outlet.
pub type Addressed<Event: Owned> = (Size, Batch<Event>)

// Each outlet's oldest batch is first.
pub type Ready<Event: Owned> = List<Addressed<Event>>

pub type Batcher<Event: Copy + Owned> {
  pub readonly batch_size: Positive,
  pub readonly first_outlet: Size,
  // The unfinished batch of each copy.
  pub readonly filling: List<List<Event>>,
  turn: Size = 0,
}

pub fn Batcher.new(batch_size: Positive, first_outlet: Size, copies: Positive) -> Batcher<Event> {
  Batcher { batch_size, first_outlet, filling: List.filled_by(copies, _ => List<Event>()) }
}

// Returns the events of the batches for the outlets from `first` up to `end`, in order.
pub spec fn events_for<Event: Owned>(ready: [Addressed<Event>], first: Int, end: Int) -> [Event] {
  ready.flat_map(entry => if first <= entry.0 < end { entry.1.value } else { [] })
}

pub spec fn Batcher.end_outlet(self) -> Int { @first_outlet + @filling.size }

pub spec fn Batcher.is_valid(self) -> Bool {
  @turn < @filling.size and every batch in @filling { batch.size < @batch_size }
}

pub spec fn Batcher.fills_only_its_turn(self) -> Bool {
  every index, batch in @filling { index == @turn or batch.is_empty() }
}

pub spec fn Batcher.has_same_shape(self, before: Batcher<Event>) -> Bool {
  @batch_size == before.batch_size
    and @first_outlet == before.first_outlet
    and @filling.size == before.filling.size
}

pub spec fn Batcher.is_empty(self) -> Bool {
  every batch in @filling { batch.is_empty() }
}

pub spec fn Batcher.may_make(self, entry: Addressed<Event>) -> Bool {
  @first_outlet <= entry.0 < @end_outlet() and 1 <= entry.1.size <= @batch_size
}

// Whether `ready` is `before`, followed by batches that this batcher may have made.
pub spec fn Batcher.has_extended(
  self,
  before: [Addressed<Event>],
  ready: [Addressed<Event>],
) -> Bool {
  before.size <= ready.size
    and identical(ready[..before.size], before)
    and every at in before.size..ready.size { @may_make(ready[at]) }
}

// Returns the events that one copy gets, from `ready` and then from its unfinished batch.
pub spec fn Batcher.pending_for(self, index: Int, ready: [Addressed<Event>]) -> [Event] {
  events_for(ready, @first_outlet + index, @first_outlet + index + 1)
    + if 0 <= index < @filling.size { @filling[index] } else { [] }
}

// The same for all the copies together, if they take turns.
pub spec fn Batcher.pending_in_turn(self, ready: [Addressed<Event>]) -> [Event] {
  events_for(ready, @first_outlet, @end_outlet())
    + if @turn < @filling.size { @filling[@turn] } else { [] }
}

pub fn Batcher.add_evenly(edit self, take events: List<Event>, edit ready: Ready<Event>) {
  proved require @is_valid() and @fills_only_its_turn()
  claim @is_valid() and @fills_only_its_turn() and @has_same_shape(old self)
  claim @has_extended(old ready, ready)
  claim identical(@pending_in_turn(ready), (old self).pending_in_turn(old ready) + events)

  // The list is cut from its end, so that each event is moved only once.
  room = @batch_size - @filling[@turn].size
  var later_parts = List<List<Event>>()
  spec all = events
  while events.size > room {
    invariant identical(events + joined_in_reverse(later_parts), all)
    invariant every part in later_parts { part.size <= @batch_size }
    invariant every at in 1..later_parts.size { later_parts[at].size == @batch_size }

    // Each cut is at the end of a batch, so only the list's last part can be short.
    invariant later_parts.is_empty()
      or (events.size >= room and (events.size - room) % @batch_size == 0)

    last_size = (events.size - room - 1) % @batch_size + 1
    later_parts.push(events.split_off(events.size - last_size))
  }

  @add_part(events, edit ready)
  while later_parts.pop() is some(part) {
    invariant identical(
      @pending_in_turn(ready) + joined_in_reverse(later_parts),
      (old self).pending_in_turn(old ready) + all,
    )

    @add_part(part, edit ready)
  }
}

spec fn joined_in_reverse<Event: Owned>(parts: [List<Event>]) -> [Event] {
  if parts.is_empty() { return [] }
  parts[parts.size - 1] + joined_in_reverse(parts[..parts.size - 1])
}

// Adds events that fit in the batch of the copy whose turn it is.
fn Batcher.add_part(edit self, take events: List<Event>, edit ready: Ready<Event>) {
  proved require @is_valid() and @fills_only_its_turn()
  proved require @filling[@turn].size + events.size <= @batch_size
  claim @is_valid() and @fills_only_its_turn() and @has_same_shape(old self)
  claim @has_extended(old ready, ready)
  claim identical(@pending_in_turn(ready), (old self).pending_in_turn(old ready) + events)
  claim if (old @filling)[old @turn].size + events.size == @batch_size {
    @filling[@turn].is_empty()
  }

  if events.size == @batch_size {
    // What a source has read usually becomes a batch just as it is.
    @add_batch(@turn, events, edit ready)
  } else {
    @filling[@turn].append(events)
    if @filling[@turn].size == @batch_size { @finish_batch(@turn, edit ready) }
  }
}

pub inline fn Batcher.push(edit self, index: Size, take event: Event, edit ready: Ready<Event>) {
  proved require @is_valid() and index < @filling.size
  claim @is_valid() and @has_same_shape(old self)
  claim @has_extended(old ready, ready)
  claim every at in 0..@filling.size {
    identical(
      @pending_for(at, ready),
      (old self).pending_for(at, old ready) + if at == index { [event] } else { [] },
    )
  }

  edit batch = @filling[index]
  batch.push(event)
  if batch.size == @batch_size { @finish_batch(index, edit ready) }
}

pub fn Batcher.flush(edit self, edit ready: Ready<Event>) {
  proved require @is_valid()
  claim @is_valid() and @has_same_shape(old self)
  claim @has_extended(old ready, ready)
  claim @is_empty()
  claim every at in 0..@filling.size {
    identical(@pending_for(at, ready), (old self).pending_for(at, old ready))
  }

  claim if (old self).fills_only_its_turn() {
    identical(@pending_in_turn(ready), (old self).pending_in_turn(old ready))
  }

  for index in 0..@filling.size {
    if not @filling[index].is_empty() { @finish_batch(index, edit ready) }
  }
}

fn Batcher.finish_batch(edit self, index: Size, edit ready: Ready<Event>) {
  events = @filling[index].take()
  @filling[index].reserve(events.size)
  @add_batch(index, events, edit ready)
}

fn Batcher.add_batch(edit self, index: Size, take events: List<Event>, edit ready: Ready<Event>) {
  ready.push((@first_outlet + index, Frozen.of(events)))
  @turn = (@turn + 1) % @filling.size
}
