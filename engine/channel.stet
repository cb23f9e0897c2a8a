// The events on their way from one node to another, and the marker that travels among them.
//
// Only one checkpoint is under way at a time, so a channel holds at most one marker. The marker
// takes up no room, which lets it enter a channel that's full.

// A batch is frozen so that a channel and a checkpoint can share it.
pub type Batch<Event: Owned> = Frozen<List<Event>>

// Where the marker of the current or next checkpoint is.
pub type Marker =
  | awaited       // It hasn't been sent.
  | behind(Size)  // It's in the channel, behind this many batches.
  | overdue       // It hasn't been sent, but the receiver has saved its state already.
  | passed        // It has been sent, and the receiver has saved its state.

pub type Channel<Event: Owned> {
  pub readonly batches: Deque<Batch<Event>>,
  pub readonly event_count: Size,
  // How many events the channel held at the last save, and has been sent since. It's only kept up
  // while the marker is overdue.
  overdue_count: Size = 0,
  pub readonly marker: Marker = :awaited,
  // What was sent before the marker, and isn't in the state that the receiver saved.
  pub readonly overtaken: List<Batch<Event>> = [],

  // Every batch that has gone in, and every one that has come out.
  pub readonly sent: ProofOnly<List<Batch<Event>>>,
  pub readonly taken: ProofOnly<List<Batch<Event>>> = proof_only([]),
  // What `sent` was at the last marker, and what `taken` was at the last save.
  pub readonly sent_before_marker: ProofOnly<List<Batch<Event>>> = proof_only([]),
  pub readonly taken_before_save: ProofOnly<List<Batch<Event>>> = proof_only([]),
}
  // Batches come out once each, in the order that they went in.
  claim identical(@sent, @taken + @batches.items())

  // Each batch that's sent before a marker is in the saved state or is overtaken, and never both.
  claim match @marker {
    :awaited => @overtaken.is_empty()
    :behind(count) => @overtaken.is_empty()
      and count <= @batches.size
      and identical(@sent_before_marker, @taken + @batches.items()[..count])
    :overdue => identical(@sent, @taken_before_save + @overtaken)
    :passed => identical(@sent_before_marker, @taken_before_save + @overtaken)
  }

  claim @event_count == count_events(@batches.items())
  claim if @marker is :overdue { @overdue_count == count_events(@overtaken) }
  claim if @marker is :overdue { @event_count <= @overdue_count }

pub spec fn count_events<Event: Owned>(batches: [Batch<Event>]) -> Int {
  batches.sum(batch => batch.size)
}

// Returns a channel that starts with the batches that a checkpoint saved for it.
pub fn Channel.new(take backlog: List<Batch<Event>>) -> Channel<Event> {
  claim identical(result.queued(), backlog) and identical(result.sent, backlog)
  claim result.marker is :awaited

  event_count = backlog.sum(batch => batch.size)
  Channel { sent: proof_only(backlog), batches: Deque.of(backlog), event_count }
}

pub spec fn Channel.queued(self) -> [Batch<Event>] { @batches.items() }

pub spec fn Channel.has_none_to_give(self) -> Bool { @batches.size == 0 or @marker is :behind(0) }

pub fn Channel.has_batch(self) -> Bool {
  claim result == not @has_none_to_give()

  not @batches.is_empty() and not @is_at_marker()
}

// Returns whether the marker is at the front. What's behind it waits until the receiver has saved.
pub fn Channel.is_at_marker(self) -> Bool { @marker is :behind(0) }

// Returns how many events count against the channel's capacity. While the marker is overdue, those
// that have been handled still count, since the checkpoint has to save them.
pub fn Channel.load(self) -> Size {
  claim result == count_events(if @marker is :overdue { @overtaken } else { @queued() })
  claim result >= count_events(@queued())

  if @marker is :overdue { @overdue_count } else { @event_count }
}

pub fn Channel.push(edit self, take batch: Batch<Event>) {
  claim identical(@queued(), (old self).queued() + [old batch]) and @marker == old @marker
  claim identical(
    @overtaken,
    if @marker is :overdue { old @overtaken + [old batch] } else { old @overtaken },
  )

  if @marker is :overdue {
    @overtaken.push(batch)
    @overdue_count += batch.size
  }

  @sent = proof_only(@sent + [batch])
  @event_count += batch.size
  @batches.push_back(batch)
}

pub fn Channel.push_marker(edit self) {
  require @marker is :awaited | :overdue
  claim if old @marker is :awaited {
    @marker is :behind(count) and count == @batches.size
  } else {
    @marker is :passed
  }

  claim identical(@queued(), (old self).queued()) and identical(@overtaken, old @overtaken)
  claim identical(@sent_before_marker, old @sent)

  @sent_before_marker = proof_only(@sent)
  @marker = if @marker is :overdue { :passed } else { :behind(@batches.size) }
}

// Returns the oldest batch, unless the marker is in front of it.
pub fn Channel.pop(edit self) -> Batch<Event>? {
  claim (result is none) == (old @batches.size == 0 or old @marker is :behind(0))
  claim if result is some(first) {
    identical([first] + @queued(), (old self).queued())
  } else {
    identical(@queued(), (old self).queued())
  }

  // The marker keeps its place among the batches.
  claim if old @marker is :behind(before) {
    @marker is :behind(after) and @batches.size - after == old @batches.size - before
  } else {
    @marker == old @marker
  }

  claim identical(@overtaken, old @overtaken)

  if @is_at_marker() { return none }

  batch = try @batches.pop_front()
  if @marker is :behind(count) { @marker = :behind(count - 1) }
  @event_count -= batch.size
  @taken = proof_only(@taken + [batch])
  batch
}

// Notes that the receiver is saving its state now. The marker overtakes any batches ahead of it,
// which stay in the channel and go into the checkpoint as well.
pub fn Channel.cut(edit self) {
  require @marker is :awaited | :behind(_)
  claim identical(@queued(), (old self).queued())
  claim if old @marker is :behind(count) {
    identical(@overtaken, @queued()[..count]) and @marker is :passed
  } else {
    identical(@overtaken, @queued()) and @marker is :overdue
  }

  claim identical(@taken_before_save, old @taken)
  claim count_events(@overtaken) <= @load() and @load() == (old self).load()

  @taken_before_save = proof_only(@taken)
  ahead = if @marker is :behind(count) { count } else { @batches.size }
  @overtaken = List.filled_by(ahead, at => @batches[at])
  @overdue_count = @event_count
  @marker = if @marker is :awaited { :overdue } else { :passed }
}

// Returns all that the marker overtook, and makes ready for the next marker.
pub fn Channel.take_overtaken(edit self) -> List<Batch<Event>> {
  require @marker is :passed
  claim identical(result, old @overtaken)
  claim identical(@taken_before_save + result, @sent_before_marker)
  claim @marker is :awaited and identical(@queued(), (old self).queued())

  @marker = :awaited
  replace(edit @overtaken, [])
}
