// A node's input channels, and the rule for when the node saves its state. Nothing here waits or
// reads a clock, so the rule can be tested and proved apart from the threads.

import ./channel { Batch, Channel }

// How a node came to save its state.
pub data Alignment {
  // The time from the arrival of the checkpoint's first marker until the save.
  time: Duration,
  // Whether the node stopped waiting for its markers to reach the front.
  did_overtake: Bool,
}

// What a node has to do next.
pub type Step<Event: Owned> =
  // Handle a batch from the input with this index.
  | process(Size, Batch<Event>)
  // Save the state, and send the marker on.
  | save(Alignment)
  // Hand in the saved state, with these overtaken batches for each input.
  | report(List<List<Batch<Event>>>)
  // Ask again when something has changed, or else after this long.
  | wait(Duration)

type Phase =
  // No marker has arrived.
  | flowing
  // The first marker arrived at this time.
  | aligning(MonotonicTime)
  // The node has saved its state, and will report it once no marker is overdue.
  | saved

pub type Inbox<Event: Owned> {
  pub readonly channels: List<Channel<Event>>,
  alignment_limit: Duration,
  phase: Phase = :flowing,
  // The input to try first, so that a busy one can't starve the others.
  turn: Size = 0,
}

// Returns an inbox with a channel for each backlog.
pub fn Inbox.new(backlogs: [List<Batch<Event>>], alignment_limit: Duration) -> Inbox<Event> {
  Inbox { channels: backlogs.map(backlog => Channel.new(backlog)), alignment_limit }
}

pub fn Inbox.push(edit self, input: Size, take batch: Batch<Event>) { @channels[input].push(batch) }

pub fn Inbox.push_marker(edit self, input: Size, now: MonotonicTime) {
  // Alignment is timed from the first marker.
  claim @phase == if old @phase is :flowing { Phase.aligning(now) } else { old @phase }

  @channels[input].push_marker()
  if @phase is :flowing { @phase = :aligning(now) }
}

// Returns when the alignment limit runs out. If the node isn't aligning, that's the earliest that
// it could.
pub fn Inbox.deadline(self, now: MonotonicTime) -> MonotonicTime {
  (if @phase is :aligning(since) { since } else { now }) + @alignment_limit
}

// Returns the node's next step, which it has to take before it asks again. A node with no room
// downstream gets no batches, but still takes part in checkpoints.
pub fn Inbox.next(edit self, now: MonotonicTime, has_room: Bool) -> Step<Event> {
  spec was_aligned = every each in old @channels { each.marker is :behind(0) }
  spec is_late = old @phase is :aligning(start) and now - start > old @alignment_limit

  claim (result is :save(_)) == (is_late or (old @phase is :aligning(_) and was_aligned))
  claim if result is :save(alignment) { alignment.did_overtake == not was_aligned }

  // A node that saves within its limit puts no events in the checkpoint, and has none to wait for.
  claim if result is :save(_) and not is_late {
    every each in @channels { each.overtaken.is_empty() and each.marker is :passed }
  }

  // Asking for a step never starts an alignment, or changes its timing.
  claim if @phase is :aligning(_) { @phase == old @phase }
  claim if old @phase is :aligning(_) and result is not :save(_) { @phase == old @phase }
  claim @alignment_limit == old @alignment_limit

  var patience = forever
  match @phase {
    :flowing => {}
    :aligning(since) => {
      time = now - since
      is_aligned = @channels.all(each => each.is_at_marker())
      if is_aligned or time > @alignment_limit {
        for edit each in @channels { each.cut() }
        @phase = :saved
        return :save(Alignment { time, did_overtake: not is_aligned })
      }

      patience = @alignment_limit - time + 1us
    }
    :saved => if @channels.all(each => each.marker is :passed) {
      @phase = :flowing
      return :report(@take_overtaken())
    }
  }

  if has_room and @pop() is some((input, batch)) { :process(input, batch) } else { :wait(patience) }
}

fn Inbox.take_overtaken(edit self) -> List<List<Batch<Event>>> {
  var overtaken = List<List<Batch<Event>>>()
  for edit each in @channels { overtaken.push(each.take_overtaken()) }
  overtaken
}

fn Inbox.pop(edit self) -> (Size, Batch<Event>)? {
  for offset in 0..@channels.size {
    input = (@turn + offset) % @channels.size
    if @channels[input].pop() is some(batch) {
      @turn = input + 1
      return (input, batch)
    }
  }

  none
}
