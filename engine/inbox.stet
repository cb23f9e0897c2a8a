// A node's input channels, and the rule for when the node saves its state. Nothing here waits or
// reads a clock, so the rule can be tested and proved apart from the threads.

import ./channel { Batch, Channel }
import ./shares { Rank, Shares }

// How a node came to save its state.
pub data Alignment {
  // The time from the arrival of the checkpoint's first marker until the save.
  time: Duration,
  // Whether the node stopped waiting for its markers to reach the front.
  did_overtake: Bool,
}

// What a node has to do next.
pub type Step<Event: Owned> =
  // Handle a batch from the input with this index.
  | process(Size, Batch<Event>)
  // Save the state, and send the marker on.
  | save(Alignment)
  // Hand in the saved state, with these overtaken batches for each input.
  | report(List<List<Batch<Event>>>)
  // Ask again when something has changed, or else after this long.
  | wait(Duration)

type Phase =
  // No marker has arrived.
  | flowing
  // The first marker arrived at this time.
  | aligning(MonotonicTime)
  // The node has saved its state, and will report it once no marker is overdue.
  | saved

pub type Inbox<Event: Owned> {
  pub readonly channels: List<Channel<Event>>,
  alignment_limit: Duration,
  phase: Phase = :flowing,
  shares: Shares,
  // The input that goes first among those whose shares are level.
  pub readonly turn: Size,
}
  claim every each in @channels {
    match @phase {
      :flowing => each.marker is :awaited
      :aligning(_) => each.marker is :awaited | :behind(_)
      :saved => each.marker is :overdue | :passed
    }
  }

  claim @shares.input_count() == @channels.size
  claim every method { @alignment_limit == old @alignment_limit }

// Whether a channel has neither been sent a batch nor given one out.
spec fn has_same_batches<Event: Owned>(now: Channel<Event>, before: Channel<Event>) -> Bool {
  identical(now.sent, before.sent) and identical(now.taken, before.taken)
}

// Returns an inbox with a channel for each backlog. `copies` says how many channels each of the
// node's streams has.
pub fn Inbox.new(
  backlogs: [List<Batch<Event>>],
  copies: [Size],
  alignment_limit: Duration,
  turn: Size = 0,
) -> Inbox<Event> {
  claim result.channels.size == backlogs.size
  claim every input, each in result.channels { identical(each.queued(), backlogs[input]) }
  claim result.phase is :flowing and result.alignment_limit == alignment_limit
  claim result.turn == turn

  channels = backlogs.map(backlog => Channel.new(backlog))
  shares = Shares.new(copies, backlogs.map(backlog => not backlog.is_empty()))
  Inbox { channels, alignment_limit, shares, turn }
}

pub fn Inbox.push(edit self, input: Size, take batch: Batch<Event>) {
  require input < @channels.size
  claim @keeps_others(old self, input)
  claim identical(@channels[input].sent, (old @channels)[input].sent + [batch])
  claim identical(@channels[input].taken, (old @channels)[input].taken)
  claim @phase == old @phase

  @channels[input].push(batch)
}

spec fn Inbox.keeps_others(self, before: Inbox<Event>, input: Size) -> Bool {
  @channels.size == before.channels.size
    and every at, each in @channels { at == input or identical(each, before.channels[at]) }
}

pub fn Inbox.push_marker(edit self, input: Size, now: MonotonicTime) {
  require input < @channels.size
  claim @keeps_others(old self, input)
  claim has_same_batches(@channels[input], (old @channels)[input])
  claim identical(@channels[input].sent_before_marker, @channels[input].sent)

  // Alignment is timed from the first marker.
  claim @phase == if old @phase is :flowing { Phase.aligning(now) } else { old @phase }

  @channels[input].push_marker()
  if @phase is :flowing { @phase = :aligning(now) }
}

// Returns when the alignment limit runs out. If the node isn't aligning, that's the earliest that
// it could.
pub fn Inbox.deadline(self, now: MonotonicTime) -> MonotonicTime {
  claim if @alignment_limit >= 0s {
    (now > result) == (@phase is :aligning(start) and now - start > @alignment_limit)
  }

  (if @phase is :aligning(since) { since } else { now }) + @alignment_limit
}

// Returns the node's next step, which it has to take before it asks again. A node with no room
// downstream gets no batches, but still takes part in checkpoints.
pub fn Inbox.next(edit self, now: MonotonicTime, has_room: Bool) -> Step<Event> {
  spec was_aligned = every each in old @channels { each.marker is :behind(0) }
  spec is_late = old @phase is :aligning(start) and now - start > old @alignment_limit

  claim (result is :save(_)) == (is_late or (old @phase is :aligning(_) and was_aligned))
  claim if result is :save(alignment) { alignment.did_overtake == not was_aligned }

  // A node that saves within its limit puts no events in the checkpoint, and has none to wait for.
  claim if result is :save(_) and not is_late {
    every each in @channels { each.overtaken.is_empty() and each.marker is :passed }
  }

  // The alignment is reported as it was, and a wait ends as soon as the limit has passed.
  claim if old @phase is :aligning(start) {
    (if result is :save(alignment) { alignment.time == now - start })
      and (if result is :wait(time) { now - start + time <= @alignment_limit + 1us })
  }

  // A batch leaves a channel only to be processed, and a node with no room gets none.
  claim @channels.size == old @channels.size
  claim if result is :process(input, _) { has_room and input < @channels.size }
  claim every at, each in @channels {
    before = (old @channels)[at]
    if result is :process(input, batch) and input == at {
      identical(each.sent, before.sent) and identical(each.taken, before.taken + [batch])
    } else {
      has_same_batches(each, before)
    }
  }

  claim every at, each in @channels {
    load = (old @channels)[at].load()
    each.load() == load or (each.load() < load and result is :process(input, _) and input == at)
  }

  // A node with room waits only if no channel can give it a batch.
  claim if has_room and result is :wait(_) {
    every each in @channels { each.has_none_to_give() }
  }

  // A state holds what was processed before the save. The report has all the rest of what was sent
  // before the markers, in order, and nothing else.
  claim every at, each in @channels {
    before = (old @channels)[at]
    identical(each.sent_before_marker, before.sent_before_marker)
  }

  claim every at, each in @channels {
    saved = if result is :save(_) { each.taken } else { (old @channels)[at].taken_before_save }
    identical(each.taken_before_save, saved)
  }

  claim if result is :report(overtaken) {
    overtaken.size == @channels.size and every at, each in @channels {
      identical(each.taken_before_save + overtaken[at], each.sent_before_marker)
    }
  }

  // Each save is followed by one report, as soon as every marker has been sent.
  claim (result is :report(_))
    == (old @phase is :saved and every each in old @channels { each.marker is :passed })
  claim (@phase is :saved)
    == (result is :save(_) or (old @phase is :saved and result is not :report(_)))

  // Asking for a step never starts an alignment, or changes its timing.
  claim if @phase is :aligning(_) { @phase == old @phase }
  claim if old @phase is :aligning(_) and result is not :save(_) { @phase == old @phase }

  var patience = forever
  match @phase {
    :flowing => {}
    :aligning(since) => {
      time = now - since
      is_aligned = @channels.all(each => each.is_at_marker())
      if is_aligned or time > @alignment_limit {
        for edit each in @channels { each.cut() }
        @phase = :saved
        return :save(Alignment { time, did_overtake: not is_aligned })
      }

      patience = @alignment_limit - time + 1us
    }
    :saved => if @channels.all(each => each.marker is :passed) { return :report(@take_overtaken()) }
  }

  if has_room and @pop() is some((input, batch)) { :process(input, batch) } else { :wait(patience) }
}

fn Inbox.take_overtaken(edit self) -> List<List<Batch<Event>>> {
  claim result.size == old @channels.size
  claim every at, each in old @channels { identical(result[at], each.overtaken) }

  var overtaken = List<List<Batch<Event>>>()
  for edit each in @channels { overtaken.push(each.take_overtaken()) }
  @phase = :flowing
  overtaken
}

fn Inbox.pop(edit self) -> (Size, Batch<Event>)? {
  claim if result is none {
    every each in @channels { each.has_none_to_give() }
  }

  claim @channels.size == old @channels.size
  claim if result is some((input, _)) { input < @channels.size }
  claim every at, each in @channels {
    load = (old @channels)[at].load()
    each.load() == load or (each.load() < load and result is some((input, _)) and input == at)
  }

  claim every at, each in @channels {
    before = (old @channels)[at]
    identical(each.sent, before.sent)
      and identical(each.sent_before_marker, before.sent_before_marker)
      and identical(each.taken_before_save, before.taken_before_save)
      and identical(
        each.taken,
        if result is some((input, batch)) and input == at {
          before.taken + [batch]
        } else {
          before.taken
        },
      )
  }

  input = try @next_input()
  batch = @channels[input].pop() else panic("it has a batch")
  @shares.note_served(input, batch.size)
  @turn = input + 1
  (input, batch)
}

// Returns the channel to serve next, if any has a batch.
fn Inbox.next_input(self) -> Size? {
  claim (result is none) == every each in @channels { each.has_none_to_give() }
  claim if result is some(input) {
    input < @channels.size and not @channels[input].has_none_to_give()
  }

  // No channel is served while one that's further behind has a batch.
  claim if result is some(input) {
    every at, each in @channels {
      each.has_none_to_give() or @shares.rank(input) <= @shares.rank(at)
    }
  }

  lowest = @shares.lowest_rank()
  var best: (Size, Rank)? = none
  for offset in 0..@channels.size {
    invariant if best is some((input, rank)) {
      input < @channels.size
        and not @channels[input].has_none_to_give()
        and rank == @shares.rank(input)
    }

    invariant every at, each in @channels {
      if (at - @turn).floor_mod(@channels.size) < offset and not each.has_none_to_give() {
        best is some((_, rank)) and rank <= @shares.rank(at)
      }
    }

    input = (@turn + offset) % @channels.size
    if not @channels[input].has_batch() { continue }

    rank = @shares.rank(input)
    if rank == lowest { return input }
    if best is not some((_, best_rank)) or rank < best_rank { best = (input, rank) }
  }

  best?.0
}
