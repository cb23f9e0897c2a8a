// Decides how long a stage may work between two checkpoints. Much output puts the next one off,
// while it's copied, released and freed. A stage that worked all that time would have even more
// output for the next. Nothing here waits or reads a clock.
//
// An item of output can be of any size, so output is measured by the time that it takes to hand
// over.

import ./positive { Positive }

// How long the output of all of a stage's copies should take to copy.
const copy_limit = 50ms

// `take_output` may be slow even with little output, so it gets longer. This is for output that's
// built and frozen there, which costs nothing to copy.
const take_limit = 1s

// A time that's shorter than this is mostly overhead, and says nothing of how much output there is.
const negligible = 1ms

// How long a stage's `take_output` took, and then the copy of what it returned.
pub data Handover { is_empty: Bool = true, take_time: Duration = 0s, copy_time: Duration = 0s }

// One copy of a stage.
pub type Pace {
  interval: Duration,
  copies: Positive,
  saved_at: MonotonicTime = MonotonicTime.distant_past(),
  // How long it has spent on batches since it saved, and how long it may.
  worked: Duration = 0s,
  allowance: Duration = forever,
}

pub fn Pace.new(interval: Duration, copies: Positive) -> Pace { Pace { interval, copies } }

// Notes that the stage has spent this long on a batch. Returns whether it should take no more until
// the next checkpoint starts.
pub fn Pace.note_batch(edit self, time: Duration, now: MonotonicTime) -> Bool {
  // A stage is held once it has used its allowance, but never within an interval of its save.
  claim result == (old @worked + time >= old @allowance and now - old @saved_at >= old @interval)
  claim self == Pace { ..old self, worked: old @worked + time }

  @worked += time
  @worked >= @allowance and now - @saved_at >= @interval
}

pub fn Pace.note_save(edit self, handover: Handover, now: MonotonicTime) {
  spec share = 50ms / old @copies

  claim self == Pace { ..old self, saved_at: now, worked: 0s, allowance: @allowance }

  // Little output never slows a stage, and any leaves it some time to work.
  claim if handover.is_empty or (handover.copy_time < 1ms and handover.take_time < 1ms) {
    @allowance == forever
  }

  claim @allowance >= share

  // Once output is over a limit, the work that made it doesn't grow, beyond that limit's own
  // length.
  claim if not handover.is_empty and handover.copy_time >= max(share, 1ms) {
    @allowance <= max(old @worked, share)
  }

  claim if not handover.is_empty and handover.take_time >= 1s { @allowance <= max(old @worked, 1s) }

  worked = replace(edit @worked, 0s)
  @saved_at = now
  @allowance = if handover.is_empty {
    forever
  } else {
    min(
      work_within(copy_limit / @copies, worked, handover.copy_time),
      work_within(take_limit, worked, handover.take_time),
    )
  }
}

// Returns how much work makes output that costs `limit`, if what `worked` made has cost `cost`.
// It's at least `limit`, since some output is as large however little work went into it.
fn work_within(limit: Duration, worked: Duration, cost: Duration) -> Duration {
  if cost < negligible { forever } else { max(limit, worked * limit.micros() / cost.micros()) }
}
