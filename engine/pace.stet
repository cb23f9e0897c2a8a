// Makes a stage with much output wait for the next checkpoint. Much output puts that one off, while
// it's copied, released and freed. A stage that worked all that time would have even more output
// for the next.
//
// A `Pace` is the rule for how long a stage may work, and reads no clock. A `Pacer` applies it to a
// running stage, and learns from `Starts` when the stage may go on.
//
// An item of output can be of any size, so output is measured by the time that it takes to hand
// over.

import tasks { Notify }

import ./pipeline { Stage }
import ./positive { Positive }

// How long the output of all of a stage's copies should take to copy.
const copy_limit = 50ms

// `take_output` may be slow even with little output, so it gets longer. This is for output that's
// built and frozen there, which costs nothing to copy.
const take_limit = 1s

// A time that's shorter than this is mostly overhead, and says nothing of how much output there is.
const negligible = 1ms

// How long a stage's `take_output` took, and then the copy of what it returned.
pub data Handover { is_empty: Bool, take_time: Duration = 0s, copy_time: Duration = 0s }

// Takes a stage's output, and times that.
pub fn hand_over<S: Stage>(edit stage: S) -> (Frozen<List<S.Output>>, Handover) {
  start = Clock.monotonic()
  taken = stage.take_output()
  taken_at = Clock.monotonic()

  // Freezing copies the output out of this node's heap, which is part of the pause.
  output = Frozen.of(taken)
  handover = Handover {
    is_empty: output.is_empty(),
    take_time: taken_at - start,
    copy_time: Clock.monotonic() - taken_at,
  }

  (output, handover)
}

// One copy of a stage.
type Pace {
  interval: Duration,
  copies: Positive,
  saved_at: MonotonicTime = MonotonicTime.distant_past(),
  // How long it has spent on batches since it saved, and how long it may.
  worked: Duration = 0s,
  allowance: Duration = forever,
}

fn Pace.new(interval: Duration, copies: Positive) -> Pace { Pace { interval, copies } }

// Notes that the stage has spent this long on a batch. Returns whether it should take no more until
// the next checkpoint starts.
fn Pace.note_batch(edit self, time: Duration, now: MonotonicTime) -> Bool {
  // A stage waits once it has used its allowance, but never within an interval of its save.
  claim result == (old @worked + time >= old @allowance and now - old @saved_at >= old @interval)
  claim self == Pace { ..old self, worked: old @worked + time }

  @worked += time
  @worked >= @allowance and now - @saved_at >= @interval
}

fn Pace.note_save(edit self, handover: Handover, now: MonotonicTime) {
  spec share = 50ms / old @copies

  claim self == Pace { ..old self, saved_at: now, worked: 0s, allowance: @allowance }

  // Little output never slows a stage, and any leaves it some time to work.
  claim if handover.is_empty or (handover.copy_time < 1ms and handover.take_time < 1ms) {
    @allowance == forever
  }

  claim @allowance >= share

  // Once output is over a limit, the work that made it doesn't grow, beyond that limit's own
  // length.
  claim if not handover.is_empty and handover.copy_time >= max(share, 1ms) {
    @allowance <= max(old @worked, share)
  }

  claim if not handover.is_empty and handover.take_time >= 1s { @allowance <= max(old @worked, 1s) }

  worked = replace(edit @worked, 0s)
  @saved_at = now
  @allowance = if handover.is_empty {
    forever
  } else {
    min(
      work_within(copy_limit / @copies, worked, handover.copy_time),
      work_within(take_limit, worked, handover.take_time),
    )
  }
}

// Returns how much work makes output that costs `limit`, if what `worked` made has cost `cost`.
// It's at least `limit`, since some output is as large however little work went into it.
fn work_within(limit: Duration, worked: Duration, cost: Duration) -> Duration {
  if cost < negligible { forever } else { max(limit, worked * limit.micros() / cost.micros()) }
}

// Where a stage is between one save and the next.
type Phase =
  | working
  // It has used its allowance, and takes no batch until the next checkpoint begins.
  | waiting
  // That checkpoint has begun. Waiting now could keep the stages before it from ever reaching their
  // markers.
  | exempt

pub type Pacer { pace: Pace, changed: Notify, phase: Phase = :working, save_count: Size = 0 }

// `changed` is woken when a wait ends.
pub fn Pacer.new(interval: Duration, copies: Positive, changed: Notify) -> Pacer {
  Pacer { pace: Pace.new(interval, copies), changed }
}

// Returns whether the stage may take a batch. This takes a lock only if the stage is waiting.
pub fn Pacer.may_work(edit self) -> Bool {
  if @phase is :waiting and Starts.has_begun(@save_count + 1, @changed) { @phase = :exempt }
  @phase is not :waiting
}

pub fn Pacer.note_batch(edit self, start: MonotonicTime, end: MonotonicTime) {
  if @pace.note_batch(end - start, end) and @phase is :working { @phase = :waiting }
}

pub fn Pacer.note_save(edit self, handover: Handover) {
  @pace.note_save(handover, Clock.monotonic())
  @phase = :working
  @save_count += 1
}

// Lets the waiting stages go on. Call this before any of the checkpoint's markers is sent.
pub fn note_checkpoint_began() {
  for waiter in Starts.add() { waiter.wake_all() }
}

// Counts the checkpoints that have begun since the nodes started. Provide a new one at a recovery.
pub locked port Starts = StartCount { add, has_begun }

pub type StartCount { count: Size = 0, waiters: List<Notify> = [] }

pub fn StartCount.new() -> StartCount { StartCount {} }

// Returns the stages to wake.
fn StartCount.add(edit self) -> List<Notify> {
  @count += 1
  @waiters.take()
}

// Returns whether this many checkpoints have begun. If not, the next will wake `waiter`.
fn StartCount.has_begun(edit self, count: Size, waiter: Notify) -> Bool {
  if @count < count { @waiters.push_unique(waiter) }
  @count >= count
}
