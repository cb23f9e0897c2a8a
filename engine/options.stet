// What a caller can tune.

import cores

import ./flow
import ./positive { Positive }

pub data Options {
  // The time from the start of one checkpoint to the start of the next. Long pauses stretch it, so
  // that the stages have at least as long to work as they stopped for.
  interval: Duration = 100ms,
  // How long a stage aligns before its markers overtake. With `forever`, they never do.
  alignment_limit: Duration = 10ms,
  // A sender stops once one of its channels holds this many events. With the default, it stops
  // sooner unless events are passing quickly, and for a slow stage at 4096.
  channel_capacity: Positive = flow.automatic_capacity,
  // The most events that travel together. A stage looks for markers only between batches.
  batch_size: Positive = 1024,
  // Each source and each copy of a stage has a thread of its own, unless they outnumber this, or
  // 254.
  max_threads: Positive = cores.most_threads,
  // Once a call of `release` has lasted this long, no source begins a read until it returns. With
  // `forever`, sources are never held.
  release_limit: Duration = 1s,
  // Every streak of crashes ends when a checkpoint completes that began at least this long after
  // the latest recovery. With `forever`, only getting further ends one.
  forget_crashes_after: Duration = 1m,
}
  where interval > 0s
    and alignment_limit >= 0s
    and max_threads <= cores.most_threads
    and release_limit >= 0s
    and forget_crashes_after > 0s
