// Checks the options' defaults, and which values are refused.

import sim
import tasks

import barriers { Options }

test "the default options are the README's" {
  expect Options {} == Options {
    interval: 100ms,
    alignment_limit: 10ms,
    channel_capacity: 61_440,
    batch_size: 1024,
    max_threads: 255,
    release_limit: 1s,
    forget_crashes_after: 1m,
  }
}

fn expect_panic(build: fn() -> Options) {
  sim.allow_panics(1)
  expect tasks.isolated(() => build()) fails tasks.StopReport { reason: :panic, .. }
}

test "too many threads, no interval or a negative alignment limit is refused" {
  (max_threads, interval, alignment_limit) = each((256, 1s, 0s), (255, 0s, 0s), (255, 1s, -1ms))
  expect_panic(() => Options { max_threads, interval, alignment_limit })
}

test "the most threads and an alignment limit of zero are accepted" {
  expect Options { max_threads: 255, alignment_limit: 0s }.alignment_limit == 0s
}

test "a negative release limit is refused" {
  release_limit = each(-1us, -1ms)
  expect_panic(() => Options { release_limit })
}

test "a calm spell of zero or less is refused" {
  forget_crashes_after = each(0s, -1ms)
  expect_panic(() => Options { forget_crashes_after })
}
