// Checks when a calm spell ends a streak of crashes. Time is simulated, so the figures are exact.

import sim
import tasks

import barriers { Crash, Emitter, Fault, Options, Pipeline, Source, Stage, Supply }

locked port Recoveries = RecoveryLog { add, count, time_since_last }

type RecoveryLog { total: Size = 0, last: MonotonicTime }

fn RecoveryLog.add(edit self) {
  @total += 1
  @last = Clock.monotonic()
}

fn RecoveryLog.count(self) -> Size { @total }

fn RecoveryLog.time_since_last(self) -> Duration { Clock.monotonic() - @last }

// Has its events at once, and is then idle. After each number of recoveries, it fails when the time
// at that index has passed, if there is one.
type Feed { event_count: Size = 0, fails_after: List<Duration> = [] }

Feed is Source {
  fn read(self, position: Size, _limit: Size) -> Supply<Int> {
    if position < @event_count { return :events([position]) }

    time = @fails_after.get(Recoveries.count()) else forever
    if Recoveries.time_since_last() >= time { fail Fault { reason: "lost its connection" } }
    :idle(time - Recoveries.time_since_last())
  }
}

// Takes this long over each event, and crashes on one of them.
type Fussy { delay: Duration = 0s, poison: Int = 0 }

Fussy is Stage {
  fn process(edit self, event: Int, edit _downstream: Emitter<Int>) {
    _ = tasks.sleep(@delay)
    if event == @poison { fail Fault { reason: "poison" } }
  }

  fn take_output(edit self) -> List<Int> { [] }
}

// Returns the streaks of a job's first crashes. It sleeps for `backoff` before each recovery.
fn streaks_of(
  feeds: [Feed],
  options: Options,
  crash_count: Int,
  stage: Fussy = Fussy {},
  backoff: Duration = 0s,
) -> List<Int> {
  sim.set_max_delay(0ms)
  var pipeline = Pipeline<Feed, Fussy>.new(), streaks = List<Int>()
  streams = List.filled_by(feeds.size, at => pipeline.add_source("feed {at}", feeds[at]))
  pipeline.add_stage("fussy", streams, stage)

  with Recoveries = RecoveryLog { last: Clock.monotonic() } {
    expect barriers.run(
      pipeline,
      options,
      (_, _) => {},
      crash => {
        streaks.push(crash.streak)
        _ = tasks.sleep(backoff)
        Recoveries.add()
        streaks.size < crash_count
      },
    ) fails Crash { .. }
  }

  streaks
}

fn failing_every(time: Duration) -> Feed { Feed { fails_after: List.filled(5, time) } }

test "an idle source's streak ends after a calm minute" {
  expect streaks_of([failing_every(65s)], Options {}, 5) == [1, 1, 1, 1, 1]
}

test "it grows if the calm spells are shorter, or if crashes are never forgotten" {
  expect streaks_of([failing_every(55s)], Options {}, 5) == [1, 2, 3, 4, 5]

  options = Options { forget_crashes_after: forever }
  expect streaks_of([failing_every(65s)], options, 5) == [1, 2, 3, 4, 5]
}

test "the time that should_recover takes is no calm spell" {
  expect streaks_of([Feed { event_count: 1 }], Options {}, 4, backoff: 2m) == [1, 2, 3, 4]
  expect streaks_of([failing_every(1s)], Options {}, 4, backoff: 2m) == [1, 2, 3, 4]
}

test "nor is the time that a stage takes to crash" {
  expect streaks_of([Feed { event_count: 1 }], Options {}, 4, Fussy { delay: 2m }) == [1, 2, 3, 4]
}

test "nor is a checkpoint that began early and completed late" {
  // After the recovery, one event holds up the first checkpoint for two minutes, and the other
  // holds up the second until the crash.
  feeds = [Feed { event_count: 2 }, Feed { fails_after: [0s, 3m] }]
  options = Options { interval: 10s }
  expect streaks_of(feeds, options, 2, Fussy { delay: 2m, poison: -1 }) == [1, 2]
}

type Steps = Int where 0 <= it <= 8

// Which of two sources fails next. It does so halfway through the interval that follows this many.
data Outage { is_first: Bool, intervals: Steps }
type Outages = List<Outage> where 1 <= it.size <= 8

test "with no progress, a streak counts a node's crashes since the job's last calm spell" (
  outages: Outages,
  forget_after: Steps?,
  backoff: Steps,
) {
  forget_crashes_after = forget_after.map(steps => (steps + 1) * 5s) else forever
  feeds = [true, false].map(is_first => Feed {
    fails_after: outages.map(outage => {
      if outage.is_first == is_first { outage.intervals * 10s + 5s } else { forever }
    }),
  })

  var expected = List<Int>(), since_calm = List<Bool>()
  for outage in outages {
    if outage.intervals * 10s >= forget_crashes_after { since_calm.clear() }
    since_calm.push(outage.is_first)
    expected.push(since_calm.count(is_first => is_first == outage.is_first))
  }

  options = Options { interval: 10s, forget_crashes_after }
  expect streaks_of(feeds, options, outages.size, backoff: backoff * 10s) == expected
}
