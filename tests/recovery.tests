import sim
import tasks

import barriers { Crash, Options, Pipeline }

import ./drawn { Millis, Settings, UpTo, calls_after }
import ./helpers {
  CrashPlan, Crashes, Probe, Range, ReleaseLog, Releases, expect_exactly_once, numbers, released,
  small, two_paths,
}

with Releases = ReleaseLog {}, Crashes = CrashPlan {}

// Runs a pipeline that crashes at these calls, and returns the crashes that it recovered from.
fn run_with_crashes(
  pipeline: Pipeline<Range, Probe>,
  options: Options,
  calls: [Int],
) -> List<Crash> {
  sim.allow_panics(calls.count(call => call % 2 == 0))
  var crashes = List<Crash>()
  with Crashes = CrashPlan { calls } {
    barriers.run(pipeline, options, Releases.add, crash => {
      expect crash.checkpoint_id == Releases.all().size
      crashes.push(crash)
      true
    })
  }

  crashes
}

test "each event counts once, whichever call crashes" {
  sim.set_max_delay(0ms)
  options = Options { ..small, alignment_limit: each(0s, 5ms, forever) }
  with Releases = ReleaseLog {} {
    barriers.run(two_paths(12, 7ms, 4ms), options, Releases.add, _ => false)
  }

  call = each(1..=Crashes.calls_so_far())
  crashes = run_with_crashes(two_paths(12, 7ms, 4ms), options, [call])
  expect crashes.size == 1
  expect crashes[0].reason == if call % 2 == 0 { "planned panic" } else { "planned fault" }
  expect_exactly_once(12, options)
}

test "each event counts once after several crashes, in whatever order the threads run" {
  sim.set_max_delay(1ms)
  _ = simulate(() => run_with_crashes(two_paths(12, 1ms, 6ms), small, [20, 45, 46, 70, 75]))
  expect_exactly_once(12, small)
}

type Gaps = List<UpTo<60>> where it.size <= 8

test "each event counts once, with any options, speeds and crashes" (
  settings: Settings<6, 9>,
  relay_delay: Millis<9>,
  collect_delay: Millis<9>,
  gaps: Gaps,
) {
  options = settings.options(5ms, small)
  pipeline = two_paths(20, relay_delay * 1ms, collect_delay * 1ms)
  _ = run_with_crashes(pipeline, options, calls_after(gaps))
  expect_exactly_once(20, options)
}

test "overtaken events are restored, in their order" {
  sim.set_max_delay(0ms)
  var pipeline = Pipeline<Range, Probe>.new()
  source = pipeline.add_source("source", Range { first: 0, end: 30 })
  pipeline.add_stage("slow", [source], Probe { collects: true, delay: 4ms })

  [crash] = run_with_crashes(pipeline, small, [25]) else panic("one call crashes")
  expect Releases.all()[crash.checkpoint_id - 1].checkpoint.overtaken_count() > 0
  expect released() == numbers(0, 30)
}

test "overtaken events go back into the channels that they came from" {
  sim.set_max_delay(0ms)
  var pipeline = Pipeline<Range, Probe>.new()
  low = pipeline.add_source("low", Range { first: 0, end: 30 })
  high = pipeline.add_source("high", Range { first: 30, end: 60 })
  pipeline.add_stage("slow", [low, high], Probe { collects: true, delay: 4ms })

  _ = run_with_crashes(pipeline, small, [25, 51, 75])
  expect released().filter(event => event < 30) == numbers(0, 30)
  expect released().filter(event => event >= 30) == numbers(30, 60)
  for release in Releases.all() {
    for input, batches in release.checkpoint.snapshots[2].overtaken {
      expect batches.all(batch => batch.all(event => event / 30 == input))
    }
  }
}

test "after a recovery, the next checkpoint starts a whole interval later" {
  sim.set_max_delay(0ms)
  var pipeline = Pipeline<Range, Probe>.new()
  source = pipeline.add_source("source", Range { first: 0, end: 100, delay: 3ms })
  pipeline.add_stage("collect", [source], Probe { collects: true })

  // The first read fails. Seven more, of two events each, begin within the 20 ms after the backoff.
  with Crashes = CrashPlan { calls: [1] } {
    barriers.run(pipeline, small, Releases.add, crash => {
      expect crash.name == "source"
      tasks.sleep(1s) is :woke
    })
  }

  expect Releases.all()[0].output == numbers(0, 14)
}

test "a crash doesn't interrupt a release" with Crashes = CrashPlan { calls: [41] } {
  sim.set_max_delay(0ms)
  var pipeline = Pipeline<Range, Probe>.new()
  source = pipeline.add_source("source", Range { first: 0, end: 40, delay: 3ms })
  pipeline.add_stage("collect", [source], Probe { collects: true })

  // The crash comes after about 40 ms, during the first release.
  var restored_ids = List<Int>()
  barriers.run(
    pipeline,
    small,
    (checkpoint, output) => {
      expect tasks.sleep(1s) is :woke
      Releases.add(checkpoint, output)
    },
    crash => {
      restored_ids.push(crash.checkpoint_id)
      true
    },
  )
  expect restored_ids == [1]
  expect released() == numbers(0, 40)
}

test "a streak starts again once the stage has got further" {
  sim.set_max_delay(0ms)
  var pipeline = Pipeline<Range, Probe>.new()
  _ = pipeline.add_source("source", Range { first: 0, end: 100, delay: 3ms })
  expect run_with_crashes(pipeline, small, [1, 2, 3, 40]).map(crash => crash.streak) == [1, 2, 3, 1]
}

test "each source and stage has a streak of its own" {
  sim.set_max_delay(0ms)
  var pipeline = Pipeline<Range, Probe>.new()
  source = pipeline.add_source("source", Range { first: 0, end: 10, delay: 3ms })
  pipeline.add_stage("stage", [source], Probe { delay: 1ms })

  crashes = run_with_crashes(pipeline, small, [1, 4, 5, 8])
  expect crashes.map(crash => crash.name) == ["source", "stage", "source", "stage"]
  expect crashes.map(crash => crash.streak) == [1, 1, 2, 2]
}

test "a caller can give up on an event that always crashes its stage" {
  var pipeline = Pipeline<Range, Probe>.new()
  source = pipeline.add_source("source", Range { first: 0, end: 30 })
  pipeline.add_stage("fussy", [source], Probe { collects: true, delay: 4ms, poison: 20 })

  // Checkpoints are so frequent that some complete between the crashes.
  options = Options { ..small, interval: 1us, alignment_limit: 0s }
  expect barriers.run(pipeline, options, Releases.add, crash => crash.streak < 3) fails Crash {
    name: "fussy",
    reason: "poison",
    streak: 3,
    ..,
  }

  expect released().size <= 20 and released() == numbers(0, released().size)
}

test "a caller can give up on such an event in a stage's second input" {
  sim.set_max_delay(0ms)
  var pipeline = Pipeline<Range, Probe>.new()
  good = pipeline.add_source("good", Range { first: 1000, end: 2000 })
  bad = pipeline.add_source("bad", Range { first: 0, end: 30 })

  // A batch outlasts the interval, so a checkpoint completes between any two.
  pipeline.add_stage("fussy", [good, bad], Probe { delay: 15ms, poison: 1 })

  var streaks = List<Int>()
  expect barriers.run(pipeline, small, Releases.add, crash => {
    streaks.push(crash.streak)
    streaks.size < 5
  }) fails Crash { reason: "poison", .. }

  expect streaks == [1, 2, 3, 4, 5]
}

// Every source goes on for far longer than the test, and the poison is among the first events of
// one.
test "wherever a poison event is, the job soon stops getting further, and the streak grows" (
  settings: Settings<6, 9>,
  relay_delay: Millis<9>,
  fussy_delay: Millis<9>,
  source_count: UpTo<6>,
  bad_source: UpTo<6>,
  position: UpTo<6>,
  is_relayed: Bool,
) {
  var pipeline = Pipeline<Range, Probe>.new()
  var inputs = List.filled_by(source_count, at => {
    pipeline.add_source("source {at}", Range { first: at * 100_000, end: (at + 1) * 100_000 })
  })

  if is_relayed {
    inputs = [pipeline.add_stage("relay", inputs, Probe { delay: relay_delay * 3ms })]
  }

  poison = bad_source % source_count * 100_000 + position
  pipeline.add_stage("fussy", inputs, Probe { delay: fussy_delay * 3ms + 1ms, poison })

  // Fewer than 100 events can be ahead of the poison, and each can end only one streak.
  var crash_count = 0
  expect barriers.run(pipeline, settings.options(5ms, small), Releases.add, crash => {
    crash_count += 1
    crash.streak < 3 and crash_count < 200
  }) fails Crash { name: "fussy", streak: 3, .. }
}
