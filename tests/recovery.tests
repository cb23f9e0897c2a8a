import sim
import tasks

import barriers { Options, Pipeline }

import ./drawn { Millis, Settings, UpTo, calls_after }
import ./helpers {
  CrashPlan, Crashes, Probe, Range, ReleaseLog, Releases, expect_exactly_once, numbers, released,
  run_with_crashes, small, two_paths,
}

with Releases = ReleaseLog {}, Crashes = CrashPlan {}

test "each event counts once, whichever call crashes" {
  sim.set_max_delay(0ms)
  options = Options { ..small, alignment_limit: each(0s, 5ms, forever) }
  with Releases = ReleaseLog {} {
    barriers.run(two_paths(12, 7ms, 4ms), options, Releases.add, _ => false)
  }

  call = each(1..=Crashes.calls_so_far())
  crashes = run_with_crashes(two_paths(12, 7ms, 4ms), options, [call])
  expect crashes.size == 1
  expect crashes[0].reason == if call % 2 == 0 { "planned panic" } else { "planned fault" }
  expect_exactly_once(12, options)
}

test "each event counts once after several crashes, in whatever order the threads run" {
  sim.set_max_delay(1ms)
  _ = simulate(() => run_with_crashes(two_paths(12, 1ms, 6ms), small, [20, 45, 46, 70, 75]))
  expect_exactly_once(12, small)
}

type Gaps = List<UpTo<60>> where it.size <= 8

test "each event counts once, with any options, speeds and crashes" (
  settings: Settings<6, 9>,
  relay_delay: Millis<9>,
  collect_delay: Millis<9>,
  gaps: Gaps,
) {
  options = settings.options(5ms, small)
  pipeline = two_paths(20, relay_delay * 1ms, collect_delay * 1ms)
  _ = run_with_crashes(pipeline, options, calls_after(gaps))
  expect_exactly_once(20, options)
}

test "overtaken events are restored, in their order" {
  sim.set_max_delay(0ms)
  var pipeline = Pipeline<Range, Probe>.new()
  source = pipeline.add_source("source", Range { first: 0, end: 30 })
  pipeline.add_stage("slow", [source], Probe { collects: true, delay: 4ms })

  [crash] = run_with_crashes(pipeline, small, [25]) else panic("one call crashes")
  expect Releases.all()[crash.checkpoint_id - 1].checkpoint.overtaken_count() > 0
  expect released() == numbers(0, 30)
}

test "overtaken events go back into the channels that they came from" {
  sim.set_max_delay(0ms)
  var pipeline = Pipeline<Range, Probe>.new()
  low = pipeline.add_source("low", Range { first: 0, end: 30 })
  high = pipeline.add_source("high", Range { first: 30, end: 60 })
  pipeline.add_stage("slow", [low, high], Probe { collects: true, delay: 4ms })

  _ = run_with_crashes(pipeline, small, [25, 51, 75])
  expect released().filter(event => event < 30) == numbers(0, 30)
  expect released().filter(event => event >= 30) == numbers(30, 60)
  for release in Releases.all() {
    for input, batches in release.checkpoint.snapshots[2].overtaken {
      expect batches.all(batch => batch.all(event => event / 30 == input))
    }
  }
}

test "after a recovery, the next checkpoint starts a whole interval later" {
  sim.set_max_delay(0ms)
  var pipeline = Pipeline<Range, Probe>.new()
  source = pipeline.add_source("source", Range { first: 0, end: 100, delay: 3ms })
  pipeline.add_stage("collect", [source], Probe { collects: true })

  // The first read fails. Seven more, of two events each, begin within the 20 ms after the backoff.
  with Crashes = CrashPlan { calls: [1] } {
    barriers.run(pipeline, small, Releases.add, crash => {
      expect crash.name == "source"
      tasks.sleep(1s) is :woke
    })
  }

  expect Releases.all()[0].output == numbers(0, 14)
}

test "a crash doesn't interrupt a release" with Crashes = CrashPlan { calls: [41] } {
  sim.set_max_delay(0ms)
  var pipeline = Pipeline<Range, Probe>.new()
  source = pipeline.add_source("source", Range { first: 0, end: 40, delay: 3ms })
  pipeline.add_stage("collect", [source], Probe { collects: true })

  // The crash comes after about 40 ms, during the first release.
  var restored_ids = List<Int>()
  barriers.run(
    pipeline,
    small,
    (checkpoint, output) => {
      expect tasks.sleep(1s) is :woke
      Releases.add(checkpoint, output)
    },
    crash => {
      restored_ids.push(crash.checkpoint_id)
      true
    },
  )
  expect restored_ids == [1]
  expect released() == numbers(0, 40)
}
