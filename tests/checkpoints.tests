import sim
import tasks

import barriers { Fault, Options, Pipeline, Source, Supply }

import ./helpers {
  CrashPlan, Crashes, Probe, Range, ReleaseLog, Releases, expect_consistent, expect_exactly_once,
  numbers, released, small, two_paths,
}

with Releases = ReleaseLog {}, Crashes = CrashPlan {}

test "every checkpoint is consistent, in whatever order the threads run" {
  sim.set_max_delay(1ms)
  options = Options { ..small, alignment_limit: each(0s, 5ms, forever) }

  // The simulator also crashes nodes, in the middle of the package's own calls.
  simulate(() => barriers.run(two_paths(12, 7ms, 4ms), options, Releases.add, _ => true))
  expect_exactly_once(12, options)
}

test "every checkpoint is consistent when the nodes share threads" {
  sim.set_max_delay(1ms)
  options = Options { ..small, interval: 10ms, alignment_limit: 1ms, max_threads: 2 }
  simulate(() => barriers.run(two_paths(6, 7ms, 4ms), options, Releases.add, _ => true))
  expect_exactly_once(6, options)
}

// The stage takes 100 ms to work through a full channel.
fn run_backlogged(alignment_limit: Duration) {
  sim.set_max_delay(0ms)
  var pipeline = Pipeline<Range, Probe>.new()
  source = pipeline.add_source("source", Range { first: 0, end: 1000 })
  pipeline.add_stage("slow", [source], Probe { collects: true, delay: 1ms })

  options = Options { ..small, alignment_limit, channel_capacity: 100 }
  barriers.run(pipeline, options, Releases.add, _ => false)
  expect released() == numbers(0, 1000)
}

test "within its limit, a stage works through its backlog and saves no events" {
  run_backlogged(each(200ms, forever))

  // The source stopped at 102 events, and the stage has done 20 when the first marker comes.
  expect Releases.all()[0].checkpoint.snapshots[0].position == 102
  expect Releases.all()[0].checkpoint.snapshots[1].alignment.time == 82ms
  for release in Releases.all() {
    expect not release.checkpoint.snapshots[1].alignment.did_overtake
    expect release.checkpoint.overtaken_count() == 0
  }
}

test "past its limit, a stage saves within one batch, and saves no more than its channel holds" {
  run_backlogged(5ms)
  expect Releases.all()[0].checkpoint.snapshots[1].alignment.did_overtake
  for release in Releases.all() {
    expect release.checkpoint.snapshots[1].alignment.time <= 5ms + 2ms
    expect release.checkpoint.overtaken_count() <= 100
  }
}

test "by default, the channels that lead to a slow stage stay short" {
  sim.set_max_delay(0ms)
  var pipeline = Pipeline<Range, Probe>.new()
  source = pipeline.add_source("source", Range { first: 0, end: 20_000 })
  relay = pipeline.add_stage("relay", [source], Probe {})
  pipeline.add_stage("slow", [relay], Probe { collects: true, delay: 20us })

  barriers.run(pipeline, Options { interval: 20ms }, Releases.add, _ => false)
  expect released() == numbers(0, 20_000)
  expect Releases.all()[0].checkpoint.overtaken_count() > 0
  for release in Releases.all() {
    expect release.checkpoint.snapshots.all(snapshot => snapshot.overtaken_count() <= 4096 + 1024)
  }
}

test "paths that split and join again don't deadlock" {
  sim.set_max_delay(1ms)
  var pipeline = Pipeline<Range, Probe>.new()
  source = pipeline.add_source("source", Range { first: 0, end: 10 })
  split = pipeline.add_stage("split", [source], Probe { delay: 2ms })
  detour = pipeline.add_stage("detour", [source, split], Probe { delay: 3ms })
  pipeline.add_stage("join", [split, detour], Probe { collects: true })

  options = Options { ..small, alignment_limit: each(5ms, forever), channel_capacity: 1 }
  simulate(only: [], () => barriers.run(pipeline, options, Releases.add, _ => false))

  // Each event arrives once by each of the three paths.
  expect released().sorted() == List.filled_by(30, at => at / 3)
}

// Has one event, at a given time.
type Quiet { until: MonotonicTime }

Quiet is Source {
  fn read(self, position: Size, _limit: Size) -> Supply<Int> {
    now = Clock.monotonic()
    if now < @until { :idle(@until - now) } else if position == 0 { :events([7]) } else { :ended }
  }
}

test "checkpoints go on while one source has ended and another is idle" {
  sim.set_max_delay(0ms)
  var pipeline = Pipeline<Quiet, Probe>.new()
  early = pipeline.add_source("early", Quiet { until: Clock.monotonic() })
  late = pipeline.add_source("late", Quiet { until: Clock.monotonic() + 90ms })
  pipeline.add_stage("collect", [early, late], Probe { collects: true })

  barriers.run(pipeline, small, Releases.add, _ => false)
  expect Releases.all().map(release => release.output.size) == [1, 0, 0, 0, 1]
}

test "checkpoints begin even if no node has anything to say" {
  sim.set_max_delay(1ms)
  var pipeline = Pipeline<Quiet, Probe>.new()
  _ = pipeline.add_source("quiet", Quiet { until: Clock.monotonic() + 90ms })
  simulate(only: [], () => barriers.run(pipeline, small, Releases.add, _ => false))
  expect Releases.all()[0].checkpoint.snapshots[0].position == 0
}

test "a lone event travels on without waiting for a marker" {
  sim.set_max_delay(0ms)
  var pipeline = Pipeline<Quiet, Probe>.new()

  // The second event comes while the stages doze, or hold back their batches, after the first.
  start = Clock.monotonic()
  sources = [0ms, each(1..8) * 1ms, 60ms].map(time => pipeline.add_source("source {time}", Quiet {
    until: start + time,
  }))

  relay = pipeline.add_stage("relay", sources, Probe {})
  pipeline.add_stage("collect", [relay], Probe { collects: true, delay: 1ms })

  barriers.run(pipeline, Options { interval: 50ms }, Releases.add, _ => false)
  expect Releases.all()[0].output == [7, 7]
  expect Releases.all()[0].checkpoint.snapshots[4].alignment.time == 0s
}

test "the last output doesn't wait for the interval, even if there are no events" {
  count = each(0, 12)
  options = Options { ..small, interval: forever }
  barriers.run(two_paths(count, 7ms, 4ms), options, Releases.add, _ => false)
  expect_exactly_once(count, options)
}

type Refused {}

test "a release that fails ends the run, and isn't tried again" {
  expect barriers.run(
    two_paths(12, 7ms, 4ms),
    small,
    (checkpoint, output) => {
      Releases.add(checkpoint, output)
      fail Refused {}
    },
    _ => true,
  ) fails Refused {}
  expect Releases.all().size == 1
}

test "a run that's canceled fails, and releases nothing that's half done" {
  sim.set_max_delay(0ms)
  options = Options { ..small, interval: 1ms, alignment_limit: 0s }
  expect tasks.limit_waits(
    each(1..40) * 1ms,
    () => barriers.run(two_paths(50, 2ms, 3ms), options, Releases.add, _ => false),
  ) fails :timed_out
  expect_consistent(options)
}

// Fails if its wait is canceled.
type Fragile {}

Fragile is Source {
  fn read(self, _position: Size, _limit: Size) -> Supply<Int> {
    if tasks.sleep(1s) is not :woke { fail Fault { reason: "interrupted" } }
    :ended
  }
}

test "a source that fails because the run was canceled hasn't crashed" {
  sim.set_max_delay(1ms)
  var pipeline = Pipeline<Fragile, Probe>.new()
  _ = pipeline.add_source("fragile", Fragile {})
  expect simulate(only: [], () => tasks.limit_waits(50ms, () => {
    barriers.run(pipeline, small, Releases.add, _ => panic("nothing crashed"))
  })) fails :timed_out
}
