// Checks how long stages align and pause. Time is simulated, so the figures are exact.

import sim
import tasks

import barriers { Checkpoint, Emitter, Options, Pipeline, Source, Stage, Supply }

import ./drawn { Millis, Settings, UpTo }
import ./sources { Numbers }

// Has an event each millisecond.
type Ticks { count: Int }

Ticks is Source {
  fn read(self, position: Size, _limit: Size) -> Supply<Int> {
    if position == @count { return :ended }
    _ = tasks.sleep(1ms)
    :events([position])
  }
}

// Passes its events on, and gives the time at which it began to save as its output.
type SlowSaver { save_time: Duration }

SlowSaver is Stage {
  fn process(edit self, event: Int, edit downstream: Emitter<Int>) { downstream.emit(event) }

  fn take_output(edit self) -> List<MonotonicTime> {
    start = Clock.monotonic()
    _ = tasks.sleep(@save_time)
    [start]
  }
}

test "each stage pauses for its own save, and none waits for the one before it" {
  sim.set_max_delay(0ms)
  var pipeline = Pipeline<Ticks, SlowSaver>.new()
  var stream = pipeline.add_source("ticks", Ticks { count: 200 })
  for save_time in [30ms, 7ms, 0ms] {
    stream = pipeline.add_stage("saver {save_time}", [stream], SlowSaver { save_time })
  }

  barriers.run(
    pipeline,
    Options { interval: 50ms },
    (checkpoint, starts) => {
      expect checkpoint.snapshots.map(snapshot => snapshot.pause) == [0ms, 30ms, 7ms, 0ms]
      expect checkpoint.snapshots[1..].all(snapshot => snapshot.alignment.time == 0ms)
      expect starts.size == 3 and starts.min() == starts.max()
    },
    _ => false,
  )
}

// Computes for `read_time` in each read that gives events.
type SlowNumbers { count: Int, read_time: Duration = 0s }

SlowNumbers is Source {
  fn read(self, position: Size, limit: Size) -> Supply<Int> {
    if position < @count and @read_time > 0s { sim.block_core(@read_time) }
    Numbers { count: @count }.read(position, limit)
  }
}

// Passes its events on, and takes this long for each. Only one that computes keeps its thread.
type Load = computes(Duration) | waits(Duration)

Load is Stage {
  fn process(edit self, event: Int, edit downstream: Emitter<Int>) {
    match self {
      :computes(time) => sim.block_core(time)
      :waits(time) => _ = tasks.sleep(time)
    }

    downstream.emit(event)
  }

  fn take_output(edit self) -> List<Int> { [] }
}

// Runs layers of stages on one thread, each with this many copies, which take 1 ms for an event.
fn expect_short_alignment(
  layers: [Int],
  batch_size: Int,
  alignment_limit: Duration,
  slow_sources: Int = 0,
) {
  sim.set_max_delay(0ms)
  var pipeline = Pipeline<SlowNumbers, Load>.new()
  var stream = pipeline.add_source("numbers", SlowNumbers { count: 40 * batch_size })
  for at, copies in layers {
    stream = pipeline.add_stage("busy {at}", [stream], :computes(1ms), copies)
  }

  // Nothing reads these, so they're always ready for another turn.
  for at in 0..slow_sources {
    _ = pipeline.add_source("slow {at}", SlowNumbers {
      count: 40 * batch_size,
      read_time: batch_size * 1ms,
    })
  }

  barriers.run(
    pipeline,
    Options { interval: 20ms, alignment_limit, batch_size, max_threads: 1 },
    (checkpoint, _) => for snapshot in checkpoint.snapshots[1..=layers.sum()] {
      expect snapshot.alignment.time <= alignment_limit + batch_size * 1ms
    },
    _ => false,
  )
}

test "copies that share a thread align for at most their limit and one batch, in any order" {
  simulate(only: [], () => expect_short_alignment([4], 13, 10ms))
}

test "sources that share a stage's thread give way to it too" {
  simulate(only: [], () => expect_short_alignment([1, 1], 3, 2ms, slow_sources: 3))
}

test "sources that a slow release has held give way to a late stage before they read" {
  sim.set_max_delay(0ms)
  var pipeline = Pipeline<SlowNumbers, Load>.new()

  // The first source is never held, so its marker comes as soon as the release has returned.
  sources = List.filled_by(4, at => {
    pipeline.add_source("slow {at}", SlowNumbers {
      count: if at == 0 { 0 } else { 9 },
      read_time: 3ms,
    })
  })

  pipeline.add_stage("light", sources, :computes(0ms))

  options = Options {
    interval: 5ms,
    alignment_limit: 2ms,
    batch_size: 1,
    max_threads: 1,
    release_limit: 0s,
  }

  simulate(
    only: [],
    () => barriers.run(
      pipeline,
      options,
      (checkpoint, _) => {
        expect checkpoint.snapshots[4].alignment.time <= 2ms + 3ms
        _ = tasks.sleep(50ms)
      },
      _ => false,
    ),
  )
}

type Few = UpTo<5>
type Layers = List<Few> where it.size <= 3

test "any stages that share a thread align for at most their limit and one batch" (
  layers: Layers,
  batch_size: Few,
  limit: Few?,
) {
  expect_short_alignment(layers, batch_size, (limit else 0) * 2ms)
}

test "a stage that's late because it's waiting in a batch doesn't hold up its thread" {
  sim.set_max_delay(0ms)
  var pipeline = Pipeline<Numbers, Load>.new()
  one = pipeline.add_source("one", Numbers { count: 1 })
  many = pipeline.add_source("many", Numbers { count: 900 })
  pipeline.add_stage("stuck", [one], :waits(1s))
  pipeline.add_stage("lively", [many], :waits(1ms))

  start = Clock.monotonic()
  options = Options { batch_size: 1, channel_capacity: 8, max_threads: 1 }
  barriers.run(pipeline, options, (_, _) => {}, _ => false)
  expect Clock.monotonic() - start == 1s
}

// Computes for 1 ms an event. Its `save_time` stands for the copy of a large state.
type Hoarder { save_time: Duration }

Hoarder is Stage {
  fn process(edit self, event: Int, edit downstream: Emitter<Int>) {
    sim.block_core(1ms)
    downstream.emit(event)
  }

  fn take_output(edit self) -> List<Int> {
    sim.block_core(@save_time)
    []
  }
}

// Returns how long it takes for 200 events to pass through layers with this many copies.
fn time_hoarders(layers: [Int], save_time: Duration, options: Options) -> Duration {
  sim.set_max_delay(0ms)
  var pipeline = Pipeline<Numbers, Hoarder>.new()
  var stream = pipeline.add_source("numbers", Numbers { count: 200 })
  for at, copies in layers {
    stream = pipeline.add_stage("hoarder {at}", [stream], Hoarder { save_time }, copies)
  }

  start = Clock.monotonic()
  barriers.run(pipeline, options, (_, _) => {}, _ => false)
  Clock.monotonic() - start
}

test "a stage whose save outlasts the interval still gets on with its events" {
  // That's 200 ms of work, which needs no more than three saves.
  options = Options { interval: 20ms, channel_capacity: 4, batch_size: 2 }
  expect time_hoarders([1], 100ms, options) < 600ms
}

test "however slow they are, saves at most double a job's time, apart from its last rounds" (
  layers: Layers,
  save_millis: Millis<300>,
  settings: Settings<5, 5>,
) {
  // With the larger capacity, the source ends at once, and the whole run is spent draining.
  usual = settings.options(10ms, Options { interval: 50ms, channel_capacity: 1000 })
  options = Options { ..usual, batch_size: 1 }

  work = layers.size * 200ms
  round_of_saves = layers.sum(Int) * save_millis * 1ms
  expect time_hoarders(layers, save_millis * 1ms, options) <= 2 * work + 3 * round_of_saves
}
