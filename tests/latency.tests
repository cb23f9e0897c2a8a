import sim
import tasks

import barriers { Emitter, Options, Pipeline, Source, Stage, Supply }

// Has an event each millisecond, which is the time when it's due.
type Trickle { start: MonotonicTime, waits_in_read: Bool = false }

Trickle is Source {
  fn read(self, position: Size, _limit: Size) -> Supply<MonotonicTime> {
    if position == 200 { return :ended }
    due = @start + position * 1ms
    if @waits_in_read { _ = tasks.sleep(due - Clock.monotonic()) }

    now = Clock.monotonic()
    if now < due { :idle(due - now) } else { :events([due]) }
  }
}

// Passes its events on, and gives the age of each as output.
type Stopwatch { delay: Duration = 0s, ages: List<Duration> = [] }

Stopwatch is Stage {
  fn process(edit self, due: MonotonicTime, edit downstream: Emitter<MonotonicTime>) {
    if @delay > 0s { _ = tasks.sleep(@delay) }
    @ages.push(Clock.monotonic() - due)
    downstream.emit(due)
  }

  fn take_output(edit self) -> List<Duration> { @ages.take() }
}

// A trickle never lets a stage fall asleep, and with no checkpoints nothing else hurries it.
test "a trickle waits at most 2 ms for a stage, and then lingers there for at most 5 ms" {
  sim.set_max_delay(0ms)
  var pipeline = Pipeline<Trickle, Stopwatch>.new()
  trickle = pipeline.add_source("trickle", Trickle { start: Clock.monotonic() })
  first = pipeline.add_stage("first", [trickle], Stopwatch {})
  pipeline.add_stage("second", [first], Stopwatch {})

  barriers.run(
    pipeline,
    Options { interval: forever },
    (_, ages) => {
      expect ages.size == 400
      expect ages[..200].all(age => age <= 2ms)
      for at in 0..200 { expect ages[200 + at] - ages[at] <= 5ms + 2ms }
    },
    _ => false,
  )
}

test "a trickle isn't held up by a source that waits in its reads" {
  sim.set_max_delay(0ms)
  var pipeline = Pipeline<Trickle, Stopwatch>.new()
  source = Trickle { start: Clock.monotonic(), waits_in_read: true }
  trickle = pipeline.add_source("trickle", source)
  pipeline.add_stage("first", [trickle], Stopwatch {})
  barriers.run(pipeline, Options {}, (_, ages) => expect (ages.max() else 0s) <= 5ms, _ => false)
}

type Micros = Int where 0 <= it <= 3000
type BatchSize = Int where 1 <= it <= 1024

test "no node keeps a trickle for longer than 5 ms and one batch, whether it's idle or busy" (
  waits_in_read: Bool,
  micros_per_event: Micros,
  batch_size: BatchSize,
) {
  sim.set_max_delay(0ms)
  delay = micros_per_event * 1us
  var pipeline = Pipeline<Trickle, Stopwatch>.new()
  trickle = pipeline.add_source("trickle", Trickle { start: Clock.monotonic(), waits_in_read })
  pipeline.add_stage("after the source", [trickle], Stopwatch {})
  busy = pipeline.add_stage("busy", [trickle], Stopwatch { delay })
  pipeline.add_stage("after the busy stage", [busy], Stopwatch {})

  // At most six events gather while they linger in the source.
  batch_time = 6 * delay
  barriers.run(
    pipeline,
    Options { interval: forever, alignment_limit: forever, batch_size },
    (_, ages) => for at in 0..200 {
      expect ages[at] <= 5ms + 2ms
      expect ages[400 + at] - ages[200 + at] <= 5ms + batch_time + 2ms
    },
    _ => false,
  )
}
