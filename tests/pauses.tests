// Checks how long stages align and pause. Time is simulated, so the figures are exact.

import sim
import tasks

import barriers { Checkpoint, Emitter, Options, Pipeline, Source, Stage, Supply }

// Has an event each millisecond.
type Ticks { count: Int }

Ticks is Source {
  fn read(self, position: Size, _limit: Size) -> Supply<Int> {
    if position == @count { return :ended }
    _ = tasks.sleep(1ms)
    :events([position])
  }
}

// Passes its events on, and gives the time at which it began to save as its output.
type SlowSaver { save_time: Duration }

SlowSaver is Stage {
  fn process(edit self, event: Int, edit downstream: Emitter<Int>) { downstream.emit(event) }

  fn take_output(edit self) -> List<MonotonicTime> {
    start = Clock.monotonic()
    _ = tasks.sleep(@save_time)
    [start]
  }
}

test "each stage pauses for its own save, and none waits for the one before it" {
  sim.set_max_delay(0ms)
  var pipeline = Pipeline<Ticks, SlowSaver>.new()
  var stream = pipeline.add_source("ticks", Ticks { count: 200 })
  for save_time in [30ms, 7ms, 0ms] {
    stream = pipeline.add_stage("saver", [stream], SlowSaver { save_time })
  }

  barriers.run(
    pipeline,
    Options { interval: 50ms },
    (checkpoint, starts) => {
      expect checkpoint.snapshots.map(snapshot => snapshot.pause) == [0ms, 30ms, 7ms, 0ms]
      expect checkpoint.snapshots[1..].all(snapshot => snapshot.alignment.time == 0ms)
      expect starts.size == 3 and starts.min() == starts.max()
    },
    _ => false,
  )
}
