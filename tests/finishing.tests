// A job in which nothing fails has to finish, however slow its stages, saves and releases are.

import sim
import tasks

import barriers { Emitter, Options, Pipeline, Stage, Stream }

import ./sources { Numbers }

// Passes its events on, and gives their count as output. It keeps its thread while it works.
type Counter { event_time: Duration, save_time: Duration, count: Int = 0 }

Counter is Stage {
  fn process(edit self, event: Int, edit downstream: Emitter<Int>) {
    sim.block_core(@event_time)
    @count += 1
    downstream.emit(event)
  }

  fn take_output(edit self) -> List<Int> {
    sim.block_core(@save_time)
    [replace(edit @count, 0)]
  }
}

locked port Tally = Total { add, get }

type Total { count: Int = 0 }

fn Total.add(edit self, counts: [Int]) { @count += counts.sum() }

fn Total.get(self) -> Int { @count }

with Tally = Total {}

type Few = Int where 1 <= it <= 3
type Millis = Int where 0 <= it <= 4

// A stage reads the streams that are this far back, which may be the same one.
data Shape { back: (Few, Few), copies: Few, event_time: Millis, save_time: Millis }
type Shapes = List<Shape> where 2 <= it.size <= 4

data Settings {
  interval: Few?,
  limit: Millis?,
  capacity: Few?,
  batch_size: Few,
  max_threads: Few,
  release_limit: Millis?,
}

test "any job in which nothing fails finishes, with any options and in any order" (
  shapes: Shapes,
  settings: Settings,
  release_time: Millis,
) {
  sim.set_max_delay(1ms)
  var pipeline = Pipeline<Numbers, Counter>.new()

  // Each stream is kept with its number of events.
  var streams = List<(Stream, Int)>(), expected = 0
  for count in [0, 2, 20] {
    streams.push((pipeline.add_source("source {count}", Numbers { count }), count))
  }

  for at, shape in shapes {
    inputs = Set.of([shape.back.0, shape.back.1]).map(back => streams[streams.size - back])
    counter = Counter { event_time: shape.event_time * 1ms, save_time: shape.save_time * 1ms }
    stream = pipeline.add_stage("stage {at}", inputs.map(input => input.0), counter, shape.copies)
    count = inputs.sum(input => input.1)
    streams.push((stream, count))
    expected += count
  }

  options = Options {
    interval: settings.interval.map(Duration.from_ms) else forever,
    alignment_limit: settings.limit.map(Duration.from_ms) else forever,
    channel_capacity: settings.capacity else 61_440,
    batch_size: settings.batch_size,
    max_threads: settings.max_threads,
    release_limit: settings.release_limit.map(Duration.from_ms) else forever,
  }

  simulate(
    only: [],
    () => barriers.run(
      pipeline,
      options,
      (_, counts) => {
        _ = tasks.sleep(release_time * 3ms)
        Tally.add(counts)
      },
      _ => false,
    ),
  )

  expect Tally.get() == expected
}
