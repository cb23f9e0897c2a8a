// A job in which nothing fails has to finish, however slow its stages, saves and releases are.

import sim
import tasks

import barriers { Emitter, Options, Stage }

import ./drawn { Millis, Settings, Shape, Sketch, limit_of }
import ./sources { Numbers }

// Passes its events on, and gives their count as output. It keeps its thread while it works.
type Counter { event_time: Duration, save_time: Duration, count: Int = 0 }

Counter is Stage {
  fn process(edit self, event: Int, edit downstream: Emitter<Int>) {
    sim.block_core(@event_time)
    @count += 1
    downstream.emit(event)
  }

  fn take_output(edit self) -> List<Int> {
    sim.block_core(@save_time)
    [replace(edit @count, 0)]
  }
}

locked port Tally = Total { add, get }

type Total { count: Int = 0 }

fn Total.add(edit self, counts: [Int]) { @count += counts.sum() }

fn Total.get(self) -> Int { @count }

with Tally = Total {}

data Step { shape: Shape, event_time: Millis<4>, save_time: Millis<4> }
type Steps = List<Step> where 2 <= it.size <= 4

test "any job in which nothing fails finishes, with any options and in any order" (
  steps: Steps,
  settings: Settings<3, 4>,
  release_limit: Millis<4>?,
  release_time: Millis<4>,
) {
  sim.set_max_delay(1ms)

  // This has each stream's number of events.
  var sizes: List<Int> = [0, 2, 20]
  var sketch = Sketch<Numbers, Counter>.new(sizes.map(count => Numbers { count }))
  for at, step in steps {
    counter = Counter { event_time: step.event_time * 1ms, save_time: step.save_time * 1ms }
    inputs = sketch.add_stage("stage {at}", step.shape, counter)
    sizes.push(inputs.sum(input => sizes[input]))
  }

  options =
    settings.options(1ms, Options { interval: forever, release_limit: limit_of(release_limit) })
  simulate(
    only: [],
    () => barriers.run(
      sketch.pipeline,
      options,
      (_, counts) => {
        _ = tasks.sleep(release_time * 3ms)
        Tally.add(counts)
      },
      _ => false,
    ),
  )

  expect Tally.get() == sizes.last_items(steps.size).sum()
}
