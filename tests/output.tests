// Checks how much output waits for a checkpoint, when handing it over takes time. The package's own
// copy takes no simulated time, so test/much_output.stet has that.

import sim
import tasks

import barriers { Emitter, Options, Pipeline, Stage, Stream }

import ./drawn { Millis, UpTo, limit_of }
import ./sources { Numbers }

const event_time = 10ms

// Passes its events on. Each gives its number as an item of output, which takes `item_time` to hand
// over.
type Alerts { number: Int, item_time: Duration, items: List<Int> = [] }

Alerts is Stage {
  fn process(edit self, event: Int, edit downstream: Emitter<Int>) {
    sim.block_core(event_time)
    @items.push(@number)
    downstream.emit(event)
  }

  fn take_output(edit self) -> List<Int> {
    sim.block_core(@items.size * @item_time)
    @items.take()
  }
}

locked port Releases = OutputLog { add, all }

type OutputLog { outputs: List<List<Int>> = [] }

fn OutputLog.add(edit self, items: [Int]) { @outputs.push(copy items) }

fn OutputLog.all(self) -> List<List<Int>> { @outputs }

with Releases = OutputLog {}

type Cost = Int where 0 <= it <= 4

// A stage reads the one before it, or else a source of its own.
data Step { is_chained: Bool, copies: UpTo<3>, cost: Cost }
type Steps = List<Step> where 1 <= it.size <= 3

test "however long output takes to hand over and to release, releases level off, and none is lost" (
  steps: Steps,
  release_cost: Cost,
  alignment_limit: Millis<4>?,
  max_threads: UpTo<3>?,
) {
  sim.set_max_delay(0ms)
  count = 1200
  var pipeline = Pipeline<Numbers, Alerts>.new(), last: Stream? = none
  for at, step in steps {
    input = if step.is_chained and last is some(stream) {
      stream
    } else {
      pipeline.add_source("numbers {at}", Numbers { count })
    }

    alerts = Alerts { number: at, item_time: step.cost * event_time }
    last = pipeline.add_stage("alerts {at}", [input], alerts, step.copies)
  }

  options = Options {
    alignment_limit: limit_of(alignment_limit),
    channel_capacity: 4,
    batch_size: 2,
    max_threads: max_threads else 255,
  }

  barriers.run(
    pipeline,
    options,
    (_, items) => {
      _ = tasks.sleep(items.size * release_cost * 1ms)
      Releases.add(items)
    },
    _ => false,
  )

  for at, step in steps {
    sizes = Releases.all().map(items => items.count(item => item == at))
    expect sizes.sum() == count

    // No copy makes output for much more than a second, unless it costs nothing.
    if step.cost > 0 {
      expect sizes.all(size => size <= step.copies * (1500ms / event_time))
    }
  }
}

// Takes `take_time` to give one item of output, or none.
type Summary { take_time: Duration, has_output: Bool }

Summary is Stage {
  fn process(edit self, _event: Int, edit _downstream: Emitter<Int>) { sim.block_core(event_time) }

  fn take_output(edit self) -> List<Int> {
    sim.block_core(@take_time)
    if @has_output { [0] } else { [] }
  }
}

fn time_of(summary: Summary, release_time: Duration) -> Duration {
  sim.set_max_delay(0ms)
  var pipeline = Pipeline<Numbers, Summary>.new()
  pipeline.add_stage("summary", [pipeline.add_source("numbers", Numbers { count: 500 })], summary)

  start = Clock.monotonic()
  options = Options { channel_capacity: 4, batch_size: 2 }
  barriers.run(pipeline, options, (_, _) => { _ = tasks.sleep(release_time) }, _ => false)
  Clock.monotonic() - start
}

test "a job with little output is as fast as one with none, even with slow saves and releases" {
  take_time = each(0ms, 5ms, 900ms)
  release_time = each(0ms, 900ms)
  expect time_of(Summary { take_time, has_output: true }, release_time)
    == time_of(Summary { take_time, has_output: false }, release_time)
}
