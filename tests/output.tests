// Checks how much output waits for a checkpoint, when handing it over takes time. The package's own
// copy takes no simulated time, so test/much_output.stet has that.

import sim
import tasks

import barriers { Emitter, Options, Pipeline, Source, Stage, Stream, Supply }

const event_time = 10ms

type Numbers { count: Int }

Numbers is Source {
  fn read(self, position: Size, limit: Size) -> Supply<Int> {
    if position == @count { return :ended }
    :events(List.filled_by(min(limit, @count - position), at => position + at))
  }
}

// Passes its events on. Each gives an item of output, which takes `item_time` to hand over.
type Alerts { item_time: Duration, items: List<Int> = [] }

Alerts is Stage {
  fn process(edit self, event: Int, edit downstream: Emitter<Int>) {
    sim.block_core(event_time)
    @items.push(event)
    downstream.emit(event)
  }

  fn take_output(edit self) -> List<Int> {
    sim.block_core(@items.size * @item_time)
    @items.take()
  }
}

locked port Releases = SizeLog { add, all }

type SizeLog { sizes: List<Int> = [] }

fn SizeLog.add(edit self, size: Int) { @sizes.push(size) }

fn SizeLog.all(self) -> List<Int> { @sizes }

with Releases = SizeLog {}

type Few = Int where 1 <= it <= 3
type Cost = Int where 0 <= it <= 4

// A stage reads the one before it, or else a source of its own.
data Shape { is_chained: Bool, copies: Few, cost: Cost }
type Shapes = List<Shape> where 1 <= it.size <= 3

test "however long output takes to hand over and to release, releases level off, and none is lost" (
  shapes: Shapes,
  release_cost: Cost,
  alignment_limit: Cost?,
  max_threads: Few?,
) {
  sim.set_max_delay(0ms)
  count = 1200
  var pipeline = Pipeline<Numbers, Alerts>.new(), last: Stream? = none
  for at, shape in shapes {
    input = if shape.is_chained and last is some(stream) {
      stream
    } else {
      pipeline.add_source("numbers {at}", Numbers { count })
    }

    alerts = Alerts { item_time: shape.cost * event_time }
    last = pipeline.add_stage("alerts {at}", [input], alerts, shape.copies)
  }

  options = Options {
    alignment_limit: alignment_limit.map(Duration.from_ms) else forever,
    channel_capacity: 4,
    batch_size: 2,
    max_threads: max_threads else 255,
  }

  barriers.run(
    pipeline,
    options,
    (_, items) => {
      _ = tasks.sleep(items.size * release_cost * 1ms)
      Releases.add(items.size)
    },
    _ => false,
  )

  // No copy makes output for much more than a second.
  most = shapes.sum(shape => shape.copies) * (1500ms / event_time)
  expect Releases.all().all(size => size <= most)
  expect Releases.all().sum() == shapes.size * count
}
