// Measures throughput, pauses and the size of checkpoints.

import barriers { Checkpoint, Emitter, Options, Pipeline, Source, Stage, Supply }

import /demo/orders { count_plainly, feeds, late_orders }

const orders_per_feed = 100_000_000

type Numbers { count: Int }

Numbers is Source {
  fn read(self, position: Size, limit: Size) -> Supply<Int> {
    if position == @count { return :ended }
    :events(List.filled_by(min(limit, @count - position), at => position + at))
  }
}

type Load = relay | spin(Int) | tally(Map<Int, Int>)

Load is Stage {
  fn process(edit self, event: Int, edit downstream: Emitter<Int>) {
    match edit self {
      :relay => downstream.emit(event)
      :spin(hash) => for _ in 0..10_000 { hash = (hash ^ event) *% 0x0100_0000_01b3 }
      :tally(counts) => counts.increment(event % 1_000_000)
    }
  }

  fn take_output(edit self) -> List<Int> { [] }
}

locked port Peaks = PeakRecord { note, text }

type PeakRecord { id: Int = 0, alignment: Duration = 0s, pause: Duration = 0s, overtaken: Int = 0 }

fn PeakRecord.note(edit self, id: Int, alignment: Duration, pause: Duration, overtaken: Int) {
  @id = id
  @alignment = max(@alignment, alignment)
  @pause = max(@pause, pause)
  @overtaken = max(@overtaken, overtaken)
}

fn PeakRecord.text(self) -> Text {
  "{@id} checkpoints; at worst {@alignment} aligning, {@pause} paused, {@overtaken} overtaken"
}

fn note_peaks<S: Stage>(checkpoint: Checkpoint<S>) {
  for snapshot in checkpoint.snapshots {
    Peaks.note(checkpoint.id, snapshot.alignment.time, snapshot.pause, checkpoint.overtaken_count())
  }
}

fn measure<S: Stage, In: Source of S.Event>(
  title: Str,
  event_count: Int,
  pipeline: Pipeline<In, S>,
  options: Options = Options {},
) {
  with Peaks = PeakRecord {} {
    var crash_count = 0
    start = Clock.monotonic()
    barriers.run(
      pipeline,
      options,
      (checkpoint, _) => note_peaks(checkpoint),
      _ => {
        crash_count += 1
        true
      },
    )

    time = Clock.monotonic() - start
    Console.print("{title}: {event_count.with_commas()} events in {time}, {crash_count} crashes")
    Console.print("  {Peaks.text()}")
  }
}

fn measure_chain(title: Str, count: Int, loads: [Load], options: Options = Options {}) {
  var pipeline = Pipeline<Numbers, Load>.new()
  var stream = pipeline.add_source("numbers", Numbers { count })
  for index, load in loads { stream = pipeline.add_stage("stage {index}", [stream], load) }
  measure(title, count, pipeline, options)
}

fn main() {
  start = Clock.monotonic()
  late_count = count_plainly(orders_per_feed).sum()
  Console.print("a plain loop: {late_count.with_commas()} late in {Clock.monotonic() - start}")

  order_count = orders_per_feed * feeds.size
  measure("late orders", order_count, late_orders(orders_per_feed, 0s, none))
  measure("with crashes", order_count, late_orders(orders_per_feed, 0s, 8))
  measure_chain("three relays", 200_000_000, [:relay, :relay, :relay])
  measure_chain("a million keys", 20_000_000, [:tally(Map())])

  slow: List<Load> = [:relay, :spin(0)]
  measure_chain("backlog, aligned", 100_000, slow, Options {
    batch_size: 64,
    alignment_limit: forever,
  })

  measure_chain("backlog, overtaking", 100_000, slow, Options { batch_size: 64 })
}
