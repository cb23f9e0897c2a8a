// Checks on real threads that checkpoints keep to their bound when a fast stage turns slow.

import barriers { Emitter, Options, Pipeline, Stage }

import /tests/sources { Numbers }

const fast_count = 20_000_000
const event_count = fast_count + 150_000

type Step = relay | tiring

Step is Stage {
  fn process(edit self, event: Int, edit downstream: Emitter<Int>) {
    match self {
      :relay => downstream.emit(event)
      :tiring => if event >= fast_count {
        start = Clock.monotonic()
        while Clock.monotonic() - start < 20us {}
      }
    }
  }

  fn take_output(edit self) -> List<Int> { [] }
}

locked port Peak = Largest { note, get }

type Largest { count: Int = 0 }

fn Largest.note(edit self, count: Int) { @count = max(@count, count) }
fn Largest.get(self) -> Int { @count }

fn check_run(options: Options, bound: Int) {
  var pipeline = Pipeline<Numbers, Step>.new()
  numbers = pipeline.add_source("numbers", Numbers { count: event_count })
  relay = pipeline.add_stage("relay", [numbers], :relay)
  pipeline.add_stage("tiring", [relay], :tiring)

  with Peak = Largest {} {
    barriers.run(
      pipeline,
      options,
      (checkpoint, _) => for snapshot in checkpoint.snapshots {
        Peak.note(snapshot.overtaken_count())
      },
      _ => false,
    )

    Console.print("at most {Peak.get()} events were saved for a channel, against {bound}")
    if Peak.get() == 0 { panic("nothing was overtaken") }
    if Peak.get() >= bound { panic("a checkpoint saved too many events") }
  }
}

fn main() {
  check_run(Options {}, 61_440 + 2 * 1024)
  check_run(Options { channel_capacity: 4096 }, 4096 + 2 * 1024)
}
