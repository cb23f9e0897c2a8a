// Checks on real threads that a job with much output keeps to its memory. Each late order makes a
// line of text, and handing those over takes longer than making them.

import tasks

import barriers { Checkpoint, Emitter, Options, Pipeline, Stage }

import /tests/sources { Numbers }

// An argument can ask for more, as slow/much_output.sh does.
const default_total = 200_000_000

type Alerts { lines: List<Text> = [] }

Alerts is Stage {
  fn process(edit self, order: Int, edit _downstream: Emitter<Int>) {
    minutes = order % 50
    if minutes >= 40 { @lines.push("order {order} is {minutes} minutes late") }
  }

  fn take_output(edit self) -> List<Text> { @lines.take() }
}

locked port Audit = Record { note_release, get }

data Record { sizes: List<Int> = [], longest_pause: Duration = 0s }

fn Record.note_release(edit self, checkpoint: Checkpoint<Alerts>, size: Int) {
  @sizes.push(size)
  for snapshot in checkpoint.snapshots { @longest_pause = max(@longest_pause, snapshot.pause) }
}

fn Record.get(self) -> Record { self }

fn check_run(total: Int, copies: Int) {
  var pipeline = Pipeline<Numbers, Alerts>.new()
  orders = pipeline.add_source("orders", Numbers { count: total })
  pipeline.add_stage("alerts", [orders], Alerts {}, copies)

  with Audit = Record {} {
    barriers.run(
      pipeline,
      Options {},
      (checkpoint, lines) => Audit.note_release(checkpoint, lines.size),
      _ => false,
    )

    Record { sizes, longest_pause } = Audit.get()
    Console.print("{copies} copies paused for up to {longest_pause}, and released {sizes}")
    if sizes.sum() != total / 5 { panic("a line was lost or repeated") }
  }
}

fn main() {
  tasks.set_process_memory_limit(2 << 30)
  total = if Env.args() is [count] {
    count.to_int() else panic("give a number")
  } else {
    default_total
  }

  for copies in [1, 2, 4] { check_run(total, copies) }
}
