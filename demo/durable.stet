// README.md's first job, made to survive being killed. Give it the name of a file to keep its
// output in. It resumes from that file, and stops cleanly on Ctrl-C or SIGTERM.

import bytes { Bytes }
import io
import net { Signal }
import tasks

import barriers { Checkpoint, Emitter, Pipeline, Source, Stage, StopSwitch, Supply }

data Order is Bytes { minutes: Int }

// Gives about 200,000 orders a second.
type Orders { total: Int }

Orders is Source {
  fn read(self, position: Size, limit: Size) -> Supply<Order> {
    if position == @total { return :ended }
    count = min(limit, @total - position)
    _ = tasks.sleep(count * 5us)
    :events(List.filled_by(count, at => Order { minutes: (position + at) % 50 }))
  }
}

type Step is Bytes = keep_late | count(Int)

Step is Stage {
  fn process(edit self, order: Order, edit downstream: Emitter<Order>) {
    match edit self {
      :keep_late => if order.minutes >= 40 { downstream.emit(order) }
      :count(total) => total += 1
    }
  }

  fn take_output(edit self) -> List<Int> {
    if self is :count(total) { [total] } else { [] }
  }
}

// The output and the checkpoint are in one file, so they're saved together or not at all.
data Stored is Bytes { lines: List<Text> = [], checkpoint: List<u8>? = none }

data DamagedFile {}

fn load(path: Path) -> Stored {
  if not io.exists(path) { return Stored {} }
  bytes.try_decode<Stored>(io.read(path)) else fail DamagedFile {}
}

fn store(path: Path, checkpoint: Checkpoint<Step>, totals: [Int]) {
  lines = load(path).lines + ["{checkpoint.id}: {totals.sum()} late"]
  io.save(path, bytes.encode(Stored { lines, checkpoint: checkpoint.to_bytes() }))
}

locked port Stop = StopSwitch

fn stop_on_signal() {
  if Signal.wait_for_term() is :stop { Stop.ask() }

  // Returning would cancel the run.
  _ = tasks.sleep(forever)
}

fn main() {
  [name] = Env.args() else panic("give the name of a file")
  path: Path = "{name}"

  var pipeline = Pipeline<Orders, Step>.new()
  orders = pipeline.add_source("orders", Orders { total: 1_000_000 })
  late = pipeline.add_stage("keep_late", [orders], :keep_late, copies: 2)
  pipeline.add_stage("count", [late], :count(0))

  saved = load(path).checkpoint.map(sealed => Checkpoint<Step>.from_bytes(sealed))
  with Stop = StopSwitch.new() {
    ending = tasks.cancel_when(
      () => barriers.run_from(
        pipeline,
        saved,
        Stop,
        release: (checkpoint, totals) => store(path, checkpoint, totals),
        should_recover: crash => crash.streak <= 3,
      ),
      stop_on_signal,
    )

    for line in load(path).lines { Console.print(line) }
    Console.print("{ending}")
  }
}
