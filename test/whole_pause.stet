// Checks on real threads that a stage stops for no longer than the pause that it reports. A copy
// takes no simulated time, so no simulation can show this.

import tasks

import barriers { Checkpoint, Emitter, Pipeline, Source, Stage, Supply }

const checkpoint_count = 8
const large = 500_000

type Endless {}

Endless is Source {
  fn read(self, position: Size, limit: Size) -> Supply<Int> {
    :events(List.filled_by(limit, at => position + at))
  }
}

// Fills its output, and times each stop from the start of a save until its next event.
type Timer {
  ballast: List<Text> = [],
  save_delay: Duration = 0s,
  output_size: Int = 0,
  output: List<Text> = [],
  saves: List<MonotonicTime> = [],
  stops: List<Duration> = [],
}

Timer is Stage {
  fn process(edit self, event: Int, edit _downstream: Emitter<Int>) {
    while @saves.get(@stops.size) is some(start) { @stops.push(Clock.monotonic() - start) }
    if @output.size < @output_size { @output.push("order number {event} is late") }
  }

  fn take_output(edit self) -> List<Text> {
    @saves.push(Clock.monotonic())
    if @save_delay > 0s { _ = tasks.sleep(@save_delay) }
    @output.take()
  }
}

locked port Audit = Record { note, verify }

// Each checkpoint's pauses, with one for each stage.
type Record { pauses: List<List<Duration>> = [] }

fn Record.note(edit self, take pauses: List<Duration>) { @pauses.push(pauses) }

// A busy machine may lengthen any stop, so each stage is judged by its best checkpoint.
fn Record.verify(self, stops_by_stage: [List<Duration>]) {
  longest = stops_by_stage.filter_map(stops => stops.min()).max() else panic("nothing stopped")
  for stage, stops in stops_by_stage {
    unreported = List.filled_by(stops.size, at => stops[at] - @pauses[at][stage])
    if unreported.all(time => time > longest / 2) {
      Log.line("stage {stage} stopped for {unreported} more than its pauses")
      panic("a stage stopped for longer than its pause")
    }
  }

  Console.print("stops of {longest} were reported as pauses")
}

type Done {}

fn release(checkpoint: Checkpoint<Timer>, _output: [Text]) {
  stages = checkpoint.snapshots.filter(snapshot => snapshot.state is not none)
  Audit.note(stages.map(snapshot => snapshot.pause))
  if checkpoint.id == checkpoint_count {
    Audit.verify(stages.filter_map(snapshot => snapshot.state?.stops))
    fail Done {}
  }
}

fn check_run(timers: [Timer]) {
  var pipeline = Pipeline<Endless, Timer>.new()
  for at, timer in timers {
    source = pipeline.add_source("endless {at}", Endless {})
    pipeline.add_stage("timer {at}", [source], timer)
  }

  with Audit = Record {} {
    barriers.run(pipeline, release: release, should_recover: _ => false) catch Done(_) {}
  }
}

fn main() {
  // This stage has nothing to copy, and hands in its part while the other is copying.
  bystander = Timer { save_delay: 2ms }
  for (state_size, output_size) in [(large, 0), (0, large), (large / 4, large)] {
    ballast = List.filled_by(state_size, at => "customer number {at}")
    check_run([copy bystander, Timer { ballast, output_size }])
  }
}
