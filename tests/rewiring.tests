// Kills a job of a generated shape, and resumes it with generated changes.

import sim

import barriers { Checkpoint, Options, Pipeline, Refusal, StopSwitch, Stream }

import ./helpers { CrashPlan, Crashes, Probe, Range, ReleaseLog, Releases, small }

locked port Stop = StopSwitch

with Crashes = CrashPlan {}

type Few = Int where 1 <= it <= 3

// A stage reads the streams that are this far back, which may be the same one.
type Back = (Few, Few)

// In the second run, a stage may read other streams, and may be retired in favor of a new one.
data Shape { back: Back, copies: Few, is_slow: Bool, moved_to: Back?, is_replaced: Bool }
type Shapes = List<Shape> where 2 <= it.size <= 5

fn pipeline_of(shapes: [Shape], is_changed: Bool) -> Pipeline<Range, Probe> {
  var pipeline = Pipeline<Range, Probe>.new(), streams = List<Stream>()
  for first in [0, 100] {
    streams.push(pipeline.add_source("source {first}", Range { first, end: first + 30 }))
  }

  for at, shape in shapes {
    back = if is_changed { shape.moved_to else shape.back } else { shape.back }
    inputs =
      Set.of([back.0, back.1].map(far => max(streams.size - far, 0))).map(from => streams[from])
    name = if is_changed and shape.is_replaced { "new {at}" } else { "stage {at}" }

    // The first is always slow, so that there are events to save.
    probe = Probe { collects: true, delay: if at == 0 or shape.is_slow { 9ms } else { 0ms } }
    streams.push(pipeline.add_stage(name, inputs, probe, shape.copies))
  }

  pipeline
}

data Killed {}

fn first_checkpoint(pipeline: Pipeline<Range, Probe>) -> Checkpoint<Probe> {
  with Releases = ReleaseLog {} {
    expect barriers.run(
      pipeline,
      small,
      (checkpoint, output) => {
        Releases.add(checkpoint, output)
        fail Killed {}
      },
      _ => false,
    ) fails Killed {}

    Releases.all()[0].checkpoint
  }
}

// Returns the last checkpoint of a run that reads nothing, and so handles only the saved events.
fn drain(
  pipeline: Pipeline<Range, Probe>,
  saved: Checkpoint<Probe>,
  retired: [Text] = [],
) -> Checkpoint<Probe> {
  with Releases = ReleaseLog {}, Stop = StopSwitch.new() {
    Stop.ask()
    _ = barriers.run_from(pipeline, saved, Stop, Options {}, Releases.add, _ => false, retired)
    Releases.all().last()?.checkpoint else panic("a run returns after a release")
  }
}

fn seen_by(checkpoint: Checkpoint<Probe>, stage: Str) -> List<Int> {
  copies = checkpoint.snapshots.filter(snapshot => snapshot.wiring.stream == stage)
  copies.filter_map(snapshot => snapshot.state).flat_map(probe => probe.seen).sorted()
}

test "a changed job is refused, or each stage that remains gets the saved events that it would have" (
  shapes: Shapes,
) {
  sim.set_max_delay(0ms)
  saved = first_checkpoint(pipeline_of(shapes, is_changed: false))
  unchanged = drain(pipeline_of(shapes, is_changed: false), saved)

  var retired = List<Text>(), remaining = List<Text>()
  for at, shape in shapes {
    if shape.is_replaced { retired.push("stage {at}") } else { remaining.push("stage {at}") }
  }

  changed = drain(pipeline_of(shapes, is_changed: true), saved, retired) catch Refusal(_) { return }
  for stage in remaining { expect seen_by(changed, stage) == seen_by(unchanged, stage) }
}
