// Kills a job of a generated shape, and resumes it with generated changes.

import sim

import barriers { Checkpoint, Options, Pipeline, Refusal, StopSwitch }

import ./drawn { Back, Shape, Sketch }
import ./helpers { CrashPlan, Crashes, Killed, Probe, Range, ReleaseLog, Releases, small }

locked port Stop = StopSwitch

with Crashes = CrashPlan {}

// In the second run, a stage may read other streams, and may be retired in favor of a new one.
data Step { shape: Shape, is_slow: Bool, moved_to: Back?, is_replaced: Bool }
type Steps = List<Step> where 2 <= it.size <= 5

fn pipeline_of(steps: [Step], is_changed: Bool) -> Pipeline<Range, Probe> {
  var sketch = Sketch<Range, Probe>.new([0, 100].map(first => Range { first, end: first + 30 }))
  for at, step in steps {
    var shape = step.shape
    if is_changed and step.moved_to is some(back) { shape.back = back }
    name = if is_changed and step.is_replaced { "new {at}" } else { "stage {at}" }

    // The first is always slow, so that there are events to save.
    probe = Probe { collects: true, delay: if at == 0 or step.is_slow { 9ms } else { 0ms } }
    sketch.add_stage(name, shape, probe)
  }

  sketch.pipeline
}

fn first_checkpoint(pipeline: Pipeline<Range, Probe>) -> Checkpoint<Probe> {
  with Releases = ReleaseLog {} {
    expect barriers.run(
      pipeline,
      small,
      (checkpoint, output) => {
        Releases.add(checkpoint, output)
        fail Killed {}
      },
      _ => false,
    ) fails Killed {}

    Releases.all()[0].checkpoint
  }
}

// Returns the last checkpoint of a run that reads nothing, and so handles only the saved events.
fn drain(
  pipeline: Pipeline<Range, Probe>,
  saved: Checkpoint<Probe>,
  retired: [Text] = [],
) -> Checkpoint<Probe> {
  with Releases = ReleaseLog {}, Stop = StopSwitch.new() {
    Stop.ask()
    _ = barriers.run_from(pipeline, saved, Stop, Options {}, Releases.add, _ => false, retired)
    Releases.all().last()?.checkpoint else panic("a run returns after a release")
  }
}

fn seen_by(checkpoint: Checkpoint<Probe>, stage: Str) -> List<Int> {
  copies = checkpoint.snapshots.filter(snapshot => snapshot.wiring.stream == stage)
  copies.filter_map(snapshot => snapshot.state).flat_map(probe => probe.seen).sorted()
}

test "a changed job is refused, or each stage that remains gets the saved events that it would have" (
  steps: Steps,
) {
  sim.set_max_delay(0ms)
  saved = first_checkpoint(pipeline_of(steps, is_changed: false))
  unchanged = drain(pipeline_of(steps, is_changed: false), saved)

  var retired = List<Text>(), remaining = List<Text>()
  for at, step in steps {
    if step.is_replaced { retired.push("stage {at}") } else { remaining.push("stage {at}") }
  }

  changed = drain(pipeline_of(steps, is_changed: true), saved, retired) catch Refusal(_) { return }
  for stage in remaining { expect seen_by(changed, stage) == seen_by(unchanged, stage) }
}
