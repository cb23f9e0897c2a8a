// Runs pipelines of generated shapes, with crashes.

import sim

import barriers { Options, Pipeline, Routing }

import ./drawn { Millis, Settings, Shape, Sketch, UpTo, calls_after }
import ./helpers {
  CrashPlan, Crashes, Probe, Range, ReleaseLog, Releases, itself, last_digit,
  most_saved_in_a_channel, numbers, small,
}

with Releases = ReleaseLog {}, Crashes = CrashPlan {}

type Gaps = List<UpTo<40>> where it.size <= 5

data Step { shape: Shape, is_keyed: Bool, doubles: Bool, delay: Millis<4> }
type Steps = List<Step> where it.size <= 4

test "in any pipeline, each stage handles just its inputs' events, and checkpoints are bounded" (
  steps: Steps,
  settings: Settings<3, 4>,
  gaps: Gaps,
) {
  sources = [0, 100, 200].map(first => Range { first, end: first + 6, delay: first * 10us })
  var sketch = Sketch<Range, Probe>.new(sources)

  // These have the events that each stream carries, and each stage's copies and their events.
  var carried = sources.map(source => numbers(source.first, source.end))
  var stages = List<(Int, List<Int>)>()
  for at, step in steps {
    probe = Probe {
      collects: true,
      delay: step.delay * 1ms,
      repeats: if step.doubles { 2 } else { 1 },
    }

    routing: Routing<Int> = if step.is_keyed { :by_key(itself) } else { :evenly }
    inputs = sketch.add_stage("stage {at}", step.shape, probe, routing)
    events = inputs.flat_map(input => carried[input])
    stages.push((step.shape.copies, events))
    carried.push(if step.doubles { events + events } else { events })
  }

  options = settings.options(4ms, small)
  sim.allow_panics(gaps.size)
  with Crashes = CrashPlan { calls: calls_after(gaps) } {
    barriers.run(
      sketch.pipeline,
      options,
      Releases.add,
      crash => crash.reason.starts_with("planned"),
    )
  }

  releases = Releases.all()
  var rest = copy releases[releases.size - 1].checkpoint.snapshots[3..]
  for (copies, events) in reverse stages {
    states = rest.split_off(rest.size - copies).filter_map(snapshot => snapshot.state)
    expect states.flat_map(probe => probe.seen).sorted() == events.sorted()
  }

  output = releases.flat_map(release => release.output)
  expect output.sorted() == stages.flat_map(stage => stage.1).sorted()
  expect most_saved_in_a_channel() < options.channel_capacity + 3 * options.batch_size
}

test "one copy gets all of a key's events, from every sender and across crashes" (
  relay_copies: UpTo<3>,
  batch_size: UpTo<3>,
  gaps: Gaps,
) {
  var pipeline = Pipeline<Range, Probe>.new()
  low = pipeline.add_source("low", Range { first: 0, end: 30 })
  high = pipeline.add_source("high", Range { first: 30, end: 60 })
  relay = pipeline.add_stage("relay", [low], Probe {}, relay_copies)
  collector = Probe { collects: true, delay: 1ms }
  pipeline.add_stage("collect", [relay, high], collector, 3, :by_key(last_digit))

  sim.allow_panics(gaps.size)
  with Crashes = CrashPlan { calls: calls_after(gaps) } {
    barriers.run(pipeline, Options { interval: 4ms, batch_size }, Releases.add, _ => true)
  }

  releases = Releases.all()
  copies = releases[releases.size - 1].checkpoint.snapshots.last_items(3)
  expect copies.map(snapshot => snapshot.name) == ["collect[0]", "collect[1]", "collect[2]"]

  states = copies.filter_map(snapshot => snapshot.state)
  for key in 0..10 {
    expect states.map(probe => probe.seen.count(event => event % 10 == key)).sorted() == [0, 0, 6]
  }
}
