// Runs pipelines of generated shapes, with crashes.

import sim

import barriers { Options, Pipeline, Routing, Stream }

import ./helpers {
  CrashPlan, Crashes, Probe, Range, ReleaseLog, Releases, most_saved_in_a_channel, numbers,
}

with Releases = ReleaseLog {}, Crashes = CrashPlan {}

type Few = Int where 1 <= it <= 3
type Millis = Int where 0 <= it <= 4
type Gap = Int where 1 <= it <= 40
type Gaps = List<Gap> where it.size <= 5

// A stage reads the streams that are this far back, which may be the same one.
data Shape { back: (Few, Few), copies: Few, is_keyed: Bool, doubles: Bool, delay: Millis }
type Shapes = List<Shape> where it.size <= 4

data Settings { interval: Few, limit: Millis?, capacity: Few, batch_size: Few, max_threads: Few? }

fn itself(event: Int) -> Int { event }

test "in any pipeline, each stage handles just its inputs' events, and checkpoints are bounded" (
  shapes: Shapes,
  settings: Settings,
  gaps: Gaps,
) {
  var pipeline = Pipeline<Range, Probe>.new()

  // These have the events that each stream carries, and each stage's copies and their events.
  var streams = List<(Stream, List<Int>)>(), stages = List<(Int, List<Int>)>()
  for first in [0, 100, 200] {
    source =
      pipeline.add_source("source {first}", Range { first, end: first + 6, delay: first * 10us })
    streams.push((source, numbers(first, first + 6)))
  }

  for at, shape in shapes {
    inputs = Set.of([shape.back.0, shape.back.1]).map(back => streams[streams.size - back])
    probe = Probe {
      collects: true,
      delay: shape.delay * 1ms,
      repeats: if shape.doubles { 2 } else { 1 },
    }

    routing: Routing<Int> = if shape.is_keyed { :by_key(itself) } else { :evenly }
    stream =
      pipeline.add_stage("stage {at}", inputs.map(input => input.0), probe, shape.copies, routing)
    events = inputs.flat_map(input => input.1)
    stages.push((shape.copies, events))
    streams.push((stream, if shape.doubles { events + events } else { events }))
  }

  options = Options {
    interval: settings.interval * 4ms,
    alignment_limit: settings.limit.map(Duration.from_ms) else forever,
    channel_capacity: settings.capacity,
    batch_size: settings.batch_size,
    max_threads: settings.max_threads else 255,
  }

  sim.allow_panics(gaps.size)
  with Crashes = CrashPlan { calls: List.filled_by(gaps.size, at => gaps[..at + 1].sum(Int)) } {
    barriers.run(pipeline, options, Releases.add, crash => crash.reason.starts_with("planned"))
  }

  releases = Releases.all()
  var rest = copy releases[releases.size - 1].checkpoint.snapshots[3..]
  for (copies, events) in reverse stages {
    states = rest.split_off(rest.size - copies).filter_map(snapshot => snapshot.state)
    expect states.flat_map(probe => probe.seen).sorted() == events.sorted()
  }

  output = releases.flat_map(release => release.output)
  expect output.sorted() == stages.flat_map(stage => stage.1).sorted()
  expect most_saved_in_a_channel() < options.channel_capacity + 3 * options.batch_size
}

fn last_digit(event: Int) -> Int { event % 10 }

test "one copy gets all of a key's events, from every sender and across crashes" (
  relay_copies: Few,
  batch_size: Few,
  gaps: Gaps,
) {
  var pipeline = Pipeline<Range, Probe>.new()
  low = pipeline.add_source("low", Range { first: 0, end: 30 })
  high = pipeline.add_source("high", Range { first: 30, end: 60 })
  relay = pipeline.add_stage("relay", [low], Probe {}, relay_copies)
  collector = Probe { collects: true, delay: 1ms }
  pipeline.add_stage("collect", [relay, high], collector, 3, :by_key(last_digit))

  sim.allow_panics(gaps.size)
  with Crashes = CrashPlan { calls: List.filled_by(gaps.size, at => gaps[..at + 1].sum(Int)) } {
    barriers.run(pipeline, Options { interval: 4ms, batch_size }, Releases.add, _ => true)
  }

  releases = Releases.all()
  copies = releases[releases.size - 1].checkpoint.snapshots.last_items(3)
  expect copies.map(snapshot => snapshot.name) == ["collect[0]", "collect[1]", "collect[2]"]

  states = copies.filter_map(snapshot => snapshot.state)
  for key in 0..10 {
    expect states.map(probe => probe.seen.count(event => event % 10 == key)).sorted() == [0, 0, 6]
  }
}
