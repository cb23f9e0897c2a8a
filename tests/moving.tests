// Resumes a job whose stages have been moved to other inputs, after a kill or a stop.

import sim
import tasks

import barriers {
  Checkpoint, Emitter, Options, Pipeline, Refusal, Source, Stage, StopSwitch, Stream, Supply,
}

locked port Stop = StopSwitch
locked port Record = History { note_read, note_release, get }

data History { read_count: Int = 0, last: Checkpoint<Step>? = none }

fn History.note_read(edit self) { @read_count += 1 }

fn History.note_release(edit self, checkpoint: Checkpoint<Step>) { @last = checkpoint }

fn History.get(self) -> History { self }

type Orders { total: Int }

Orders is Source {
  fn read(self, position: Size, limit: Size) -> Supply<Int> {
    Record.note_read()
    if position == @total { return :ended }
    :events(List.filled_by(min(limit, @total - position), at => position + at))
  }
}

type Step = enrich | keep_late | count(Int)

Step is Stage {
  fn process(edit self, order: Int, edit downstream: Emitter<Int>) {
    match edit self {
      :enrich => {
        if order % 16 == 0 { _ = tasks.sleep(1ms) }
        downstream.emit(order)
      }
      :keep_late => if order % 50 >= 40 { downstream.emit(order) }
      :count(total) => total += 1
    }
  }

  fn take_output(edit self) -> List<Int> { [] }
}

data Filter { name: Str, inputs: List<Str>, copies: Int = 2, is_counted: Bool = true }

const keep_late = Filter { name: "keep_late", inputs: ["enrich"] }
const better = Filter { ..keep_late, name: "better" }

// `enrich` reads `orders`, and `count` reads the filters. `partner` is added if one of them reads
// it.
fn pipeline_of(filters: [Filter]) -> Pipeline<Orders, Step> {
  var pipeline = Pipeline<Orders, Step>.new(), streams = Map<Text, Stream>()
  orders = pipeline.add_source("orders", Orders { total: 50_000 })
  streams["orders"] = orders
  streams["enrich"] = pipeline.add_stage("enrich", [orders], :enrich)
  if filters.any(filter => filter.inputs.has("partner")) {
    streams["partner"] = pipeline.add_source("partner", Orders { total: 500 })
  }

  var counted = List<Stream>()
  for filter in filters {
    inputs = filter.inputs.map(name => streams.get(name) else panic("it has been added"))
    stream = pipeline.add_stage(filter.name, inputs, :keep_late, filter.copies)
    if filter.is_counted { counted.push(stream) }
  }

  pipeline.add_stage("count", counted, :count(0))
  pipeline
}

type Fate = killed | stopped
data Killed {}

// Returns the last checkpoint of a job that's killed, or asked to stop, at its third.
fn checkpoint_of(filters: [Filter], fate: Fate) -> Checkpoint<Step> {
  sim.set_max_delay(0ms)
  with Record = History {}, Stop = StopSwitch.new() {
    _ = barriers.run_from(
      pipeline_of(filters),
      none,
      Stop,
      Options {},
      (checkpoint, _) => {
        Record.note_release(checkpoint)
        if checkpoint.id < 3 { return }
        if fate is :killed { fail Killed {} }
        Stop.ask()
      },
      _ => false,
    ) catch Killed(_) {
      :stopped
    }

    saved = Record.get().last else panic("three were released")
    expect (saved.snapshots[1].overtaken_count() > 0) == (fate is :killed)
    saved
  }
}

type Outcome = counted(Int) | refused(Text)

// Runs a job with one list of filters, and resumes it with another. Those that are gone are
// retired.
fn outcome_of(before: [Filter], fate: Fate, after: [Filter]) -> Outcome {
  saved = checkpoint_of(before, fate)
  gone = before.filter(filter => not after.any(kept => kept.name == filter.name))

  with Record = History {}, Stop = StopSwitch.new() {
    _ = barriers.run_from(
      pipeline_of(after),
      saved,
      Stop,
      release: (checkpoint, _) => Record.note_release(checkpoint),
      should_recover: _ => false,
      retired: gone.map(filter => Text(filter.name)),
    ) catch Refusal(refusal) {
      expect refusal.reason is :rerouted_events and Record.get() == History {}
      return :refused(refusal.name)
    }

    state = Record.get().last?.snapshots.last()?.state else panic("the run has finished")
    :count(total) = state.value else panic("the last stage counts")
    :counted(total)
  }
}

test "a filter can be moved after a stop, and not while saved events are on their way past it" {
  (from, to) = each(("enrich", "orders"), ("orders", "enrich"))
  (filter, named) = each((better, "count"), (keep_late, "keep_late"))
  before = [Filter { ..keep_late, inputs: [from] }]
  after = [Filter { ..filter, inputs: [to] }]
  expect outcome_of(before, :killed, after) == :refused(named)
  expect outcome_of(before, :stopped, after) == :counted(10_000)
}

test "a killed job may change in ways that leave its saved events as many routes" {
  expect outcome_of([keep_late], :killed, [Filter { ..better, copies: 3 }]) == :counted(10_000)
  expect outcome_of([keep_late], :killed, [keep_late, Filter { ..better, is_counted: false }])
    == :counted(10_000)
  expect outcome_of([keep_late], :killed, [Filter { ..keep_late, inputs: ["enrich", "partner"] }])
    == :counted(10_100)
}

test "two routes in place of one are refused" {
  before = [keep_late, Filter { name: "direct", inputs: ["orders"] }]
  expect outcome_of(before, :killed, [keep_late, better]) == :refused("count")
  expect outcome_of(before, :killed, [keep_late, Filter { ..better, inputs: ["orders"] }])
    == :counted(20_000)
}

test "any other refusal comes first, even of a later stage" {
  saved = checkpoint_of([keep_late, better], :killed)
  pipeline = pipeline_of([Filter { ..keep_late, inputs: ["orders"] }])
  with Record = History {}, Stop = StopSwitch.new() {
    expect barriers.run_from(
      pipeline,
      saved,
      Stop,
      Options {},
      (_, _) => {},
      _ => false,
    ) fails Refusal { name: "better", reason: :missing }
  }
}
