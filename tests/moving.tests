// Resumes a job whose stages have been moved to other inputs, after a kill or a stop.

import sim

import barriers { Checkpoint, Options, Pipeline, Refusal, StopSwitch, Stream }

import ./example { History, Orders, Record, Step, Stop, refusal_of }
import ./helpers { Killed }

with Record = History {}, Stop = StopSwitch.new()

data Filter { name: Str, inputs: List<Str>, copies: Int = 2, is_counted: Bool = true }

const keep_late = Filter { name: "keep_late", inputs: ["enrich"] }
const better = Filter { ..keep_late, name: "better" }

// `enrich` reads `orders`, and `count` reads the filters. `partner` is added if one of them reads
// it.
fn pipeline_of(filters: [Filter]) -> Pipeline<Orders, Step> {
  var pipeline = Pipeline<Orders, Step>.new(), streams = Map<Text, Stream>()
  orders = pipeline.add_source("orders", Orders { total: 50_000 })
  streams["orders"] = orders
  streams["enrich"] = pipeline.add_stage("enrich", [orders], :enrich)
  if filters.any(filter => filter.inputs.has("partner")) {
    streams["partner"] = pipeline.add_source("partner", Orders { total: 500 })
  }

  var counted = List<Stream>()
  for filter in filters {
    inputs = filter.inputs.map(name => streams.get(name) else panic("it has been added"))
    stream = pipeline.add_stage(filter.name, inputs, :keep_late, filter.copies)
    if filter.is_counted { counted.push(stream) }
  }

  pipeline.add_stage("count", counted, :count(0))
  pipeline
}

type Fate = killed | stopped

// Returns the last checkpoint of a job that's killed, or asked to stop, at its third.
fn checkpoint_of(filters: [Filter], fate: Fate) -> Checkpoint<Step> {
  sim.set_max_delay(0ms)
  with Record = History {}, Stop = StopSwitch.new() {
    _ = barriers.run_from(
      pipeline_of(filters),
      none,
      Stop,
      Options {},
      (checkpoint, totals) => {
        Record.note_release(checkpoint, totals)
        if checkpoint.id < 3 { return }
        if fate is :killed { fail Killed {} }
        Stop.ask()
      },
      _ => false,
    ) catch Killed(_) {
      :stopped
    }

    saved = Record.get().last_checkpoint()
    expect (saved.snapshots[1].overtaken_count() > 0) == (fate is :killed)
    saved
  }
}

type Outcome = counted(Int) | refused(Text)

// Runs a job with one list of filters, and resumes it with another. Those that are gone are
// retired.
fn outcome_of(before: [Filter], fate: Fate, after: [Filter]) -> Outcome {
  saved = checkpoint_of(before, fate)
  gone = before.filter(filter => not after.any(kept => kept.name == filter.name))

  with Record = History {} {
    if refusal_of(pipeline_of(after), saved, gone.map(filter => Text(filter.name)))
        is some(refusal) {
      expect refusal.reason is :rerouted_events
      return :refused(refusal.name)
    }

    :counted(Record.get().last_totals().sum())
  }
}

test "a filter can be moved after a stop, and not while saved events are on their way past it" {
  (from, to) = each(("enrich", "orders"), ("orders", "enrich"))
  (filter, named) = each((better, "count"), (keep_late, "keep_late"))
  before = [Filter { ..keep_late, inputs: [from] }]
  after = [Filter { ..filter, inputs: [to] }]
  expect outcome_of(before, :killed, after) == :refused(named)
  expect outcome_of(before, :stopped, after) == :counted(10_000)
}

test "a killed job may change in ways that leave its saved events as many routes" {
  expect outcome_of([keep_late], :killed, [Filter { ..better, copies: 3 }]) == :counted(10_000)
  expect outcome_of([keep_late], :killed, [keep_late, Filter { ..better, is_counted: false }])
    == :counted(10_000)
  expect outcome_of([keep_late], :killed, [Filter { ..keep_late, inputs: ["enrich", "partner"] }])
    == :counted(10_100)
}

test "two routes in place of one are refused" {
  before = [keep_late, Filter { name: "direct", inputs: ["orders"] }]
  expect outcome_of(before, :killed, [keep_late, better]) == :refused("count")
  expect outcome_of(before, :killed, [keep_late, Filter { ..better, inputs: ["orders"] }])
    == :counted(20_000)
}

test "any other refusal comes first, even of a later stage" {
  saved = checkpoint_of([keep_late, better], :killed)
  pipeline = pipeline_of([Filter { ..keep_late, inputs: ["orders"] }])
  expect refusal_of(pipeline, saved) == Refusal { name: "better", reason: :missing }
}
