// Retires parts of README.md's first job, which here also has `all`, a count of every order.

import barriers { Checkpoint, Pipeline, Refusal, StopSwitch }

import ./example {
  History, Orders, Record, Step, Stop, history_of, late_orders, refusal_of, resume,
}

with Record = History {}, Stop = StopSwitch.new()

fn with_all(total: Int, source: Str = "orders") -> Pipeline<Orders, Step> {
  var pipeline = Pipeline<Orders, Step>.new()
  orders = pipeline.add_source(source, Orders { total })
  late = pipeline.add_stage("keep_late", [orders], :keep_late, copies: 2)
  pipeline.add_stage("count", [late], :count(0))
  pipeline.add_stage("all", [orders], :count(0))
  pipeline
}

fn without_all(total: Int) -> Pipeline<Orders, Step> { late_orders(Orders { total }) }

fn after_1000_orders() -> Checkpoint<Step> {
  history = history_of(with_all(1000), none, [])
  expect history.last_totals() == [200, 1000]
  history.last_checkpoint()
}

fn after_retiring_all() -> Checkpoint<Step> {
  history_of(without_all(1500), after_1000_orders(), ["all"]).last_checkpoint()
}

fn expect_parts(history: History, names: [Text]) {
  for (checkpoint, _) in history.releases {
    expect checkpoint.snapshots.map(snapshot => snapshot.name) == names
  }
}

const parts_without_all: List<Text> = ["orders", "keep_late[0]", "keep_late[1]", "count"]

test "a stage that's gone is retired if it's listed, and otherwise missing" {
  saved = after_1000_orders()
  history = history_of(without_all(1500), saved, ["all"])
  expect history.ids()[0] == saved.id + 1 and history.last_totals() == [300]
  expect_parts(history, parts_without_all)

  expect refusal_of(without_all(1500), saved, []) == Refusal { name: "all", reason: :missing }
}

test "a filter is swapped by the name that it was added under, and not by those of its copies" {
  var pipeline = Pipeline<Orders, Step>.new()
  orders = pipeline.add_source("orders", Orders { total: 1500 })
  very_late = pipeline.add_stage("very_late", [orders], :very_late, copies: 3)
  pipeline.add_stage("count", [very_late], :count(0))
  pipeline.add_stage("all", [orders], :count(0))

  saved = after_1000_orders()
  expect history_of(pipeline, saved, ["keep_late"]).last_totals() == [250, 1500]
  expect refusal_of(pipeline, saved, ["keep_late[0]", "keep_late[1]"])
    == Refusal { name: "keep_late", reason: :missing }
}

test "a source is swapped for another, which starts at 0" {
  history = history_of(with_all(500, source: "partner"), after_1000_orders(), ["orders"])
  expect history.last_totals() == [300, 1500]
  expect_parts(history, ["partner", "keep_late[0]", "keep_late[1]", "count", "all"])
}

test "a crash before any release doesn't bring a retired stage back" {
  saved = after_1000_orders()
  with Record = History { crash_in: :count(250) } {
    crashes = resume(without_all(1500), saved, ["all"])
    expect crashes.map(crash => (crash.name, crash.checkpoint_id)) == [("count", saved.id)]
    expect Record.get().last_totals() == [300]
    expect_parts(Record.get(), parts_without_all)
  }
}

test "a listed name is ignored if the checkpoint doesn't have it, or if there's no checkpoint" {
  expect history_of(without_all(2000), after_retiring_all(), ["all"]).last_totals() == [400]
  expect history_of(without_all(1000), none, ["all"]).last_totals() == [200]
}

test "a listed name that's still in the pipeline is refused, with or without a checkpoint" {
  saved: Checkpoint<Step>? = each(after_1000_orders(), none)
  name: Text = each("all", "keep_late", "orders")
  expect refusal_of(with_all(1500), saved, [name]) == Refusal { name, reason: :retired_but_present }
}

test "a retired name can be used again, for something that starts as new" {
  expect history_of(with_all(2000), after_retiring_all(), []).last_totals() == [400, 500]
}

test "listing a name twice doesn't excuse another that's missing" {
  pipeline = late_orders(Orders { total: 1500 }, has_count: false)
  expect refusal_of(pipeline, after_1000_orders(), ["all", "all"])
    == Refusal { name: "count", reason: :missing }
}
