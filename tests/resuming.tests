// Resumes README.md's first job from its checkpoints.

import sim

import barriers { Mismatch, Options, Pipeline, Refusal, StopSwitch }

import ./example {
  History, Order, Orders, Record, Step, Stop, after_1000_orders, late_orders, refusal_of, resume,
}

with Record = History {}, Stop = StopSwitch.new()

test "with no checkpoint, a run starts from the beginning" {
  _ = resume(late_orders(Orders { total: 1000 }), none)
  expect Record.get().ids()[0] == 1 and Record.get().last_totals() == [200]
}

test "a finished job that's resumed processes nothing, and finishes with the same total" {
  saved = after_1000_orders()
  _ = resume(late_orders(Orders { total: 1000 }), saved)

  history = Record.get()
  expect history.processed_count == 0 and history.last_totals() == [200]
  expect history.ids() == [saved.id + 1] and history.last_checkpoint().is_final()
}

test "a source that had ended is read on, if its feed has grown" {
  _ = resume(late_orders(Orders { total: 1500 }), after_1000_orders())
  expect Record.get().last_totals() == [300]
}

test "a run that's asked to stop before it starts reads nothing, and keeps its total" {
  Stop.ask()
  pipeline = late_orders(Orders { total: each(1000, 1500) })
  ending = barriers.run_from(
    pipeline,
    after_1000_orders(),
    Stop,
    release: Record.note_release,
    should_recover: _ => false,
  )

  expect ending is :stopped
  expect Record.get().read_count == 0 and Record.get().last_totals() == [200]
}

test "a crash before any release goes back to the checkpoint that the run resumed from" {
  sim.set_max_delay(0ms)
  pipeline = late_orders(Orders { total: 1000, read_time: 10ms })
  options = Options { interval: 20ms, batch_size: 16 }
  seventh = with Record = History {} {
    _ = resume(pipeline, none, options: options)
    Record.get().releases[6].0
  }

  with Record = History { crash_at: 5 } {
    crashes = resume(pipeline, seventh, options: options)
    expect crashes.map(crash => (crash.checkpoint_id, crash.streak)) == [(7, 1)]

    history = Record.get()
    expect history.ids() == List.filled_by(history.releases.size, at => 8 + at)
    expect history.last_totals() == [200]
  }
}

test "a new source starts at 0, and a new stage gets only what's emitted from then on" {
  var pipeline = Pipeline<Orders, Step>.new()
  partner = pipeline.add_source("partner", Orders { total: 500 })
  orders = pipeline.add_source("orders", Orders { total: 1500 })
  late = pipeline.add_stage("keep_late", [partner, orders], :keep_late, copies: 2)
  pipeline.add_stage("count", [late], :count(0))
  pipeline.add_stage("all", [orders], :count(0))

  // What's new has to start afresh again if it crashes before it's in any checkpoint.
  with Record = History { crash_at: each(none, 300) } {
    _ = resume(pipeline, after_1000_orders())
    expect Record.get().last_totals() == [400, 500]
  }
}

test "an old stage with a new input gets only what that emits from then on" {
  var pipeline = Pipeline<Orders, Step>.new()
  orders = pipeline.add_source("orders", Orders { total: 1500 })
  late = pipeline.add_stage("keep_late", [orders], :keep_late, copies: 2)
  pipeline.add_stage("count", [orders, late], :count(0))

  _ = resume(pipeline, after_1000_orders())
  expect Record.get().last_totals() == [300 + 500]
}

test "a pipeline that doesn't fit is refused before anything runs" {
  orders = Orders { total: 1500 }
  (pipeline, name, reason) = each(
    (late_orders(orders, has_count: false), "count", Mismatch.missing),
    (late_orders(orders, copies: 3), "keep_late", Mismatch.changed_copies),
    (late_orders(orders, routing: :by_key(Order.minutes)), "keep_late", Mismatch.changed_routing),
    (Pipeline<Orders, Step>.new(), "orders", Mismatch.missing),
  )

  expect refusal_of(pipeline, after_1000_orders()) == Refusal { name, reason }
}
