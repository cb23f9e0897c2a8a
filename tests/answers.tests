// Checks the exact answers that README.md's first job gives, with 1,000 orders, 200 of them late.

import barriers { Checkpoint, Pipeline, Refusal, Source, StopSwitch, Supply }

import ./example {
  History, Order, Orders, Record, Step, Stop, after_1000_orders, history_of, late_orders,
  refusal_of, resume,
}

with Record = History {}, Stop = StopSwitch.new()

const orders = Orders { total: 1000 }

test "a job that's stopped at a crash finishes once it's resumed" {
  pipeline = late_orders(orders)
  with Record = History { crash_in: :count(0) } {
    var crashes = List<Text>()
    ending = with Stop = StopSwitch.new() {
      barriers.run_from(
        pipeline,
        none,
        Stop,
        release: Record.note_release,
        should_recover: crash => {
          crashes.push("{crash}")
          Stop.ask()
          true
        },
      )
    }

    expect ending is :stopped and crashes == ["count crashed: bad order"]

    expect history_of(pipeline, Record.get().last_checkpoint()).last_totals() == [200]
  }
}

fn refusal_text(pipeline: Pipeline<Orders, Step>) -> Text? {
  refusal_of(pipeline, after_1000_orders()).map(refusal => "{refusal}")
}

test "a refusal says what has changed" {
  expect refusal_text(late_orders(orders, has_count: false))
    == "can't resume count: the pipeline no longer has it"
  expect refusal_text(late_orders(orders, copies: 3))
    == "can't resume keep_late: its number of copies has changed"
}

test "no bytes aren't a checkpoint" {
  var message = ""
  _ = Checkpoint<Step>.from_bytes([]) catch problem { message = "{problem}" }
  expect message == "the bytes are damaged, or aren't a checkpoint"
}

test "a retired stage that's still there is refused before a source that's missing" {
  var pipeline = Pipeline<Orders, Step>.new()
  partner = pipeline.add_source("partner", orders)
  late = pipeline.add_stage("keep_late", [partner], :keep_late, copies: 2)
  pipeline.add_stage("count", [late], :count(0))
  expect refusal_of(pipeline, after_1000_orders(), ["count"])
    == Refusal { name: "count", reason: :retired_but_present }
}

// `hesitant` gives three empty lists before each page of ten orders.
type Feed = steady | hesitant | idle

Feed is Source {
  fn read(self, position: Size, limit: Size) -> Supply<Order> {
    match self {
      :steady => orders.read(position, limit)
      :hesitant => {
        page = orders.read(position, min(limit, 10))
        if Record.get().read_count % 4 == 0 { page } else { :events([]) }
      }
      :idle => :idle(1h)
    }
  }
}

fn late_orders_of(feeds: [(Text, Feed)]) -> Pipeline<Feed, Step> {
  var pipeline = Pipeline<Feed, Step>.new()
  sources = feeds.map(((name, feed)) => pipeline.add_source(name, feed))
  late = pipeline.add_stage("keep_late", sources, :keep_late, copies: 2)
  pipeline.add_stage("count", [late], :count(0))
  pipeline
}

test "a source may give empty lists of events" {
  expect resume(late_orders_of([("orders", :hesitant)]), none).is_empty()
  expect Record.get().last_totals() == [200] and Record.get().read_count == 4 * 101
}

test "after a stop, only the source that hadn't ended is marked as live and stopped" {
  ending = barriers.run_from(
    late_orders_of([("orders", :steady), ("partner", :idle)]),
    none,
    Stop,
    release: (checkpoint, totals) => {
      Record.note_release(checkpoint, totals)
      if totals == [200] { Stop.ask() }
    },
    should_recover: _ => false,
  )

  last = Checkpoint<Step>.from_bytes(Record.get().last_checkpoint().to_bytes())
  expect ending is :stopped and last.ends_run() and not last.is_final()
  expect last.snapshots.map(part => (part.name, part.is_live_source, part.is_stopped_source)) == [
    ("orders", false, false),
    ("partner", true, true),
    ("keep_late[0]", false, false),
    ("keep_late[1]", false, false),
    ("count", false, false),
  ]
}
