// A delivery app's made-up orders, and a pipeline that counts the late ones in each zone.

import random

import barriers { Emitter, Fault, Pipeline, Source, Stage, Supply }

pub const feeds = ["app", "web"]

pub type Zone = airport | campus | downtown | harbor | hills | market

pub data Order { zone: Zone, promised_minutes: u8, actual_minutes: u8 }

// An order depends only on its feed and its number, which is what makes a feed replayable.
pub fn made_up_order(feed: Int, number: Int) -> Order {
  var rng = random.new(number * feeds.size + feed)
  zone = rng.below(Zone.all.size)
  Order {
    zone: Zone.all[zone],
    promised_minutes: 40,
    actual_minutes: u8(15 + rng.below(28 + 2 * zone)),
  }
}

pub data Feed {
  id: Int,
  order_count: Int,
  opened: MonotonicTime,
  // The time between two orders. If it's zero, they're all there from the start.
  pace: Duration,
}

pub Feed is Source {
  fn read(self, position: Size, limit: Size) -> Supply<Order> {
    if position == @order_count { return :ended }

    placed = if @pace == 0s { @order_count } else { (Clock.monotonic() - @opened) / @pace }
    count = min(limit, min(placed, @order_count) - position)
    if count == 0 { return :idle(1ms) }
    :events(List.filled_by(count, at => made_up_order(@id, position + at)))
  }
}

pub data LateCount { zone: Zone, count: Int }

// The stages of a pipeline have one type, with a case for each kind.
pub type Step =
  // Passes on the late orders. It crashes at one checkpoint in this many, if there's a number.
  | keep_late(Int?)
  // Counts orders, with a place for each zone.
  | count(List<Int>)

pub Step is Stage {
  fn process(edit self, order: Order, edit downstream: Emitter<Order>) {
    match edit self {
      :keep_late(_) => if order.actual_minutes > order.promised_minutes { downstream.emit(order) }
      :count(counts) => counts[Int(order.zone)] += 1
    }
  }

  fn take_output(edit self) -> List<LateCount> {
    match self {
      :keep_late(crash_odds) => {
        if crash_odds is some(odds) and Random.below(odds) == 0 {
          fail Fault { reason: "bad luck" }
        }

        []
      }
      :count(counts) => Zone.all
        .map(zone => LateCount { zone, count: counts[Int(zone)] })
        .filter(late => late.count > 0)
    }
  }
}

fn zone_key(order: Order) -> Int { Int(order.zone) }

pub fn late_orders(orders_per_feed: Int, pace: Duration, crash_odds: Int?) -> Pipeline<Feed, Step> {
  var pipeline = Pipeline<Feed, Step>.new()
  opened = Clock.monotonic()
  orders = List.filled_by(feeds.size, id => {
    pipeline.add_source(feeds[id], Feed { id, order_count: orders_per_feed, opened, pace })
  })

  late = pipeline.add_stage("keep_late", orders, :keep_late(crash_odds), copies: 2)
  zeros = List.filled(Zone.all.size, 0)
  pipeline.add_stage("count", [late], :count(zeros), copies: 2, routing: :by_key(zone_key))
  pipeline
}

// Returns what the pipeline should count for each zone, with no threads or checkpoints.
pub fn count_plainly(orders_per_feed: Int) -> List<Int> {
  var counts = List.filled(Zone.all.size, 0)
  for feed in 0..feeds.size {
    for number in 0..orders_per_feed {
      order = made_up_order(feed, number)
      if order.actual_minutes > order.promised_minutes { counts[Int(order.zone)] += 1 }
    }
  }

  counts
}

// Returns the count for each zone in a checkpoint's output.
pub fn by_zone(output: [LateCount]) -> List<Int> {
  Zone.all.map(zone => output.sum(late => if late.zone == zone { late.count } else { 0 }))
}
