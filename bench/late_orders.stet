// Times a live count of late orders by zone and by customer, with the default options. Pass `calm`
// for a run with no crash, `crashing` for one with five, or nothing for both. `plain` prints the
// answer that they should give.

import random

import barriers { Checkpoint, Emitter, Pipeline, Source, Stage, Supply }

const feed_count = 2
const orders_per_feed = 150_000_000
const zone_count = 200
const customer_count = 1_000_000
const orders_between_crashes = feed_count * orders_per_feed / 6

data Order { number: Int, customer: u32, zone: u8, promised_minutes: u8, actual_minutes: u8 }

fn made_up_order(number: Int) -> Order {
  var rng = random.new(number)
  Order {
    number,
    customer: u32(rng.below(customer_count)),
    zone: u8(rng.below(zone_count)),
    promised_minutes: 40,
    actual_minutes: u8(17 + rng.below(30)),
  }
}

fn Order.is_late(self) -> Bool { @actual_minutes > @promised_minutes }

type Feed { id: Int }

Feed is Source {
  fn read(self, position: Size, limit: Size) -> Supply<Order> {
    if position == orders_per_feed { return :ended }
    count = min(limit, orders_per_feed - position)
    :events(List.filled_by(count, at => made_up_order((position + at) * feed_count + @id)))
  }
}

// `keep_late` holds whether it crashes.
type Step = keep_late(Bool) | by_zone(Map<Int, Int>) | by_customer(Map<Int, Int>)

data ZoneCount { zone: Int, count: Int }

Step is Stage {
  fn process(edit self, order: Order, edit downstream: Emitter<Order>) {
    match edit self {
      :keep_late(crashes) => {
        if crashes and order.number % orders_between_crashes == 0 { crash_once(order.number) }
        if order.is_late() { downstream.emit(order) }
      }
      :by_zone(counts) => counts.increment(order.zone)
      :by_customer(counts) => counts.increment(order.customer)
    }
  }

  fn take_output(edit self) -> List<ZoneCount> {
    if self is :by_zone(counts) {
      counts.map((zone, count) => ZoneCount { zone, count })
    } else {
      []
    }
  }
}

fn crash_once(number: Int) {
  if number > 0 and Results.is_first_try(number) { panic("a planned crash") }
}

// A checksum is the sum of the late orders' zones or customers.
data Answer { late_count: Int = 0, zone_checksum: Int = 0, customer_checksum: Int = 0 }

Answer is Shown {
  fn text(self) -> Text {
    "{@late_count.with_commas()} late, checksums {@zone_checksum} and {@customer_checksum}"
  }
}

locked port Results = Record { is_first_try, note, text }

type Record { tried: Set<Int> = Set(), pauses: List<Duration> = [], answer: Answer = Answer {} }

fn Record.is_first_try(edit self, number: Int) -> Bool { @tried.add(number) }

fn Record.note(edit self, pause: Duration, answer: Answer) {
  @pauses.push(pause)
  @answer = answer
}

fn Record.text(self) -> Text {
  pauses = @pauses.sorted()
  longest = pauses[pauses.size - 1]
  "longest pause {longest}, median {pauses[pauses.size / 2]}, {@tried.size} crashes\n  {@answer}"
}

fn release(checkpoint: Checkpoint<Step>, zones: [ZoneCount]) {
  var answer = Answer {}
  if checkpoint.is_final() {
    for snapshot in checkpoint.snapshots {
      if snapshot.state is :by_customer(counts) {
        for customer, count in counts { answer.customer_checksum += customer * count }
      }
    }
  }

  answer.late_count = zones.sum(each => each.count)
  answer.zone_checksum = zones.sum(each => each.zone * each.count)
  Results.note(checkpoint.snapshots.map(snapshot => snapshot.pause).max() else 0s, answer)
}

fn count_plainly() -> Answer {
  var answer = Answer {}
  for number in 0..feed_count * orders_per_feed {
    order = made_up_order(number)
    if not order.is_late() { continue }
    answer.late_count += 1
    answer.zone_checksum += order.zone
    answer.customer_checksum += order.customer
  }

  answer
}

fn zone_of(order: Order) -> Int { order.zone }
fn customer_of(order: Order) -> Int { order.customer }

fn measure(title: Str, crashes: Bool) {
  var pipeline = Pipeline<Feed, Step>.new()
  orders = List.filled_by(feed_count, id => pipeline.add_source("feed {id}", Feed { id }))
  late = pipeline.add_stage("keep_late", orders, :keep_late(crashes), copies: 2)
  pipeline.add_stage("by_zone", [late], :by_zone(Map()), 2, :by_key(zone_of))
  pipeline.add_stage("by_customer", [late], :by_customer(Map()), 2, :by_key(customer_of))

  with Results = Record {} {
    start = Clock.monotonic()
    barriers.run(pipeline, release: release, should_recover: _ => true)
    Console.print("{title}: {Clock.monotonic() - start}, {Results.text()}")
  }
}

fn main() {
  args = Env.args()
  if args.is_empty() or args[0] == "calm" { measure("calm", false) }
  if args.is_empty() or args[0] == "crashing" { measure("crashing", true) }
  if not args.is_empty() and args[0] == "plain" { Console.print("  {count_plainly()}") }
}
