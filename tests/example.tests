// README.md's first job, with a record of all that its runs do.

import bytes { Bytes }
import tasks

import barriers {
  Checkpoint, Crash, Emitter, Fault, Options, Pipeline, Refusal, Routing, Source, Stage, StopSwitch,
  Supply,
}

pub locked port Stop = StopSwitch

pub data History {
  read_count: Int = 0,
  processed_count: Int = 0,
  releases: List<(Checkpoint<Step>, List<Int>)> = [],
  // A stage crashes when it would be the next to process this many in all.
  crash_at: Int? = none,
  // The first stage to get an event while it has this state crashes too.
  crash_in: Step? = none,
}

pub locked port Record = History { note_read, should_crash, note_release, get }

fn History.note_read(edit self) { @read_count += 1 }

fn History.should_crash(edit self, state: Step) -> Bool {
  @processed_count += 1
  if @crash_in == state {
    @crash_in = none
    return true
  }

  @processed_count == @crash_at
}

fn History.note_release(edit self, checkpoint: Checkpoint<Step>, output: [Int]) {
  @releases.push((checkpoint, copy output))
}

fn History.get(self) -> History { self }

pub fn History.ids(self) -> List<Int> { @releases.map(release => release.0.id) }

pub fn History.last_checkpoint(self) -> Checkpoint<Step> { @releases[@releases.size - 1].0 }

pub fn History.last_totals(self) -> List<Int> { @releases[@releases.size - 1].1 }

pub data Order is Bytes { number: Int }

pub fn Order.minutes(self) -> Int { @number % 50 }

pub data Orders { total: Int, read_time: Duration = 0s }

pub Orders is Source {
  fn read(self, position: Size, limit: Size) -> Supply<Order> {
    Record.note_read()
    if position == @total { return :ended }
    if @read_time > 0s { _ = tasks.sleep(@read_time) }
    count = min(limit, @total - position)
    :events(List.filled_by(count, at => Order { number: position + at }))
  }
}

// `enrich` passes every order on, slowly enough to have a backlog.
pub type Step is Bytes = enrich | keep_late | very_late | count(Int)

pub Step is Stage {
  fn process(edit self, order: Order, edit downstream: Emitter<Order>) {
    if Record.should_crash(self) { fail Fault { reason: "bad order" } }
    match edit self {
      :enrich => {
        if order.number % 16 == 0 { _ = tasks.sleep(1ms) }
        downstream.emit(order)
      }
      :keep_late => if order.minutes() >= 40 { downstream.emit(order) }
      :very_late => if order.minutes() >= 45 { downstream.emit(order) }
      :count(total) => total += 1
    }
  }

  fn take_output(edit self) -> List<Int> {
    if self is :count(total) { [total] } else { [] }
  }
}

pub fn late_orders(
  take source: Orders,
  copies: Int = 2,
  routing: Routing<Order> = :evenly,
  has_count: Bool = true,
) -> Pipeline<Orders, Step> {
  var pipeline = Pipeline<Orders, Step>.new()
  orders = pipeline.add_source("orders", source)
  late = pipeline.add_stage("keep_late", [orders], :keep_late, copies, routing)
  if has_count { pipeline.add_stage("count", [late], :count(0)) }
  pipeline
}

// Runs a job until it finishes, and returns the crashes that it recovered from.
pub fn resume<In: Source of Order>(
  pipeline: Pipeline<In, Step>,
  saved: Checkpoint<Step>?,
  retired: [Text] = [],
  options: Options = Options {},
) -> List<Crash> {
  var crashes = List<Crash>()
  ending = barriers.run_from(pipeline, saved, Stop, options, Record.note_release, crash => {
    crashes.push(crash)
    true
  }, retired)

  expect ending is :finished
  crashes
}

// Returns all that a run in which nothing crashes did. It leaves no mark on the caller's Record.
pub fn history_of(
  pipeline: Pipeline<Orders, Step>,
  saved: Checkpoint<Step>?,
  retired: [Text] = [],
) -> History {
  with Record = History {}, Stop = StopSwitch.new() {
    expect resume(pipeline, saved, retired).is_empty()
    Record.get()
  }
}

// Returns why a run is refused, which has to be before it does anything. If it isn't, it has to
// finish with no crash, and the caller's Record has what it did.
pub fn refusal_of(
  pipeline: Pipeline<Orders, Step>,
  saved: Checkpoint<Step>?,
  retired: [Text] = [],
) -> Refusal? {
  crashes = resume(pipeline, saved, retired) catch Refusal(refusal) {
    expect Record.get() == History {}
    return refusal
  }

  expect crashes.is_empty()
  none
}

// Returns the last checkpoint of a job of 1,000 orders, which leaves no mark on the caller's
// Record.
pub fn after_1000_orders() -> Checkpoint<Step> {
  with Record = History {} {
    barriers.run(
      late_orders(Orders { total: 1000 }),
      release: Record.note_release,
      should_recover: _ => false,
    )
    expect Record.get().last_totals() == [200]
    Record.get().last_checkpoint()
  }
}
