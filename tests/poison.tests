// Checks the streaks of a stage that has several sources, one of which is slow to replay. Time is
// simulated, so the figures are exact.

import sim
import tasks

import barriers { Crash, Emitter, Fault, Options, Pipeline, Source, Stage, Stream, Supply }

import ./drawn { Millis, UpTo, limit_of }

data Order { feed: Int, number: Int }

// What a recovery doesn't undo.
locked port World = Outside { wait_for_page, is_first_time }

type Outside { next_pages: Map<Int, MonotonicTime> = Map(), seen: Set<Order> = Set() }

// Returns how long a feed has to wait for its next page. If that's none, it has been given one.
fn Outside.wait_for_page(edit self, feed: Int, gap: Duration) -> Duration? {
  now = Clock.monotonic()
  if @next_pages.get(feed) is some(time) and now < time { return time - now }
  @next_pages[feed] = now + gap
  none
}

fn Outside.is_first_time(edit self, order: Order) -> Bool { @seen.add(order) }

with World = Outside {}

// Gives a page of orders at most once in each gap, even when it's replayed.
data Feed { id: Int, page: Int, gap: Duration }

Feed is Source {
  fn read(self, position: Size, limit: Size) -> Supply<Order> {
    if World.wait_for_page(@id, @gap) is some(time) { return :idle(time) }
    :events(List.filled_by(min(@page, limit), at => Order { feed: @id, number: position + at + 1 }))
  }
}

const app = Feed { id: 0, page: 1, gap: 1ms }
const partner = Feed { id: 1, page: 10, gap: 500ms }
const idle = Feed { id: 2, page: 0, gap: forever }

// Passes its orders on. It always crashes at `poison`, and just once at each of `hiccups`.
data Step { poison: Order? = none, hiccups: List<Order> = [], delay: Duration = 0s }

Step is Stage {
  fn process(edit self, order: Order, edit downstream: Emitter<Order>) {
    if @delay > 0s { _ = tasks.sleep(@delay) }
    if order == @poison or (@hiccups.has(order) and World.is_first_time(order)) {
      fail Fault { reason: "planned" }
    }

    downstream.emit(order)
  }

  fn take_output(edit self) -> List<Int> { [] }
}

fn counting(feeds: [Feed], count: Step, is_merged: Bool) -> Pipeline<Feed, Step> {
  var pipeline = Pipeline<Feed, Step>.new()
  var inputs = feeds.map(feed => pipeline.add_source("feed {feed.id}", feed))
  if is_merged { inputs = [pipeline.add_stage("merge", inputs, Step {})] }
  pipeline.add_stage("count", inputs, count)
  pipeline
}

// Returns the streaks of a job whose caller allows three, and gives up after `most` in any case.
fn streaks_of(
  pipeline: Pipeline<Feed, Step>,
  most: Int,
  options: Options = Options {},
) -> List<Int> {
  sim.set_max_delay(0ms)
  var streaks = List<Int>()
  expect barriers.run(
    pipeline,
    options,
    (_, _) => {},
    crash => {
      streaks.push(crash.streak)
      crash.streak <= 3 and streaks.size < most
    },
  ) fails Crash { name: "count", .. }

  streaks
}

test "an order that always crashes builds a streak, even while another feed keeps the stage going" {
  feeds: List<Feed> = each([partner], [app, partner], [partner, app])
  count = Step { poison: Order { feed: partner.id, number: 15 } }
  expect streaks_of(counting(feeds, count, is_merged: each(false, true)), 8) == [1, 2, 3, 4]
}

test "crashes that the job gets past each have a streak of 1, even beside an idle feed" {
  feeds: List<Feed> = each([app, partner], [app, partner, idle])
  count = Step { hiccups: [15, 45, 75, 105, 135].map(number => Order { feed: partner.id, number }) }
  expect streaks_of(counting(feeds, count, is_merged: each(false, true)), 5) == [1, 1, 1, 1, 1]
}

test "a crash in between, which the job gets past, doesn't end such a streak" {
  poison = Order { feed: partner.id, number: 15 }
  count = Step { poison, hiccups: [Order { feed: app.id, number: 1100 }] }
  expect streaks_of(counting([app, partner], count, is_merged: false), 8) == [1, 2, 1, 3, 4]
}

test "crashes that each come just after a feed has given the same page count, if it's upstream" {
  var pipeline = Pipeline<Feed, Step>.new()
  feeds = [app, Feed { ..partner, gap: 250ms }].map(feed => pipeline.add_source("{feed.id}", feed))
  count = Step { hiccups: [260, 460, 650].map(number => Order { feed: app.id, number }) }
  (input_count, streaks) = each((2, [1, 2, 3]), (1, [1, 1, 1]))
  pipeline.add_stage("count", feeds[..input_count], count)
  expect streaks_of(pipeline, 3) == streaks
}

type Few = UpTo<3>

// A feed may reach `count` through a relay of its own, with this many copies.
data Branch { page: Few, gap: Few, is_slow: Bool, relay_copies: Few? }
type Branches = List<Branch> where 2 <= it.size <= 3

data Job { branches: Branches, is_merged: Bool, delay: Millis<3>, alignment_limit: Millis<3>? }

fn Job.pipeline(self, poison: Order) -> Pipeline<Feed, Step> {
  var pipeline = Pipeline<Feed, Step>.new(), inputs = List<Stream>()
  for id, branch in @branches {
    gap = branch.gap * if branch.is_slow { 30ms } else { 2ms }
    var stream = pipeline.add_source("feed {id}", Feed { id, page: branch.page, gap })
    if branch.relay_copies is some(copies) {
      stream = pipeline.add_stage("relay {id}", [stream], Step {}, copies)
    }

    inputs.push(stream)
  }

  if @is_merged { inputs = [pipeline.add_stage("merge", inputs, Step {})] }
  pipeline.add_stage("count", inputs, Step { poison, delay: @delay * 1ms })
  pipeline
}

fn Job.options(self) -> Options {
  Options {
    interval: 10ms,
    alignment_limit: limit_of(@alignment_limit),
    channel_capacity: 6,
    batch_size: 3,
  }
}

test "in any job, a caller who allows three crashes gives up on an order that always crashes" (
  job: Job,
  feed: Few,
  number: Few,
) {
  poison = Order { feed: feed % job.branches.size, number: number * 4 }

  // A streak may begin again each time that a checkpoint gets closer to the order.
  expect streaks_of(job.pipeline(poison), 40, job.options()).last() == 4
}

test "a stage that gets past its crashes has no streak, even while it works off one long backlog" {
  var pipeline = Pipeline<Feed, Step>.new()
  history = pipeline.add_source("history", Feed { id: 3, page: 16, gap: 0s })
  hiccups = [400, 800, 1200, 1600, 2000].map(number => Order { feed: 3, number })
  pipeline.add_stage("count", [history], Step { hiccups, delay: 1ms })
  expect streaks_of(pipeline, 5, Options { batch_size: 16 }) == [1, 1, 1, 1, 1]
}
