// Checks what makes a streak of crashes grow, and what ends one. Time is simulated, so the figures
// are exact.

import sim
import tasks

import barriers { Crash, Emitter, Fault, Options, Pipeline, Source, Stage, Stream, Supply }

import ./drawn { Millis, Settings, UpTo, limit_of }
import ./helpers {
  CrashPlan, Crashes, Probe, Range, ReleaseLog, Releases, numbers, released, run_with_crashes,
  small,
}

with Releases = ReleaseLog {}, Crashes = CrashPlan {}, World = Outside {}

// Returns a job's crashes, up to the one after which `should_recover` gives up. That's given all of
// them so far.
fn crashes_of<S: Stage, In: Source of S.Event>(
  pipeline: Pipeline<In, S>,
  options: Options,
  should_recover: fn([Crash]) -> Bool,
) -> List<Crash> {
  sim.set_max_delay(0ms)
  var crashes = List<Crash>()
  expect barriers.run(
    pipeline,
    options,
    (_, _) => {},
    crash => {
      crashes.push(crash)
      should_recover(crashes)
    },
  ) fails Crash { .. }

  crashes
}

// Getting further ends a streak, and an event that always crashes doesn't let a job do so.

test "a streak starts again once the stage has got further" {
  sim.set_max_delay(0ms)
  var pipeline = Pipeline<Range, Probe>.new()
  _ = pipeline.add_source("source", Range { first: 0, end: 100, delay: 3ms })
  expect run_with_crashes(pipeline, small, [1, 2, 3, 40]).map(crash => crash.streak) == [1, 2, 3, 1]
}

test "each source and stage has a streak of its own" {
  sim.set_max_delay(0ms)
  var pipeline = Pipeline<Range, Probe>.new()
  source = pipeline.add_source("source", Range { first: 0, end: 10, delay: 3ms })
  pipeline.add_stage("stage", [source], Probe { delay: 1ms })

  crashes = run_with_crashes(pipeline, small, [1, 4, 5, 8])
  expect crashes.map(crash => crash.name) == ["source", "stage", "source", "stage"]
  expect crashes.map(crash => crash.streak) == [1, 1, 2, 2]
}

test "a caller can give up on an event that always crashes its stage" {
  var pipeline = Pipeline<Range, Probe>.new()
  source = pipeline.add_source("source", Range { first: 0, end: 30 })
  pipeline.add_stage("fussy", [source], Probe { collects: true, delay: 4ms, poison: 20 })

  // Checkpoints are so frequent that some complete between the crashes.
  options = Options { ..small, interval: 1us, alignment_limit: 0s }
  expect barriers.run(pipeline, options, Releases.add, crash => crash.streak < 3) fails Crash {
    name: "fussy",
    reason: "poison",
    streak: 3,
    ..,
  }

  expect released().size <= 20 and released() == numbers(0, released().size)
}

test "a caller can give up on such an event in a stage's second input" {
  var pipeline = Pipeline<Range, Probe>.new()
  good = pipeline.add_source("good", Range { first: 1000, end: 2000 })
  bad = pipeline.add_source("bad", Range { first: 0, end: 30 })

  // A batch outlasts the interval, so a checkpoint completes between any two.
  pipeline.add_stage("fussy", [good, bad], Probe { delay: 15ms, poison: 1 })

  crashes = crashes_of(pipeline, small, so_far => so_far.size < 5)
  expect crashes.map(crash => crash.streak) == [1, 2, 3, 4, 5] and crashes[4].reason == "poison"
}

// Every source goes on for far longer than the test, and the poison is among the first events of
// one.
test "wherever a poison event is, the job soon stops getting further, and the streak grows" (
  settings: Settings<6, 9>,
  relay_delay: Millis<9>,
  fussy_delay: Millis<9>,
  source_count: UpTo<6>,
  bad_source: UpTo<6>,
  position: UpTo<6>,
  is_relayed: Bool,
) {
  var pipeline = Pipeline<Range, Probe>.new()
  var inputs = List.filled_by(source_count, at => {
    pipeline.add_source("source {at}", Range { first: at * 100_000, end: (at + 1) * 100_000 })
  })

  if is_relayed {
    inputs = [pipeline.add_stage("relay", inputs, Probe { delay: relay_delay * 3ms })]
  }

  poison = bad_source % source_count * 100_000 + position
  pipeline.add_stage("fussy", inputs, Probe { delay: fussy_delay * 3ms + 1ms, poison })

  // Fewer than 100 events can be ahead of the poison, and each can end only one streak.
  var crash_count = 0
  expect barriers.run(pipeline, settings.options(5ms, small), Releases.add, crash => {
    crash_count += 1
    crash.streak < 3 and crash_count < 200
  }) fails Crash { name: "fussy", streak: 3, .. }
}

// That holds even if a stage has several sources, one of which is slow to replay.

data Order { feed: Int, number: Int }

// What a recovery doesn't undo.
locked port World = Outside { wait_for_page, is_first_time }

type Outside { next_pages: Map<Int, MonotonicTime> = Map(), seen: Set<Order> = Set() }

// Returns how long a feed has to wait for its next page. If that's none, it has been given one.
fn Outside.wait_for_page(edit self, feed: Int, gap: Duration) -> Duration? {
  now = Clock.monotonic()
  if @next_pages.get(feed) is some(time) and now < time { return time - now }
  @next_pages[feed] = now + gap
  none
}

fn Outside.is_first_time(edit self, order: Order) -> Bool { @seen.add(order) }

// Gives a page of orders at most once in each gap, even when it's replayed.
data Feed { id: Int, page: Int, gap: Duration }

Feed is Source {
  fn read(self, position: Size, limit: Size) -> Supply<Order> {
    if World.wait_for_page(@id, @gap) is some(time) { return :idle(time) }
    :events(List.filled_by(min(@page, limit), at => Order { feed: @id, number: position + at + 1 }))
  }
}

const app = Feed { id: 0, page: 1, gap: 1ms }
const partner = Feed { id: 1, page: 10, gap: 500ms }
const idle = Feed { id: 2, page: 0, gap: forever }

// Passes its orders on. It always crashes at `poison`, and just once at each of `hiccups`.
data Step { poison: Order? = none, hiccups: List<Order> = [], delay: Duration = 0s }

Step is Stage {
  fn process(edit self, order: Order, edit downstream: Emitter<Order>) {
    if @delay > 0s { _ = tasks.sleep(@delay) }
    if order == @poison or (@hiccups.has(order) and World.is_first_time(order)) {
      fail Fault { reason: "planned" }
    }

    downstream.emit(order)
  }

  fn take_output(edit self) -> List<Int> { [] }
}

fn counting(feeds: [Feed], count: Step, is_merged: Bool) -> Pipeline<Feed, Step> {
  var pipeline = Pipeline<Feed, Step>.new()
  var inputs = feeds.map(feed => pipeline.add_source("feed {feed.id}", feed))
  if is_merged { inputs = [pipeline.add_stage("merge", inputs, Step {})] }
  pipeline.add_stage("count", inputs, count)
  pipeline
}

// Returns the streaks of a job whose caller allows three, and gives up after `most` in any case.
fn streaks_of(
  pipeline: Pipeline<Feed, Step>,
  most: Int,
  options: Options = Options {},
) -> List<Int> {
  crashes = crashes_of(pipeline, options, so_far => {
    so_far.size < most and so_far.all(crash => crash.streak <= 3)
  })

  expect crashes.last()?.name == "count"
  crashes.map(crash => crash.streak)
}

test "an order that always crashes builds a streak, even while another feed keeps the stage going" {
  feeds: List<Feed> = each([partner], [app, partner], [partner, app])
  count = Step { poison: Order { feed: partner.id, number: 15 } }
  expect streaks_of(counting(feeds, count, is_merged: each(false, true)), 8) == [1, 2, 3, 4]
}

test "crashes that the job gets past each have a streak of 1, even beside an idle feed" {
  feeds: List<Feed> = each([app, partner], [app, partner, idle])
  count = Step { hiccups: [15, 45, 75, 105, 135].map(number => Order { feed: partner.id, number }) }
  expect streaks_of(counting(feeds, count, is_merged: each(false, true)), 5) == [1, 1, 1, 1, 1]
}

test "a crash in between, which the job gets past, doesn't end such a streak" {
  poison = Order { feed: partner.id, number: 15 }
  count = Step { poison, hiccups: [Order { feed: app.id, number: 1100 }] }
  expect streaks_of(counting([app, partner], count, is_merged: false), 8) == [1, 2, 1, 3, 4]
}

test "crashes that each come just after a feed has given the same page count, if it's upstream" {
  var pipeline = Pipeline<Feed, Step>.new()
  feeds = [app, Feed { ..partner, gap: 250ms }].map(feed => pipeline.add_source("{feed.id}", feed))
  count = Step { hiccups: [260, 460, 650].map(number => Order { feed: app.id, number }) }
  (input_count, streaks) = each((2, [1, 2, 3]), (1, [1, 1, 1]))
  pipeline.add_stage("count", feeds[..input_count], count)
  expect streaks_of(pipeline, 3) == streaks
}

type Few = UpTo<3>

// A feed may reach `count` through a relay of its own, with this many copies.
data Branch { page: Few, gap: Few, is_slow: Bool, relay_copies: Few? }
type Branches = List<Branch> where 2 <= it.size <= 3

data Job { branches: Branches, is_merged: Bool, delay: Millis<3>, alignment_limit: Millis<3>? }

fn Job.pipeline(self, poison: Order) -> Pipeline<Feed, Step> {
  var pipeline = Pipeline<Feed, Step>.new(), inputs = List<Stream>()
  for id, branch in @branches {
    gap = branch.gap * if branch.is_slow { 30ms } else { 2ms }
    var stream = pipeline.add_source("feed {id}", Feed { id, page: branch.page, gap })
    if branch.relay_copies is some(copies) {
      stream = pipeline.add_stage("relay {id}", [stream], Step {}, copies)
    }

    inputs.push(stream)
  }

  if @is_merged { inputs = [pipeline.add_stage("merge", inputs, Step {})] }
  pipeline.add_stage("count", inputs, Step { poison, delay: @delay * 1ms })
  pipeline
}

fn Job.options(self) -> Options {
  Options {
    interval: 10ms,
    alignment_limit: limit_of(@alignment_limit),
    channel_capacity: 6,
    batch_size: 3,
  }
}

test "in any job, a caller who allows three crashes gives up on an order that always crashes" (
  job: Job,
  feed: Few,
  number: Few,
) {
  poison = Order { feed: feed % job.branches.size, number: number * 4 }

  // A streak may begin again each time that a checkpoint gets closer to the order.
  expect streaks_of(job.pipeline(poison), 40, job.options()).last() == 4
}

test "a stage that gets past its crashes has no streak, even while it works off one long backlog" {
  var pipeline = Pipeline<Feed, Step>.new()
  history = pipeline.add_source("history", Feed { id: 3, page: 16, gap: 0s })
  hiccups = [400, 800, 1200, 1600, 2000].map(number => Order { feed: 3, number })
  pipeline.add_stage("count", [history], Step { hiccups, delay: 1ms })
  expect streaks_of(pipeline, 5, Options { batch_size: 16 }) == [1, 1, 1, 1, 1]
}

// A calm spell ends a streak too.

locked port Recoveries = RecoveryLog { add, count, time_since_last }

type RecoveryLog { total: Size = 0, last: MonotonicTime }

fn RecoveryLog.add(edit self) {
  @total += 1
  @last = Clock.monotonic()
}

fn RecoveryLog.count(self) -> Size { @total }

fn RecoveryLog.time_since_last(self) -> Duration { Clock.monotonic() - @last }

// Has its events at once, and is then idle. After each number of recoveries, it fails when the time
// at that index has passed, if there is one.
type Flaky { event_count: Size = 0, fails_after: List<Duration> = [] }

Flaky is Source {
  fn read(self, position: Size, _limit: Size) -> Supply<Int> {
    if position < @event_count { return :events([position]) }

    time = @fails_after.get(Recoveries.count()) else forever
    if Recoveries.time_since_last() >= time { fail Fault { reason: "lost its connection" } }
    :idle(time - Recoveries.time_since_last())
  }
}

// Returns the streaks of a job's first crashes. It sleeps for `backoff` before each recovery.
fn streaks_of_flaky(
  feeds: [Flaky],
  options: Options,
  crash_count: Int,
  stage: Probe = Probe { poison: 0 },
  backoff: Duration = 0s,
) -> List<Int> {
  var pipeline = Pipeline<Flaky, Probe>.new()
  streams = List.filled_by(feeds.size, at => pipeline.add_source("feed {at}", feeds[at]))
  pipeline.add_stage("fussy", streams, stage)

  with Recoveries = RecoveryLog { last: Clock.monotonic() } {
    crashes = crashes_of(pipeline, options, so_far => {
      _ = tasks.sleep(backoff)
      Recoveries.add()
      so_far.size < crash_count
    })

    crashes.map(crash => crash.streak)
  }
}

fn failing_every(time: Duration) -> Flaky { Flaky { fails_after: List.filled(5, time) } }

test "an idle source's streak ends after a calm minute" {
  expect streaks_of_flaky([failing_every(65s)], Options {}, 5) == [1, 1, 1, 1, 1]
}

test "it grows if the calm spells are shorter, or if crashes are never forgotten" {
  expect streaks_of_flaky([failing_every(55s)], Options {}, 5) == [1, 2, 3, 4, 5]

  options = Options { forget_crashes_after: forever }
  expect streaks_of_flaky([failing_every(65s)], options, 5) == [1, 2, 3, 4, 5]
}

test "the time that should_recover takes is no calm spell" {
  expect streaks_of_flaky([Flaky { event_count: 1 }], Options {}, 4, backoff: 2m) == [1, 2, 3, 4]
  expect streaks_of_flaky([failing_every(1s)], Options {}, 4, backoff: 2m) == [1, 2, 3, 4]
}

test "nor is the time that a stage takes to crash" {
  expect streaks_of_flaky([Flaky { event_count: 1 }], Options {}, 4, Probe { delay: 2m, poison: 0 })
    == [1, 2, 3, 4]
}

test "nor is a checkpoint that began early and completed late" {
  // After the recovery, one event holds up the first checkpoint for two minutes, and the other
  // holds up the second until the crash.
  feeds = [Flaky { event_count: 2 }, Flaky { fails_after: [0s, 3m] }]
  options = Options { interval: 10s }
  expect streaks_of_flaky(feeds, options, 2, Probe { delay: 2m }) == [1, 2]
}

type Steps = Int where 0 <= it <= 8

// Which of two sources fails next. It does so halfway through the interval that follows this many.
data Outage { is_first: Bool, intervals: Steps }
type Outages = List<Outage> where 1 <= it.size <= 8

test "with no progress, a streak counts a node's crashes since the job's last calm spell" (
  outages: Outages,
  forget_after: Steps?,
  backoff: Steps,
) {
  forget_crashes_after = forget_after.map(steps => (steps + 1) * 5s) else forever
  feeds = [true, false].map(is_first => Flaky {
    fails_after: outages.map(outage => {
      if outage.is_first == is_first { outage.intervals * 10s + 5s } else { forever }
    }),
  })

  var expected = List<Int>(), since_calm = List<Bool>()
  for outage in outages {
    if outage.intervals * 10s >= forget_crashes_after { since_calm.clear() }
    since_calm.push(outage.is_first)
    expected.push(since_calm.count(is_first => is_first == outage.is_first))
  }

  options = Options { interval: 10s, forget_crashes_after }
  expect streaks_of_flaky(feeds, options, outages.size, backoff: backoff * 10s) == expected
}
