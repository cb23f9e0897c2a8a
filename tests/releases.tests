// Checks what the sources do while a release is slow. Time is simulated, so the figures are exact.
// A release that computes would stop every simulated thread, so test/slow_release.stet has that.

import sim
import tasks

import barriers { Crash, Emitter, Fault, Options, Pipeline, Source, Stage, Supply }

data Span { start: MonotonicTime, end: MonotonicTime }

data History {
  // When each read began, and its position.
  reads: List<(MonotonicTime, Size)> = [],
  event_times: List<MonotonicTime> = [],
  releases: List<Span> = [],
  outputs: List<List<Int>> = [],
  release_start: MonotonicTime? = none,
  has_crashed: Bool = false,
}

locked port Record = History {
  note_read,
  note_event,
  begin_release,
  end_release,
  should_crash,
  get,
}

with Record = History {}

fn History.note_read(edit self, position: Size) { @reads.push((Clock.monotonic(), position)) }

fn History.note_event(edit self) { @event_times.push(Clock.monotonic()) }

fn History.begin_release(edit self) { @release_start = Clock.monotonic() }

fn History.end_release(edit self, output: [Int]) {
  start = @release_start.take() else panic("a release is under way")
  @releases.push(Span { start, end: Clock.monotonic() })
  @outputs.push(copy output)
}

// Returns true once, when a release has lasted this long.
fn History.should_crash(edit self, after: Duration) -> Bool {
  @release_start is some(start)
    and Clock.monotonic() - start >= after
    and not replace(edit @has_crashed, true)
}

fn History.get(self) -> History { self }

fn History.reads_between(self, start: MonotonicTime, end: MonotonicTime) -> Int {
  @reads.count(((time, _)) => start <= time < end)
}

fn History.has_each_once(self, count: Int) -> Bool {
  @outputs.flatten().sorted() == List.filled_by(count, at => at)
}

const read_time = 10ms

// All of its events are there from the start, and each read takes one.
type Backlog { first: Int = 0, count: Int, read_time: Duration = read_time }

Backlog is Source {
  fn read(self, position: Size, _limit: Size) -> Supply<Int> {
    Record.note_read(position)
    if position == @count { return :ended }
    _ = tasks.sleep(@read_time)
    :events([@first + position])
  }
}

// Gives each event as output.
type Echo { delay: Duration = 0s, crashes_after: Duration = forever, events: List<Int> = [] }

Echo is Stage {
  fn process(edit self, event: Int, edit _downstream: Emitter<Int>) {
    if @delay > 0s { _ = tasks.sleep(@delay) }
    if Record.should_crash(@crashes_after) { fail Fault { reason: "planned" } }
    Record.note_event()
    @events.push(event)
  }

  fn take_output(edit self) -> List<Int> { @events.take() }
}

// Runs a job whose releases take the times that `time_of` gives, and returns its crashes.
fn run_stalling(
  sources: [Backlog],
  stage: Echo,
  options: Options,
  time_of: concurrent fn(Int) -> Duration,
) -> List<Crash> {
  sim.set_max_delay(0ms)
  var pipeline = Pipeline<Backlog, Echo>.new(), crashes = List<Crash>()
  streams = sources.map(source => pipeline.add_source("backlog {source.first}", source))
  pipeline.add_stage("echo", streams, stage)

  barriers.run(
    pipeline,
    options,
    (checkpoint, output) => {
      Record.begin_release()
      expect tasks.sleep(time_of(checkpoint.id)) is :woke
      Record.end_release(output)
    },
    crash => {
      crashes.push(crash)
      true
    },
  )

  crashes
}

fn third_takes(time: Duration, id: Int) -> Duration {
  if id == 3 { time } else { 0s }
}

test "no read begins from the limit until a slow release returns, and then reading goes on" {
  options = Options { release_limit: 100ms, max_threads: each(1, 255) }
  crashes = run_stalling([Backlog { count: 400 }], Echo {}, options, id => third_takes(2s, id))

  history = Record.get()
  Span { start, end } = history.releases[2]
  expect history.reads_between(start + read_time, start + 100ms) == 9
  expect history.reads_between(start + 100ms, end) == 0
  expect history.reads_between(end, end + 100ms) == 10
  expect crashes.is_empty() and history.has_each_once(400)
}

test "all that a source has read reaches its stage while the source is held" {
  source = Backlog { count: 600, read_time: 1ms }
  options = Options { release_limit: each(100..105) * 1ms }
  _ = run_stalling([source], Echo {}, options, id => third_takes(2s, id))

  history = Record.get()
  end = history.releases[2].end
  expect history.event_times.count(time => time < end) == history.reads.count(read => read.0 < end)
}

test "releases within the limit hold nobody up" {
  _ = run_stalling([Backlog { count: 400 }], Echo {}, Options {}, _ => 300ms)

  history = Record.get()
  expect history.reads[400].0 - history.reads[0].0 == 400 * read_time
  expect history.has_each_once(400)
}

test "with no limit, reads go on all through a long release" {
  options = Options { release_limit: forever }
  _ = run_stalling([Backlog { count: 600 }], Echo {}, options, id => third_takes(5s, id))

  history = Record.get()
  expect history.reads_between(history.releases[2].start, history.releases[2].end) == 500
  expect history.has_each_once(600)
}

test "a stage that crashes on its backlog while the source is held is recovered afterward" {
  stage = Echo { delay: 60ms, crashes_after: 1s }
  options = Options { release_limit: 100ms, max_threads: each(1, 255) }
  crashes = run_stalling([Backlog { count: 400 }], stage, options, id => { third_takes(2s, id) })

  history = Record.get()
  Span { start, end } = history.releases[2]
  expect crashes.map(crash => (crash.name, crash.checkpoint_id)) == [("echo", 3)]
  expect end - start == 2s and history.releases.count(span => span.end > span.start) == 1
  expect history.reads_between(start + 100ms, end) == 0

  // What was read early in the release is read again.
  expect history.reads.first_where(((time, _)) => time > start) is some((_, position))
    and history.reads.count(read => read.1 == position) == 2
  expect history.has_each_once(400)
}

test "with a limit of zero, a source still gets on, even if every release outlasts the interval" {
  sim.set_max_delay(0ms)
  options = Options { alignment_limit: 0s, max_threads: each(1, 2, 255), release_limit: 0s }
  sources = [Backlog { count: 6, read_time: 0s }, Backlog { first: 6, count: 24 }]
  _ = simulate(only: [], () => run_stalling(sources, Echo { delay: 1ms }, options, _ => 300ms))
  expect Record.get().has_each_once(30)
}

type Refused {}

fn refuse_after(time: Duration) {
  if tasks.sleep(time) is :woke { fail Refused {} }
}

test "a release that fails, or a cancel, ends a run whose source is held" {
  var pipeline = Pipeline<Backlog, Echo>.new()
  _ = pipeline.add_source("backlog", Backlog { count: 400 })

  expect barriers.run(pipeline, Options {}, (_, _) => refuse_after(2s), _ => false) fails Refused {}
  expect tasks.limit_waits(1m, () => {
    barriers.run(pipeline, Options {}, (_, _) => refuse_after(1h), _ => false)
  }) fails tasks.CancelReason.timed_out
}

type Few = Int where 1 <= it <= 3
type Steps = Int where 0 <= it <= 12
type Times = List<Steps> where 1 <= it.size <= 4

test "whatever releases take, sources are held just past the limit, and every event is released" (
  source_count: Few,
  limit: Steps,
  times: Times,
  max_threads: Few,
) {
  options = Options { interval: 30ms, max_threads, release_limit: limit * 5ms }
  sources = List.filled_by(source_count, at => Backlog { first: at * 40, count: 40 })
  crashes = run_stalling(sources, Echo {}, options, id => times[id % times.size].pow(3) * 3ms)

  history = Record.get()
  expect crashes.is_empty() and history.has_each_once(source_count * 40)
  for span in history.releases {
    // A source that was the last to report may begin a read just as the release begins.
    held_from = span.start + max(options.release_limit, 1ms)
    expect history.reads_between(held_from, span.end) == 0
  }

  // A checkpoint has what was read within the interval or the limit, and a read at either end.
  most_reads = max(options.interval, options.release_limit) / read_time + 2
  expect history.outputs.all(output => output.size <= source_count * most_reads)
}
