// A pipeline whose events are all different, so that one that's lost or repeated can be seen.

import bytes { Bytes }
import sim
import tasks

import barriers { Checkpoint, Crash, Emitter, Fault, Options, Pipeline, Source, Stage, Supply }

// Counts the calls of all sources and stages, and says which of them crash.
pub locked port Crashes = CrashPlan { next_crash, calls_so_far }

pub data CrashPlan { calls: List<Int> = [], call_count: Int = 0 }

fn CrashPlan.next_crash(edit self) -> Int? {
  @call_count += 1
  if @calls.has(@call_count) { @call_count } else { none }
}

fn CrashPlan.calls_so_far(self) -> Int { @call_count }

fn crash_if_due() {
  call = Crashes.next_crash() else return
  if call % 2 == 0 { panic("planned panic") }
  fail Fault { reason: "planned fault" }
}

// The numbers from `first` up to `end`. Any read may be a planned crash.
pub data Range { first: Int, end: Int, delay: Duration = 0s }

pub Range is Source {
  fn read(self, position: Size, limit: Size) -> Supply<Int> {
    crash_if_due()
    next = @first + position
    if next == @end { return :ended }
    if @delay > 0s { _ = tasks.sleep(@delay) }
    :events(List.filled_by(min(limit, @end - next), at => next + at))
  }
}

// Passes its events on. One that collects also remembers them, and gives each as output once.
pub data Probe is Bytes {
  collects: Bool = false,
  delay: Duration = 0s,
  // How many times it emits each event.
  repeats: Int = 1,
  poison: Int? = none,
  seen: List<Int> = [],
  handed_over: Size = 0,
}

pub Probe is Stage {
  fn process(edit self, event: Int, edit downstream: Emitter<Int>) {
    // Like careless code, this loses its event if it's canceled.
    if @delay > 0s and tasks.sleep(@delay) is not :woke { return }
    if @collects { @seen.push(event) }
    for _ in 0..@repeats { downstream.emit(event) }
    if event == @poison { fail Fault { reason: "poison" } }
    crash_if_due()
  }

  fn take_output(edit self) -> List<Int> {
    from = replace(edit @handed_over, @seen.size)
    crash_if_due()
    copy @seen[from..]
  }
}

pub data Release { checkpoint: Checkpoint<Probe>, output: List<Int> }

pub locked port Releases = ReleaseLog { add, all }

pub data ReleaseLog { releases: List<Release> = [] }

fn ReleaseLog.add(edit self, checkpoint: Checkpoint<Probe>, output: [Int]) {
  @releases.push(Release { checkpoint, output })
}

fn ReleaseLog.all(self) -> List<Release> { @releases }

pub fn released() -> List<Int> { Releases.all().flat_map(release => release.output) }

// Returns the most events that any released checkpoint saved for one channel.
pub fn most_saved_in_a_channel() -> Int {
  snapshots = Releases.all().flat_map(release => release.checkpoint.snapshots)
  channels = snapshots.flat_map(snapshot => snapshot.overtaken)
  channels.map(batches => batches.sum(batch => batch.size)).max() else 0
}

pub fn numbers(first: Int, end: Int) -> List<Int> { List.filled_by(end - first, at => first + at) }

pub const small = Options {
  interval: 20ms,
  alignment_limit: 5ms,
  channel_capacity: 4,
  batch_size: 2,
}

pub fn itself(event: Int) -> Int { event }

pub fn last_digit(event: Int) -> Int { event % 10 }

// What a release fails with, to stand for the death of its process.
pub data Killed {}

// Has two sources, of the numbers from 0 and from 1000. One reaches the collectors through relays,
// and the other directly, so their markers come at different times.
pub fn two_paths(
  count: Int,
  relay_delay: Duration,
  collect_delay: Duration,
) -> Pipeline<Range, Probe> {
  var pipeline = Pipeline<Range, Probe>.new()
  low = pipeline.add_source("low", Range { first: 0, end: count })
  high = pipeline.add_source("high", Range { first: 1000, end: 1000 + count, delay: 3ms })
  relay = pipeline.add_stage("relay", [low], Probe { delay: relay_delay }, copies: 2)
  collector = Probe { collects: true, delay: collect_delay }
  pipeline.add_stage("collect", [relay, high], collector, copies: 2, routing: :by_key(itself))
  pipeline
}

// Checks the rules of NOTES.md against every checkpoint that a run of `two_paths` has released.
pub fn expect_consistent(options: Options) {
  expect most_saved_in_a_channel() < options.channel_capacity + 2 * options.batch_size

  var output = List<Int>()
  for index, release in Releases.all() {
    snapshots = release.checkpoint.snapshots
    expect release.checkpoint.id == index + 1 and snapshots.size == 6

    var counted = List<Int>(), in_flight = List<Int>()
    for snapshot in snapshots {
      if snapshot.state is some(probe) and probe.collects {
        expect snapshot.position == probe.seen.size
        counted.extend(probe.seen)
      }

      for batch in snapshot.overtaken.flatten() { in_flight.extend(batch.value) }
      if snapshot.alignment.did_overtake or snapshot.overtaken_count() > 0 {
        expect snapshot.alignment.time > options.alignment_limit
      }
    }

    were_read = numbers(0, snapshots[0].position) + numbers(1000, 1000 + snapshots[1].position)
    expect (counted + in_flight).sorted() == were_read

    output.extend(release.output)
    expect output.sorted() == counted.sorted()
  }
}

// Also checks that the run has released all of its events.
pub fn expect_exactly_once(count: Int, options: Options) {
  expect_consistent(options)
  expect released().sorted() == numbers(0, count) + numbers(1000, 1000 + count)
}

// Runs a pipeline that crashes at these calls, and returns the crashes that it recovered from.
pub fn run_with_crashes(
  pipeline: Pipeline<Range, Probe>,
  options: Options,
  calls: [Int],
) -> List<Crash> {
  sim.allow_panics(calls.count(call => call % 2 == 0))
  var crashes = List<Crash>()
  with Crashes = CrashPlan { calls } {
    barriers.run(pipeline, options, Releases.add, crash => {
      expect crash.checkpoint_id == Releases.all().size
      crashes.push(crash)
      true
    })
  }

  crashes
}
