// Asks runs to stop. Time is simulated, so the figures are exact.

import sim
import tasks

import barriers {
  Checkpoint, Emitter, Ending, Fault, Options, Pipeline, Source, Stage, StopSwitch, Supply,
}

locked port Stop = StopSwitch

data History {
  // The source of each read that began after a stop was asked for.
  late_reads: List<Feed> = [],
  // How many more times the stage crashes after that.
  crashes_left: Int = 0,
  // Whether it may do so in a save, as well as in an event.
  crashes_in_saves: Bool = false,
  releases: List<Checkpoint<Counter>> = [],
}

locked port Record = History { note_late_read, should_crash, note_release, get }

fn History.note_late_read(edit self, feed: Feed) { @late_reads.push(feed) }

fn History.should_crash(edit self, is_saving: Bool) -> Bool {
  if @crashes_left == 0 or (is_saving and not @crashes_in_saves) { return false }
  @crashes_left -= 1
  true
}

fn History.note_release(edit self, checkpoint: Checkpoint<Counter>) { @releases.push(checkpoint) }

fn History.get(self) -> History { self }

with Stop = StopSwitch.new(), Record = History {}

type Feed = endless | idle | finite(Int)

Feed is Source {
  fn read(self, position: Size, limit: Size) -> Supply<Int> {
    if Stop.is_asked() { Record.note_late_read(self) }
    match self {
      :endless => :events(List.filled(limit, 1))
      :idle => :idle(1h)
      :finite(count) if position == count => :ended
      :finite(count) => :events(List.filled(min(limit, count - position), 1))
    }
  }
}

const event_time = 1ms

fn crash_if_due(is_saving: Bool) {
  if Stop.is_asked() and Record.should_crash(is_saving) { fail Fault { reason: "planned" } }
}

type Counter { count: Int = 0 }

Counter is Stage {
  fn process(edit self, _event: Int, edit _downstream: Emitter<Int>) {
    _ = tasks.sleep(event_time)
    crash_if_due(is_saving: false)
    @count += 1
  }

  fn take_output(edit self) -> List<Int> {
    crash_if_due(is_saving: true)
    []
  }
}

const small = Options { channel_capacity: 200, batch_size: 8 }

// Runs a slow counter of two sources, one of which is `first`. A stop is asked for in the release
// with the number `stop_in`, which then goes on for `stall`.
fn count_slowly(
  first: Feed = :endless,
  second: Feed = :idle,
  options: Options = small,
  stop_in: Int? = none,
  stall: Duration = 0s,
) -> Ending {
  var pipeline = Pipeline<Feed, Counter>.new()
  feeds = [pipeline.add_source("first", first), pipeline.add_source("second", second)]
  pipeline.add_stage("count", feeds, Counter {})

  barriers.run_from(
    pipeline,
    none,
    Stop,
    options,
    (checkpoint, _) => {
      Record.note_release(checkpoint)
      if checkpoint.id == stop_in {
        Stop.ask()
        _ = tasks.sleep(stall)
      }
    },
    crash => crash.reason == "planned",
  )
}

// Checks that the run went on just until it had counted all that it had read, and returns that
// count.
fn expect_drained() -> Int {
  history = Record.get()
  expect history.crashes_left == 0
  expect history.late_reads.all(feed => history.late_reads.count(other => other == feed) == 1)
  expect history.releases.find_where(release => release.ends_run()) == history.releases.size - 1

  last = history.releases[history.releases.size - 1]
  expect last.overtaken_count() == 0
  expect last.snapshots[2].state?.count == last.snapshots[0].position
  last.snapshots[0].position
}

test "a run that's asked to stop in a release returns once its backlog is done, even after a crash" {
  sim.set_max_delay(0ms)
  options = Options { ..small, max_threads: each(1, 255) }
  with Record = History { crashes_left: each(0, 1, 3) } {
    start = Clock.monotonic()
    expect count_slowly(options: options, stop_in: 3) is :stopped
    expect Clock.monotonic() - start < 1s

    third = Record.get().releases[2]
    expect third.overtaken_count() > 0 and expect_drained() >= third.snapshots[0].position
  }
}

test "other tasks can ask too, together and in any order" {
  sim.set_max_delay(1ms)
  options = Options { channel_capacity: 8, batch_size: 2, interval: 10ms, alignment_limit: 2ms }

  // The stop may come when the stage has no events left, but a save always follows it.
  with Record = History { crashes_left: each(0, 1), crashes_in_saves: true } {
    (ending, _) = simulate(
      only: [],
      () => tasks.all(
        () => count_slowly(options: options),
        () => tasks.each_index(2, _ => {
          _ = tasks.sleep(35ms)
          Stop.ask()
        }),
      ),
    )

    expect ending is :stopped and expect_drained() > 0
  }
}

test "a stop waits for neither the interval nor an idle source" {
  sim.set_max_delay(0ms)
  start = Clock.monotonic()
  (ending, _) = tasks.all(
    () => count_slowly(:finite(5), :idle, Options { interval: forever }),
    () => {
      _ = tasks.sleep(1m)
      Stop.ask()
    },
  )

  expect ending is :stopped and expect_drained() == 5
  expect Clock.monotonic() - start == 1m
}

test "a source that a slow release is holding makes one more read at most" {
  sim.set_max_delay(0ms)
  options = Options { ..small, release_limit: each(0s, 50ms) }
  (ending, _) = tasks.all(
    () => count_slowly(options: options, stop_in: each(none, 1), stall: 1s),
    () => {
      _ = tasks.sleep(600ms)
      Stop.ask()
    },
  )

  expect ending is :stopped and expect_drained() > 0
}

test "a run that's asked before it starts reads nothing, and so does the next with that switch" {
  Stop.ask()
  for _ in 0..2 {
    with Record = History {} {
      expect count_slowly() is :stopped
      expect expect_drained() == 0 and Record.get().late_reads.is_empty()
    }
  }
}

test "a run has finished if its sources had ended before the stop, even if it then crashes" {
  sim.set_max_delay(0ms)
  with Record = History { crashes_left: each(0, 1, 2) } {
    expect count_slowly(:finite(180), :finite(0), stop_in: 2) is :finished
    expect Record.get().releases[1].overtaken_count() > 0 and expect_drained() == 180
  }
}
