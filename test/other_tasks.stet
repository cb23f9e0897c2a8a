// Checks on real threads that a run and the caller's other tasks don't hold each other up.

import tasks

import barriers { Emitter, Options, Pipeline, Source, Stage, Supply }

fn compute_for(time: Duration) {
  start = Clock.monotonic()
  while Clock.monotonic() - start < time {}
}

// Has an order ready each millisecond, or computes for a second in each read. It ends at `end`.
type Feed { computes: Bool, start: MonotonicTime, end: MonotonicTime }

Feed is Source {
  fn read(self, position: Size, _limit: Size) -> Supply<Int> {
    now = Clock.monotonic()
    if now >= @end { return :ended }
    if @computes { compute_for(1s) } else if now < @start + position * 1ms { return :idle(1ms) }
    :events([position])
  }
}

type Counter { count: Int = 0 }

Counter is Stage {
  fn process(edit self, _order: Int, edit _downstream: Emitter<Int>) { @count += 1 }
  fn take_output(edit self) -> List<Int> { [replace(edit @count, 0)] }
}

locked port Gaps = GapRecord { note_release, longest_gap }

type GapRecord { last: MonotonicTime, longest: Duration = 0s }

fn GapRecord.note_release(edit self) {
  now = Clock.monotonic()
  @longest = max(@longest, now - replace(edit @last, now))
}

fn GapRecord.longest_gap(self) -> Duration { @longest }

fn run_for(time: Duration, computes: Bool, max_threads: Int) {
  var pipeline = Pipeline<Feed, Counter>.new()
  start = Clock.monotonic()
  feed = pipeline.add_source("feed", Feed { computes, start, end: start + time })
  pipeline.add_stage("count", [feed], Counter {})
  barriers.run(
    pipeline,
    Options { max_threads },
    (_, counts) => if counts.sum() > 0 { Gaps.note_release() },
    _ => false,
  )
}

// The task starts before the run is called, so it has to wait for at least a moment.
fn check_beside_computing_task(max_threads: Int, delay: Duration) {
  with Gaps = GapRecord { last: Clock.monotonic() } {
    _ = tasks.all(
      () => run_for(3500ms, computes: false, max_threads),
      () => {
        _ = tasks.sleep(delay)
        compute_for(3s)
      },
    )

    Console.print("beside a task that computed, the longest gap was {Gaps.longest_gap()}")
    if Gaps.longest_gap() >= 1s { panic("the caller's task held up the run") }
  }
}

fn check_sleeping_task(max_threads: Int) {
  start = Clock.monotonic()
  with Gaps = GapRecord { last: start } {
    (_, slept) = tasks.all(
      () => run_for(1500ms, computes: true, max_threads),
      () => {
        _ = tasks.sleep(400ms)
        Clock.monotonic() - start
      },
    )

    Console.print("beside a source that computed, a sleep of 400 ms took {slept}")
    if slept >= 1s { panic("the run held up the caller's task") }
  }
}

fn main() {
  for max_threads in [1, 255] {
    check_beside_computing_task(max_threads, 200ms)
    check_beside_computing_task(max_threads, 1us)
    check_sleeping_task(max_threads)
  }
}
