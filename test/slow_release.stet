// Checks on real threads that a release which computes, and never waits, still holds the source. It
// counts reads and not milliseconds, so a busy machine can't make it fail.

import tasks

import barriers { Checkpoint, Emitter, Options, Pipeline, Source, Stage, Supply }

const event_count = 250_000
const release_limit = 100ms

// Takes a millisecond for a hundred events.
type Numbers {}

Numbers is Source {
  fn read(self, position: Size, _limit: Size) -> Supply<Int> {
    Audit.note_read(Clock.monotonic())
    if position == event_count { return :ended }
    _ = tasks.sleep(1ms)
    :events(List.filled_by(100, at => position + at))
  }
}

type Echo { events: List<Int> = [] }

Echo is Stage {
  fn process(edit self, event: Int, edit _downstream: Emitter<Int>) { @events.push(event) }
  fn take_output(edit self) -> List<Int> { @events.take() }
}

locked port Audit = Record { note_read, note_stall, note_release, verify }

type Record {
  read_times: List<MonotonicTime> = [],
  stall_end: MonotonicTime = MonotonicTime.distant_future(),
  released: Int = 0,
}

fn Record.note_read(edit self, time: MonotonicTime) { @read_times.push(time) }

fn Record.reads_since(self, start: MonotonicTime) -> Int {
  @read_times.count(time => time >= start)
}

fn Record.note_stall(edit self, start: MonotonicTime) {
  // A source may lose its core between its look at the clock and its read.
  if @reads_since(start + release_limit) > 1 { panic("the source wasn't held") }
  @stall_end = Clock.monotonic()
}

fn Record.note_release(edit self, output: [Int]) {
  for event in output {
    if event != @released { panic("an event was lost or repeated") }
    @released += 1
  }
}

fn Record.verify(self) {
  if @reads_since(@stall_end) == 0 { panic("no read came after the slow release") }
  if @released != event_count { panic("an event was lost") }
}

fn release(checkpoint: Checkpoint<Echo>, output: [Int]) {
  if checkpoint.id == 3 {
    start = Clock.monotonic()
    while Clock.monotonic() - start < 2s {}
    Audit.note_stall(start)
  }

  Audit.note_release(output)
}

fn main() {
  var pipeline = Pipeline<Numbers, Echo>.new()
  numbers = pipeline.add_source("numbers", Numbers {})
  pipeline.add_stage("echo", [numbers], Echo {})

  for max_threads in [1, 255] {
    with Audit = Record {} {
      barriers.run(pipeline, Options { max_threads, release_limit }, release, _ => false)
      Audit.verify()
      Console.print("a release that computed held the source, on up to {max_threads} threads")
    }
  }
}
