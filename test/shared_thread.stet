// Checks on a real thread that at most one batch is handled there between a stage's alignment limit
// and its save. It counts events and not milliseconds, so a busy machine can't make it fail.

import barriers { Checkpoint, Emitter, Options, Pipeline, Stage }

import /tests/sources { Numbers }

const event_count = 20_000
const options = Options { batch_size: 128, max_threads: 1 }

// Computes for 100 microseconds an event. Its output is the time at which it saved.
type Spinner {}

Spinner is Stage {
  fn process(edit self, _event: Int, edit _downstream: Emitter<Int>) {
    start = Clock.monotonic()
    while Clock.monotonic() - start < 100us {}
    Audit.note_event(start)
  }

  fn take_output(edit self) -> List<MonotonicTime> { [Clock.monotonic()] }
}

locked port Audit = Record { note_event, check_save, longest_alignment }

type Record { event_times: List<MonotonicTime> = [], longest: Duration = 0s }

fn Record.note_event(edit self, time: MonotonicTime) { @event_times.push(time) }

fn Record.check_save(edit self, saved_at: MonotonicTime, alignment: Duration) {
  deadline = saved_at - alignment + options.alignment_limit
  if @event_times.count(time => deadline < time < saved_at) > options.batch_size {
    panic("a stage aligned for longer than its limit and one batch")
  }

  @longest = max(@longest, alignment)
}

fn Record.longest_alignment(self) -> Duration { @longest }

fn release(checkpoint: Checkpoint<Spinner>, save_times: [MonotonicTime]) {
  for at, snapshot in checkpoint.snapshots[1..] {
    Audit.check_save(save_times[at], snapshot.alignment.time)
  }
}

fn main() {
  var pipeline = Pipeline<Numbers, Spinner>.new()
  numbers = pipeline.add_source("numbers", Numbers { count: event_count })
  pipeline.add_stage("spin", [numbers], Spinner {}, copies: 4)

  with Audit = Record {} {
    barriers.run(pipeline, options, release, _ => false)
    if Audit.longest_alignment() <= options.alignment_limit { panic("no stage was ever late") }
    Console.print("four copies on one thread aligned for at most {Audit.longest_alignment()}")
  }
}
