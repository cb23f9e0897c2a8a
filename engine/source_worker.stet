// The loop that runs a source.

import ./brake { Brake }
import ./checkpoint { Snapshot }
import ./control { Control }
import ./crashes { ReadReporter }
import ./inbox { Alignment }
import ./pipeline { Fault, Source, Stage }
import ./positive { Positive }
import ./worker { Worker }

type Status =
  | live
  // It may have more events, but the run has been asked to stop.
  | stopped
  | ended

// What a source has said about the end of its events.
type End =
  | unknown
  // It had ended at this position before the last recovery, and hasn't said so again.
  | saved_at(Size)
  | reached

type SourceWorker<S: Stage> {
  worker: Worker<S>,
  batch_size: Positive,
  end: End,
  reads: ReadReporter,
  idle_until: MonotonicTime = MonotonicTime.distant_past(),
  // No release can be overdue before this, so most reads need no look at the brake.
  brake_off_until: MonotonicTime = MonotonicTime.distant_past(),
}

// Reads a source from the worker's position, until it's canceled.
pub fn run<S: Stage, In: Source of S.Event>(
  take worker: Worker<S>,
  source: In,
  batch_size: Positive,
  is_stopping: nonblocking fn() -> Bool,
) {
  claim never uses Control.note_node_started except [SourceWorker.work]

  had_ended = control.last_snapshot<S>(worker.index) is some(saved) and not saved.is_live_source
  end: End = if had_ended { :saved_at(worker.position) } else { :unknown }
  reads = ReadReporter.new(worker.index)
  SourceWorker<S> { worker, batch_size, end, reads }.work(source, is_stopping)
}

fn SourceWorker.work<S: Stage, In: Source of S.Event>(
  take self,
  source: In,
  is_stopping: nonblocking fn() -> Bool,
) {
  Control<S>.note_node_started()

  changed = @worker.changed
  while @worker.wait_for_turn() {
    changed.watch(watch => {
      match take @worker.next_step() {
        :process(_, _) => panic("nothing sends events to a source")
        :save(alignment) => @save(alignment, @status(is_stopping))
        :report(overtaken) => @worker.report(overtaken)
        :wait(_) => {
          now = Clock.monotonic()
          may_read = @worker.has_room() and @status(is_stopping) is :live
          delay = if may_read { @idle_until - now } else { forever }
          if delay > 0s {
            @worker.flush()
            _ = watch.wait(delay)
          } else if @heed_brake(now) {
            @read(source)
          }
        }
      }
    })
  }
}

fn SourceWorker.status(self, is_stopping: nonblocking fn() -> Bool) -> Status {
  if @end is :reached { return :ended }
  if not is_stopping() { return :live }

  // It won't be read again, so it can't repeat that it has ended.
  if @end == :saved_at(@worker.position) { :ended } else { :stopped }
}

// Waits for any overdue release to return, or returns false if the source is canceled. No marker
// comes meanwhile. The source has to read before it looks for one, or a series of slow releases
// could keep it from ever reading.
fn SourceWorker.heed_brake(edit self, now: MonotonicTime) -> Bool {
  if now < @brake_off_until { return true }
  if Brake.off_until(now) is some(time) {
    @brake_off_until = time
    return true
  }

  @worker.flush()
  brake.wait_until_off() and @worker.wait_for_turn()
}

fn SourceWorker.read<S: Stage, In: Source of S.Event>(edit self, source: In) {
  match source.read(@worker.position, @batch_size) {
    :events(events) => @pass_on(events)
    :idle(time) => @idle_until = Clock.monotonic() + time
    :ended => {
      @end = :reached
      Control<S>.note_source_ended()
    }
  }
}

fn SourceWorker.pass_on(edit self, take events: List<S.Event>) {
  // A full channel still takes all of a read, so only the limit keeps checkpoints small.
  if events.size > @batch_size {
    fail Fault { reason: "it gave {events.size} events for a limit of {@batch_size}" }
  }

  @worker.position += events.size
  if not events.is_empty() { @reads.note_events(@worker.position) }
  @worker.emitter.emit_all(events)
  @worker.send_due(Clock.monotonic())
}

fn SourceWorker.save(edit self, alignment: Alignment, status: Status) {
  start = @worker.pass_marker_on()
  part = Snapshot<S> {
    ..@worker.snapshot(alignment, start),
    is_live_source: status is not :ended,
    is_stopped_source: status is :stopped,
  }

  @worker.keep(part, Frozen.of([]))
  @reads.note_save()
}
