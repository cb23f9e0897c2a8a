// The loop that runs one copy of a stage.

import ./checkpoint { Snapshot }
import ./control { Control }
import ./emitter { Emitter }
import ./freezer { Freezer }
import ./inbox { Alignment }
import ./pace { Pacer }
import ./pipeline { Stage }
import ./worker { Worker, longest_linger }

// A batch is still in the cache of the core that made it, so it's fetched this many events ahead.
const prefetch_distance = 64

type StageWorker<S: Stage> {
  worker: Worker<S>,
  stage: S,
  pacer: Pacer,
  // A wait that would go on past this has to send the unfinished batches first.
  flush_by: MonotonicTime = MonotonicTime.distant_past(),
}

// Runs a stage from its saved state, or else from `initial`, until it's canceled.
pub fn run<S: Stage>(take worker: Worker<S>, initial: S, interval: Duration) {
  // A stage counts as started only once it has its state, so that no marker waits for the copy.
  claim never uses Control.note_node_started except [StageWorker.work]

  stage = if control.last_snapshot<S>(worker.index) is some(snapshot) {
    copy (snapshot.state else panic("a stage saves its state")).value
  } else {
    copy initial
  }

  pacer = Pacer.new(interval, worker.wiring.copies, worker.changed)
  StageWorker<S> { worker, stage, pacer }.work()
}

fn StageWorker.work(take self) {
  Control<S>.note_node_started()

  changed = @worker.changed
  while @worker.wait_for_turn() {
    changed.watch(watch => {
      match take @worker.next_step(@pacer.may_work()) {
        :process(_, batch) => @process(batch.value)
        :save(alignment) => @save(alignment)
        :report(overtaken) => @worker.report(overtaken)
        :wait(time) => {
          @flush_before_waiting(time)
          _ = watch.wait(time)
        }
      }
    })
  }
}

fn StageWorker.process(edit self, events: [S.Event]) {
  start = Clock.monotonic()
  @worker.neighbors.while_busy(() => process_all(edit @stage, events, edit @worker.emitter))
  @worker.position += events.size

  now = Clock.monotonic()
  @worker.send_due(now)
  @pacer.note_batch(start, now)
}

fn process_all<S: Stage>(edit stage: S, events: [S.Event], edit emitter: Emitter<S.Event>) {
  for at, event in events {
    events.prefetch(at + prefetch_distance)
    stage.process(event, edit emitter)
  }
}

fn StageWorker.save(edit self, alignment: Alignment) {
  start = @worker.pass_marker_on()
  (output, handover) = pace.hand_over(edit @stage)
  state = Freezer<S>.freeze(@stage)
  @worker.keep(Snapshot<S> { ..@worker.snapshot(alignment, start), state }, output)
  @pacer.note_save(handover)
}

fn StageWorker.flush_before_waiting(edit self, time: Duration) {
  now = Clock.monotonic()
  if time > @flush_by - now {
    @worker.flush()
    @flush_by = now + longest_linger
  }
}
