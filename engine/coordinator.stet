// Decides when a checkpoint starts, and when its output is released. Only one checkpoint is under
// way at a time. Nothing here waits or reads a clock.

import ./checkpoint { Checkpoint, Snapshot }
import ./emitter { Positive }
import ./ledger { Ledger, Report }
import ./pipeline { Stage }

pub type NodeReport<S: Stage> = Report<Frozen<Snapshot<S>>, S.Output>

pub data NodeCrash { node: Size, reason: Text }

// What the coordinator's thread has to do next.
pub type Duty<S: Stage> =
  // Give each source a marker.
  | start_checkpoint
  | release(Checkpoint<S>, List<S.Output>)
  // Stop every node, so that all can go back to the last complete checkpoint.
  | stop(NodeCrash)
  // Ask again when something has changed, or else after this long.
  | wait(Duration)

pub type Coordinator<S: Stage> {
  ledger: Ledger<Frozen<Snapshot<S>>, S.Output>,
  source_count: Size,
  interval: Duration,
  started_node_count: Size = 0,
  ended_source_count: Size = 0,
  next_start: MonotonicTime,
  is_under_way: Bool = false,
  first_crash: NodeCrash? = none,
}

pub fn Coordinator.new(
  node_count: Positive,
  source_count: Size,
  interval: Duration,
  now: MonotonicTime,
) -> Coordinator<S> {
  Coordinator { ledger: Ledger.new(node_count), source_count, interval, next_start: now + interval }
}

pub fn Coordinator.record(edit self, node: Size, take report: NodeReport<S>) {
  require @is_under_way

  @ledger.record(node, report)
}

pub fn Coordinator.note_node_started(edit self) { @started_node_count += 1 }

pub fn Coordinator.note_source_ended(edit self) { @ended_source_count += 1 }

pub fn Coordinator.note_crash(edit self, take crash: NodeCrash) {
  if @first_crash is none { @first_crash = crash }
}

// Forgets all that has happened since the last complete checkpoint. No node may be running.
pub fn Coordinator.restart(edit self, now: MonotonicTime) {
  @ledger.abandon()
  @started_node_count = 0
  @ended_source_count = 0
  @next_start = now + @interval
  @is_under_way = false
  @first_crash = none
}

pub fn Coordinator.next(edit self, now: MonotonicTime) -> Duty<S> {
  if @first_crash is some(crash) { return :stop(crash) }

  if @is_under_way {
    output = @ledger.complete() else return :wait(forever)
    @is_under_way = false
    return :release(@last_checkpoint() else panic("one has just been completed"), output)
  }

  // A stage that's still copying its state back would overrun its alignment limit.
  if @started_node_count < @ledger.reports.size { return :wait(forever) }

  // Once the sources have ended, waiting would only hold back the last of the output.
  if now < @next_start and @ended_source_count < @source_count { return :wait(@next_start - now) }

  @is_under_way = true
  @next_start = now + @interval
  :start_checkpoint
}

pub fn Coordinator.last_checkpoint(self) -> Checkpoint<S>? {
  Checkpoint { id: @ledger.last_id, snapshots: try @ledger.restorable }
}
