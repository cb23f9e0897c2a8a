// Shares the coordinator between threads.

import tasks { Notify }

import ./checkpoint { Checkpoint, Snapshot }
import ./coordinator { Coordinator, Duty, NodeReport }
import ./crashes { NodeCrash }
import ./pipeline { Stage }

pub port Control<S: Stage> {
  record(node: Size, take report: NodeReport<S>)
  note_node_started()
  note_source_ended()
  note_crash(take crash: NodeCrash)
  next_duty(is_stopping: Bool) -> Duty<S>
  last_checkpoint() -> Checkpoint<S>?
  calm_time() -> Duration
  restart()
}

// Returns a node's part of the last complete checkpoint. Don't hold on to it, or its state stays in
// memory after the next checkpoint has replaced it.
pub fn last_snapshot<S: Stage>(node: Size) -> Frozen<Snapshot<S>>? {
  (try Control<S>.last_checkpoint()).snapshots[node]
}

pub locked type LockedCoordinator<S: Stage> { pub coordinator: Coordinator<S>, pub changed: Notify }

pub LockedCoordinator<S> is Control<S> {
  fn record(edit self, node: Size, take report: NodeReport<S>) {
    @coordinator.record(node, report)
    @changed.wake_all()
  }

  fn note_node_started(edit self) {
    @coordinator.note_node_started()
    @changed.wake_all()
  }

  fn note_source_ended(edit self) {
    @coordinator.note_source_ended()
    @changed.wake_all()
  }

  fn note_crash(edit self, take crash: NodeCrash) {
    @coordinator.note_crash(crash)
    @changed.wake_all()
  }

  fn next_duty(edit self, is_stopping: Bool) -> Duty<S> {
    @coordinator.next(Clock.monotonic(), is_stopping)
  }

  fn last_checkpoint(self) -> Checkpoint<S>? { @coordinator.last_checkpoint() }

  fn calm_time(self) -> Duration { @coordinator.calm_time }

  fn restart(edit self) { @coordinator.restart(Clock.monotonic()) }
}
