// Decides when a checkpoint starts, and when its output is released. Only one checkpoint is under
// way at a time. Nothing here waits or reads a clock.

import ./checkpoint { Checkpoint, Snapshot }
import ./crashes { NodeCrash }
import ./ledger { Ledger, Report }
import ./pipeline { Stage }
import ./positive { Positive }

pub type NodeReport<S: Stage> = Report<Frozen<Snapshot<S>>, S.Output>

// What the coordinator's thread has to do next.
pub type Duty<S: Stage> =
  // Give each source a marker.
  | start_checkpoint
  | release(Checkpoint<S>, List<S.Output>)
  // Stop every node, so that all can go back to the last complete checkpoint.
  | stop(NodeCrash)
  // Ask again when something has changed, or else after this long.
  | wait(Duration)

pub type Coordinator<S: Stage> {
  ledger: Ledger<Frozen<Snapshot<S>>, S.Output>,
  source_count: Size,
  interval: Duration,
  started_node_count: Size = 0,
  ended_source_count: Size = 0,
  // When the last checkpoint started, or the nodes did if that was later.
  last_start: MonotonicTime,
  // When the nodes will have had as long to work as the last checkpoint may have stopped them.
  rested_at: MonotonicTime = MonotonicTime.distant_past(),
  // When the job last recovered, or else began.
  recovered_at: MonotonicTime,
  // How long after that the last complete checkpoint began, or 0 if none has completed since.
  pub readonly calm_time: Duration = 0s,
  is_under_way: Bool = false,
  first_crash: NodeCrash? = none,
}
  // No report is left over from one checkpoint, or from before a crash, for the next to use.
  claim @is_under_way or @ledger.has_no_reports()

  // Only `next` changes what a recovery goes back to, or starts a checkpoint.
  claim every method except [next] {
    @restores_as(old self) and (old @is_under_way or not @is_under_way)
  }

  // Reports and crashes are forgotten only by a release or a restart.
  claim every method except [next, record, restart] { identical(@ledger, old @ledger) }
  claim every method except [restart] {
    if old @first_crash is not none { @first_crash == old @first_crash }
  }

  // Nothing else moves the time at which a checkpoint is due, or counts a node as running.
  claim every method {
    @interval == old @interval and @source_count == old @source_count
  }
  claim every method except [next] { @rested_at == old @rested_at }
  claim every method except [next, restart] { @last_start == old @last_start }
  claim every method except [note_node_started, restart] {
    @started_node_count == old @started_node_count
  }

  claim every method except [note_source_ended, restart] {
    @ended_source_count == old @ended_source_count
  }

  // Time counts as calm only by way of a checkpoint, and only since the latest recovery.
  claim every method except [restart] { @recovered_at == old @recovered_at }
  claim every method except [next, restart] { @calm_time == old @calm_time }

spec fn Coordinator.restores_as(self, before: Coordinator<S>) -> Bool {
  identical(@ledger.restorable, before.ledger.restorable)
    and @ledger.last_id == before.ledger.last_id
}

// If the job resumes from a checkpoint, `start` is that one, with a snapshot for each node.
pub fn Coordinator.new(
  node_count: Positive,
  source_count: Size,
  interval: Duration,
  now: MonotonicTime,
  take start: Checkpoint<S>? = none,
) -> Coordinator<S> {
  require (start?.snapshots.size else node_count) == node_count
  claim identical(result.ledger.restorable, (old start)?.snapshots)
  claim result.ledger.last_id == ((old start)?.id else 0)
  claim result.ledger.reports.size == node_count and not result.is_under_way
  claim result.started_node_count == 0 and result.ended_source_count == 0
  claim result.source_count == source_count and result.interval == interval
  claim result.last_start == now and result.rested_at <= now
  claim result.recovered_at == now and result.calm_time == 0s

  Coordinator {
    ledger: match take start {
      some(checkpoint) => Ledger.resumed(checkpoint.id, take checkpoint.snapshots)
      none => Ledger.new(node_count)
    },
    source_count,
    interval,
    last_start: now,
    recovered_at: now,
  }
}

pub fn Coordinator.record(edit self, node: Size, take report: NodeReport<S>) {
  require @is_under_way
  claim @ledger.reports.size == old @ledger.reports.size
  claim every at, entry in @ledger.reports {
    identical(entry, if at == node { some(report) } else { (old @ledger.reports)[at] })
  }

  @ledger.record(node, report)
}

pub fn Coordinator.note_node_started(edit self) {
  claim @started_node_count == old @started_node_count + 1

  @started_node_count += 1
}

pub fn Coordinator.note_source_ended(edit self) {
  claim @ended_source_count == old @ended_source_count + 1

  @ended_source_count += 1
}

pub fn Coordinator.note_crash(edit self, take crash: NodeCrash) {
  claim @first_crash is not none

  if @first_crash is none { @first_crash = crash }
}

// Forgets all that has happened since the last complete checkpoint. No node may be running.
pub fn Coordinator.restart(edit self, now: MonotonicTime) {
  claim @ledger.has_no_reports() and not @is_under_way and @first_crash is none
  claim @started_node_count == 0 and @ended_source_count == 0 and @last_start == now
  claim @recovered_at == now and @calm_time == 0s

  @ledger.abandon()
  @started_node_count = 0
  @ended_source_count = 0
  @last_start = now
  @recovered_at = now
  @calm_time = 0s
  @is_under_way = false
  @first_crash = none
}

pub fn Coordinator.next(edit self, now: MonotonicTime, is_stopping: Bool = false) -> Duty<S> {
  spec reports = old @ledger.reports
  spec has_crashed = old @first_crash is not none

  // After a crash, nothing is started or released.
  claim (result is :stop(_)) == has_crashed
  claim (result is :release(_, _))
    == (not has_crashed and every report in reports { report is not none })

  // A release has the next number, each node's part, and all of their output. From then on it's
  // what a recovery restores, and none of it is left to be released again.
  claim if result is :release(checkpoint, output) {
    checkpoint.id == old @ledger.last_id + 1
      and identical(output, ledger.output_of(reports))
      and checkpoint.snapshots.size == reports.size
      and (every node, snapshot in checkpoint.snapshots {
        reports[node] is some(report) and identical(snapshot, report.part)
      })
      and identical(@last_checkpoint(), some(checkpoint))
      and @ledger.has_no_reports()
  } else {
    identical(@ledger, old @ledger)
  }

  // One checkpoint is under way at a time, and the next starts as soon as it's due.
  spec is_due = now >= old @rested_at
    and (now >= old @last_start + old @interval
      or old @ended_source_count >= old @source_count
      or is_stopping)
  spec are_all_running = not has_crashed and old @started_node_count >= reports.size
  claim (result is :start_checkpoint) == (is_due and are_all_running and not old @is_under_way)
  claim @is_under_way
    == (result is :start_checkpoint or (old @is_under_way and result is not :release(_, _)))

  // The interval runs from each start. The rest never holds the output back for longer than the
  // checkpoint took, and is long enough to make up for its pauses.
  claim @last_start == if result is :start_checkpoint { now } else { old @last_start }
  claim if result is :release(checkpoint, _) {
    @rested_at == now + min(checkpoint.total_pause(), now - @last_start)
  } else {
    @rested_at == old @rested_at
  }

  // A checkpoint vouches for the time until it began, and only once it's complete.
  claim @calm_time
    == if result is :release(_, _) { @last_start - @recovered_at } else { old @calm_time }

  if @first_crash is some(crash) { return :stop(crash) }

  if @is_under_way {
    output = @ledger.complete() else return :wait(forever)
    @is_under_way = false
    @calm_time = @last_start - @recovered_at
    checkpoint = @last_checkpoint() else panic("one has just been completed")

    // The pauses on one thread add up, but to no more than the whole checkpoint took.
    @rested_at = now + min(checkpoint.total_pause(), now - @last_start)
    return :release(checkpoint, output)
  }

  // A stage that's still copying its state back would overrun its alignment limit.
  if @started_node_count < @ledger.reports.size { return :wait(forever) }

  // Once the sources have ended or stopped, the interval would only hold back the last of the
  // output.
  var due = @rested_at
  if @ended_source_count < @source_count and not is_stopping {
    due = max(due, @last_start + @interval)
  }

  if now < due { return :wait(due - now) }

  @is_under_way = true
  @last_start = now
  :start_checkpoint
}

pub fn Coordinator.last_checkpoint(self) -> Checkpoint<S>? {
  claim identical(result?.snapshots, @ledger.restorable)
  claim if result is some(checkpoint) { checkpoint.id == @ledger.last_id }

  Checkpoint<S> { id: @ledger.last_id, snapshots: try @ledger.restorable }
}
