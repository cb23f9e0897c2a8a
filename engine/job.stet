// Starts a pipeline's workers on their threads, and starts them again after each crash.

import cores
import runtime
import tasks { Notify }

import ./brake { Brake, ReleaseTimer }
import ./checkpoint { Checkpoint }
import ./control { Control, LockedCoordinator }
import ./coordinator { Coordinator }
import ./coordinator_worker { Finished }
import ./crashes { Crash, NodeCrash, ReadPositions, Reads }
import ./exchange { Exchange }
import ./freezer { Freezer, SharedFreezer }
import ./inputs { Wakers }
import ./neighbors { Busy, BusyStages, Neighbor }
import ./options { Options }
import ./pace { StartCount, Starts }
import ./pipeline { Fault, Node, Pipeline, Source, Stage }
import ./source_worker
import ./stage_worker
import ./streaks { Streaks }
import ./threads
import ./worker { Worker }

// Why a run returned. It has finished only if every source had ended.
pub type Ending = finished | stopped

type Job<In: Source, S: Stage> { nodes: [Node<In, S>], options: Options, wakers: Wakers }

// `start` has a snapshot for each node. It's moved to the coordinator, so that its states don't
// stay in memory once another checkpoint has replaced it.
//
// Once `is_stopping` is true, it has to stay so, and `coordinator_changed` has to be woken. The
// coordinator's markers then wake any source that's idle.
pub fn run<S: Stage, In: Source of S.Event, E: Copy>(
  pipeline: Pipeline<In, S>,
  take start: Checkpoint<S>?,
  is_stopping: concurrent nonblocking fn() -> Bool,
  coordinator_changed: Notify,
  options: Options,
  release: concurrent fn(Checkpoint<S>, [S.Output]) fails E,
  should_recover: fn(Crash) -> Bool,
) -> Ending {
  require not pipeline.nodes.is_empty()

  nodes = pipeline.nodes
  wakers = Wakers { coordinator: coordinator_changed, nodes: nodes.map(_ => Notify.new()) }
  job = Job<In, S> { nodes, options, wakers }

  source_count = nodes.count(node => node.role is :source(_))
  coordinator =
    Coordinator<S>.new(nodes.size, source_count, options.interval, Clock.monotonic(), start)
  with Control = LockedCoordinator<S> { coordinator, changed: coordinator_changed } {
    var streaks = Streaks.new(options.forget_crashes_after)
    while run_until_crash(job, is_stopping, release) is some(node_crash) {
      crash = crashes.count(
        node_crash,
        edit streaks,
        nodes,
        Control<S>.last_checkpoint(),
        Control<S>.calm_time(),
      )

      if not should_recover(crash) { fail crash }
      Control<S>.restart()
    }

    last = Control<S>.last_checkpoint() else panic("a run ends only after a release")
    if last.is_final() { :finished } else { :stopped }
  }
}

// Runs the nodes from the last complete checkpoint, and returns none if they finish or stop. Each
// call has new channels, so nothing that was in flight at a crash can reach the nodes after it.
fn run_until_crash<S: Stage, In: Source of S.Event, E: Copy>(
  job: Job<In, S>,
  is_stopping: concurrent nonblocking fn() -> Bool,
  release: concurrent fn(Checkpoint<S>, [S.Output]) fails E,
) -> NodeCrash? {
  assignments = threads.assign(job.nodes.size, job.options.max_threads)
  inboxes = List.filled_by(job.nodes.size, index => {
    inputs.new_inbox(index, control.last_snapshot<S>(index), job.nodes, job.wakers, job.options)
  })

  with Exchange = take inboxes,
      Starts = StartCount.new(),
      Reads = ReadPositions.new(job.nodes.size),
      Brake = ReleaseTimer.new(job.options.release_limit) {
    cores.each(assignments.size, thread => match assignments[thread] {
      :caller => {}
      :nodes(indexes) => run_nodes(job, indexes, is_stopping)
      :coordinator => coordinator_worker.run<S, E>(
        inputs.coordinator_outlets(job.nodes),
        job.wakers.coordinator,
        is_stopping,
        release,
      )
    }) catch ending {
      match ending {
        Finished(_) => return none
        NodeCrash(crash) => return crash
        else => fail ending
      }
    }
  }

  panic("the coordinator's thread ends only by failing")
}

// Runs the nodes of one thread, each as a task.
fn run_nodes<S: Stage, In: Source of S.Event>(
  job: Job<In, S>,
  indexes: [Size],
  is_stopping: concurrent nonblocking fn() -> Bool,
) {
  neighbors = job.neighbors_among(indexes)
  with Freezer = SharedFreezer<S>.new(), Busy = BusyStages.new(job.nodes.size) {
    tasks.each_index(indexes.size, at => run_node(job, indexes[at], neighbors, is_stopping))
  }
}

// Returns the stages among one thread's nodes, unless it has only one node.
fn Job.neighbors_among(self, indexes: [Size]) -> List<Neighbor> {
  if indexes.size == 1 { return [] }

  stages = indexes.filter(index => @nodes[index].role is :stage(_))
  stages.map(node => Neighbor { node, changed: @wakers.nodes[node] })
}

fn run_node<S: Stage, In: Source of S.Event>(
  job: Job<In, S>,
  index: Size,
  neighbors: [Neighbor],
  is_stopping: concurrent nonblocking fn() -> Bool,
) {
  tasks.isolated(() => {
    node = job.nodes[index]
    Options { batch_size, interval, .. } = job.options
    worker = Worker<S>.new(node, index, batch_size, job.wakers.nodes[index], neighbors)
    match node.role {
      :source(source) => source_worker.run(worker, source, batch_size, is_stopping)
      :stage(initial) => stage_worker.run(worker, initial, interval)
    }
  }) catch problem {
    // A source or a stage may well fail because its wait was canceled, and that's no crash.
    if tasks.is_canceled() { return }

    reason = match problem {
      Fault(fault) => fault.reason
      tasks.StopReport(report) => describe(report)
    }

    Control<S>.note_crash(
      crashes.investigate(index, reason, job.nodes, Control<S>.last_checkpoint())
    )
  }
}

fn describe(report: tasks.StopReport) -> Text {
  if runtime.last_stop() is some(stop) and not stop.message.is_empty() { return stop.message }
  "{report}"
}
