// Runs a pipeline on threads, with one more thread for the coordinator.

import cores
import tasks { Notify }

import ./checkpoint { Checkpoint }
import ./control { Control, LockedCoordinator }
import ./coordinator { Coordinator }
import ./emitter { Positive }
import ./exchange { Exchange, LockedInbox }
import ./inbox { Inbox }
import ./pipeline { Node, Pipeline, Source, Stage }
import ./worker

pub data Options {
  // The time from the start of one checkpoint to the start of the next.
  interval: Duration = 100ms,
  // How long a stage aligns before its markers overtake. With `forever`, they never do.
  alignment_limit: Duration = 10ms,
  // A sender stops once one of its channels holds this many events.
  channel_capacity: Positive = 4096,
  // The most events that travel together. A stage looks for markers only between batches.
  batch_size: Positive = 1024,
  // Each source and each copy of a stage has a thread of its own, unless they outnumber this.
  max_threads: Positive = cores.most_threads,
} where interval > 0s and alignment_limit >= 0s and max_threads <= cores.most_threads

// The coordinator's thread fails with this, since a failure is what cancels the other threads.
data Finished {}

type Job<In: Source, S: Stage> {
  nodes: [Node<In, S>],
  options: Options,
  // These wake the coordinator's thread, and each node.
  coordinator_changed: Notify,
  node_changed: List<Notify>,
}

pub fn run<S: Stage, In: Source of S.Event, E: Copy>(
  pipeline: Pipeline<In, S>,
  options: Options,
  release: concurrent fn(Checkpoint<S>, [S.Output]) fails E,
) {
  require not pipeline.nodes.is_empty()

  nodes = pipeline.nodes
  job = Job<In, S> {
    nodes,
    options,
    coordinator_changed: Notify.new(),
    node_changed: nodes.map(_ => Notify.new()),
  }

  source_count = nodes.count(node => node.role is :source(_))
  coordinator = Coordinator<S>.new(nodes.size, source_count, options.interval, Clock.monotonic())
  with Control = LockedCoordinator<S> { coordinator, changed: job.coordinator_changed } {
    run_threads(job, release) catch Finished(_) {}
  }
}

fn run_threads<S: Stage, In: Source of S.Event, E: Copy>(
  job: Job<In, S>,
  release: concurrent fn(Checkpoint<S>, [S.Output]) fails E,
) {
  thread_count = min(job.nodes.size, job.options.max_threads)
  with Exchange = List.filled_by(job.nodes.size, index => job.new_inbox(index)) {
    cores.each(thread_count + 1, thread => {
      if thread == thread_count { job.coordinate(release) }

      tasks.each_index((job.nodes.size - thread).ceil_div(thread_count), turn => {
        index = turn * thread_count + thread
        worker.run(job.nodes[index], index, job.options.batch_size, job.node_changed[index])
      })
    })
  }
}

fn Job.new_inbox(self, index: Size) -> LockedInbox<S.Event> {
  node = @nodes[index]
  senders: List<Notify> = match node.role {
    :source(_) => [@coordinator_changed]
    :stage(_) => node.senders.map(sender => @node_changed[sender])
  }

  LockedInbox {
    inbox: Inbox.new(List.filled(senders.size, []), @options.alignment_limit),
    capacity: @options.channel_capacity,
    receiver: @node_changed[index],
    senders,
  }
}

fn Job.coordinate<In: Source, S: Stage, E>(
  self,
  release: fn(Checkpoint<S>, [S.Output]) fails E,
) -> never {
  while tasks.yield_now() {
    @coordinator_changed.watch(watch => {
      match Control<S>.next_duty() {
        :start_checkpoint => for index, node in @nodes {
          if node.role is :source(_) { Exchange<S.Event>.send_marker(index, 0) }
        }
        :release(checkpoint, output) => {
          release(checkpoint, output)
          if checkpoint.is_final() { fail Finished {} }
        }
        :wait(time) => _ = watch.wait(time)
      }
    })
  }

  fail tasks.cancel_reason() else panic("only a cancel ends the loop")
}
