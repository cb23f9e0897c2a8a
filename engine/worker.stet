// The loops that run a source and a stage. Each goes on until it's canceled.
//
// A cancel can cut a wait short inside the user's code, and leave an event half handled. So the
// loops look for a cancel before every step, and never save after one.

import tasks { Notify }

import ./brake { Brake }
import ./channel { Batch }
import ./checkpoint { Snapshot }
import ./control { Control }
import ./crashes { ReadReporter }
import ./emitter { Emitter }
import ./exchange { Exchange }
import ./freezer { Freezer }
import ./inbox { Alignment, Step }
import ./ledger { Report }
import ./neighbors { Neighbor, Neighbors }
import ./pace { Pacer }
import ./pipeline { Fault, Node, Outlet, Source, Stage, Wiring }
import ./positive { Positive }

// A batch is still in the cache of the core that made it, so it's fetched this many events ahead.
const prefetch_distance = 64

// A node that emits slowly, or often runs out for a moment, keeps its unfinished batches for up to
// this long, since sending them each time would make many small ones.
const longest_linger = 5ms

type Worker<S: Stage> {
  index: Size,
  name: Text,
  wiring: Wiring,
  position: Size,
  emitter: Emitter<S.Event>,
  neighbors: Neighbors<S.Event>,
  outlets: List<Outlet>,
  // The outlets that haven't been seen to have room. Only this node adds to them, so the others
  // still have it.
  full_outlets: List<Outlet>,
  last_sent: MonotonicTime = MonotonicTime.distant_past(),
  // No release can be overdue before this, so most reads need no look at the brake.
  brake_off_until: MonotonicTime = MonotonicTime.distant_past(),
  reads: ReadReporter,
  // What has been saved, and waits for its overtaken batches.
  unreported: Report<Snapshot<S>, S.Output>? = none,
}

// Runs the node with this index from the last complete checkpoint. That's the same one for every
// node, since no other can complete until all have started. `changed` is woken whenever the node
// may have something new to do. If it shares its thread, `neighbors` has the stages there.
pub fn run<S: Stage, In: Source of S.Event>(
  node: Node<In, S>,
  index: Size,
  batch_size: Positive,
  interval: Duration,
  changed: Notify,
  take neighbors: List<Neighbor>,
  is_stopping: nonblocking fn() -> Bool,
) {
  // A stage counts as started only once it has its state, so that no marker waits for the copy.
  claim never uses Control.note_node_started except [Worker.run_source, Worker.run_stage]

  var worker = Worker<S> {
    index,
    name: node.name,
    wiring: node.wiring,
    position: control.last_snapshot<S>(index)?.position else 0,
    emitter: Emitter.new(node.readers, batch_size),
    neighbors: Neighbors.new(index, neighbors),
    outlets: node.outlets,
    full_outlets: node.outlets,
    reads: ReadReporter.new(index),
  }

  match node.role {
    :source(source) => worker.run_source(source, batch_size, changed, is_stopping)
    :stage(initial) => {
      stage = if control.last_snapshot<S>(index) is some(snapshot) {
        copy (snapshot.state else panic("a stage saves its state")).value
      } else {
        copy initial
      }

      worker.run_stage(stage, interval, changed)
    }
  }
}

fn Worker.run_stage(edit self, take stage: S, interval: Duration, changed: Notify) {
  Control<S>.note_node_started()

  var pacer = Pacer.new(interval, @wiring.copies, changed), flush_by = MonotonicTime.distant_past()
  while @wait_for_turn() {
    changed.watch(watch => {
      match take @next_step(pacer.may_work()) {
        :process(_, batch) => {
          start = Clock.monotonic()
          @neighbors.while_busy(() => process_all(edit stage, batch.value, edit @emitter))
          @position += batch.size

          now = Clock.monotonic()
          @send_due(now)
          pacer.note_batch(start, now)
        }
        :save(alignment) => {
          start = @pass_marker_on()
          (output, handover) = pace.hand_over(edit stage)
          state = Freezer<S>.freeze(stage)
          @keep(Snapshot<S> { ..@snapshot(alignment, start), state }, output)
          pacer.note_save(handover)
        }
        :report(overtaken) => @report(overtaken)
        :wait(time) => {
          now = Clock.monotonic()
          if time > flush_by - now {
            @flush()
            flush_by = now + longest_linger
          }

          _ = watch.wait(time)
        }
      }
    })
  }
}

fn process_all<S: Stage>(edit stage: S, events: [S.Event], edit emitter: Emitter<S.Event>) {
  for at, event in events {
    events.prefetch(at + prefetch_distance)
    stage.process(event, edit emitter)
  }
}

// A source's inbox has one channel, which brings only the coordinator's markers.
fn Worker.run_source<S: Stage, In: Source of S.Event>(
  edit self,
  source: In,
  batch_size: Positive,
  changed: Notify,
  is_stopping: nonblocking fn() -> Bool,
) {
  // A source that's stopped may not be read after a recovery, so it can't say again that it has
  // ended.
  ended_at = if control.last_snapshot<S>(@index) is some(saved) and not saved.is_live_source {
    some(saved.position)
  } else {
    none
  }

  Control<S>.note_node_started()

  var is_live = true, idle_until = MonotonicTime.distant_past()
  while @wait_for_turn() {
    changed.watch(watch => {
      match take @next_step() {
        :process(_, _) => panic("nothing sends events to a source")
        :save(alignment) => {
          is_stopped = is_live and is_stopping()
          if is_stopped and ended_at == @position { is_live = false }

          start = @pass_marker_on()
          part = Snapshot<S> {
            ..@snapshot(alignment, start),
            is_live_source: is_live,
            is_stopped_source: is_live and is_stopped,
          }

          @keep(part, Frozen.of([]))
          @reads.note_save()
        }
        :report(overtaken) => @report(overtaken)
        :wait(_) => {
          now = Clock.monotonic()
          may_read = is_live and @full_outlets.is_empty() and not is_stopping()
          delay = if may_read { idle_until - now } else { forever }
          if delay > 0s {
            @flush()
            _ = watch.wait(delay)
            return
          }

          if now >= @brake_off_until and not @heed_brake(now) { return }

          match source.read(@position, batch_size) {
            :events(events) => @pass_on(events, batch_size)
            :idle(time) => idle_until = Clock.monotonic() + time
            :ended => {
              is_live = false
              Control<S>.note_source_ended()
            }
          }
        }
      }
    })
  }
}

// Returns false if the node has been canceled.
fn Worker.wait_for_turn(edit self) -> Bool { tasks.yield_now() and @neighbors.give_way() }

// Waits for any overdue release to return, or returns false if the source is canceled. No marker
// comes meanwhile. The source has to read before it looks for one, or a series of slow releases
// could keep it from ever reading.
fn Worker.heed_brake(edit self, now: MonotonicTime) -> Bool {
  if Brake.off_until(now) is some(time) {
    @brake_off_until = time
    return true
  }

  @flush()
  brake.wait_until_off() and @wait_for_turn()
}

fn Worker.next_step(edit self, may_work: Bool = true) -> Step<S.Event> {
  @full_outlets.retain(outlet => not Exchange<S.Event>.has_room(outlet.node, outlet.input))
  exchange.next_step<S.Event>(@index, may_work and @full_outlets.is_empty())
}

fn Worker.pass_on(edit self, take events: List<S.Event>, limit: Positive) {
  // A full channel still takes all of a read, so only the limit keeps checkpoints small.
  if events.size > limit {
    fail Fault { reason: "it gave {events.size} events for a limit of {limit}" }
  }

  @position += events.size
  if not events.is_empty() { @reads.note_events(@position) }
  @emitter.emit_all(events)
  @send_due(Clock.monotonic())
}

// Begins a save, and returns when its pause began. The marker goes first so that the nodes
// downstream don't wait for the state to be copied.
fn Worker.pass_marker_on(edit self) -> MonotonicTime {
  start = Clock.monotonic()

  // All that the saved state has emitted has to be ahead of the marker.
  @flush()
  for outlet in @outlets { exchange.send_marker<S.Event>(outlet.node, outlet.input) }
  start
}

// Returns what every node saves, with a pause from `start` until now.
fn Worker.snapshot(self, alignment: Alignment, start: MonotonicTime) -> Snapshot<S> {
  pause = Clock.monotonic() - start
  Snapshot<S> {
    name: @name,
    position: @position,
    state: none,
    is_live_source: false,
    overtaken: [],
    turn: Exchange<S.Event>.turn(@index),
    alignment,
    pause,
    wiring: @wiring,
  }
}

// Ends a save, and keeps it until its overtaken batches are known.
fn Worker.keep(edit self, take part: Snapshot<S>, take output: Frozen<List<S.Output>>) {
  @unreported = Report { part, output }
}

fn Worker.report(edit self, take overtaken: List<List<Batch<S.Event>>>) {
  var saved = @unreported.take() else panic("an inbox asks for a save before a report")
  saved.part.overtaken = overtaken
  Control<S>.record(@index, Report { part: Frozen.of(take saved.part), output: take saved.output })
}

// Sends the finished batches, and the others too if they're filling slowly. A node that's never
// idle would otherwise keep those, and its readers would get all their work just ahead of a marker.
fn Worker.send_due(edit self, now: MonotonicTime) {
  @send_ready(now)
  if now - @last_sent >= longest_linger { @flush() }
}

fn Worker.flush(edit self) {
  @emitter.flush()
  @send_ready(Clock.monotonic())
}

fn Worker.send_ready(edit self, now: MonotonicTime) {
  for (index, batch) in @emitter.take_ready() {
    @last_sent = now
    outlet = @outlets[index]
    has_room = exchange.send(outlet.node, outlet.input, batch)
    if not has_room { @full_outlets.push_unique(outlet) }
  }
}
