// What the loops in source_worker.stet and stage_worker.stet have in common: taking turns, sending
// batches and markers, and handing in a node's part of a checkpoint.
//
// A cancel can cut a wait short inside the user's code, and leave an event half handled. So the
// loops look for a cancel before every step, and never save after one.

import tasks { Notify }

import ./channel { Batch }
import ./checkpoint { Snapshot }
import ./control { Control }
import ./emitter { Emitter }
import ./exchange { Exchange }
import ./inbox { Alignment, Step }
import ./ledger { Report }
import ./neighbors { Neighbor, Neighbors }
import ./pipeline { Node, Outlet, Source, Stage, Wiring }
import ./positive { Positive }

// A node that emits slowly, or often runs out for a moment, keeps its unfinished batches for up to
// this long, since sending them each time would make many small ones.
pub const longest_linger = 5ms

pub type Worker<S: Stage> {
  pub readonly index: Size,
  name: Text,
  pub readonly wiring: Wiring,
  // This is woken whenever the node may have something new to do.
  pub readonly changed: Notify,
  // How many events it has read or processed.
  pub position: Size,
  pub emitter: Emitter<S.Event>,
  pub readonly neighbors: Neighbors<S.Event>,
  outlets: List<Outlet>,
  // The outlets that haven't been seen to have room. Only this node adds to them, so the others
  // still have it.
  full_outlets: List<Outlet>,
  last_sent: MonotonicTime = MonotonicTime.distant_past(),
  // What has been saved, and waits for its overtaken batches.
  unreported: Report<Snapshot<S>, S.Output>? = none,
}

// Starts the node with this index from the last complete checkpoint. That's the same one for every
// node, since no other can complete until all have started. If it shares its thread, `neighbors`
// has the stages there.
pub fn Worker.new<S: Stage, In: Source of S.Event>(
  node: Node<In, S>,
  index: Size,
  batch_size: Positive,
  changed: Notify,
  take neighbors: List<Neighbor>,
) -> Worker<S> {
  Worker {
    index,
    name: node.name,
    wiring: node.wiring,
    changed,
    position: control.last_snapshot<S>(index)?.position else 0,
    emitter: Emitter.new(node.readers, batch_size),
    neighbors: Neighbors.new(index, neighbors),
    outlets: node.outlets,
    full_outlets: node.outlets,
  }
}

// Returns false if the node has been canceled.
pub fn Worker.wait_for_turn(edit self) -> Bool { tasks.yield_now() and @neighbors.give_way() }

pub fn Worker.next_step(edit self, may_work: Bool = true) -> Step<S.Event> {
  @full_outlets.retain(outlet => not Exchange<S.Event>.has_room(outlet.node, outlet.input))
  exchange.next_step<S.Event>(@index, may_work and @has_room())
}

// Returns whether all of its channels had room at its last step.
pub fn Worker.has_room(self) -> Bool { @full_outlets.is_empty() }

// Begins a save, and returns when its pause began. The marker goes first so that the nodes
// downstream don't wait for the state to be copied.
pub fn Worker.pass_marker_on(edit self) -> MonotonicTime {
  start = Clock.monotonic()

  // All that the saved state has emitted has to be ahead of the marker.
  @flush()
  for outlet in @outlets { exchange.send_marker<S.Event>(outlet.node, outlet.input) }
  start
}

// Returns what every node saves, with a pause from `start` until now.
pub fn Worker.snapshot(self, alignment: Alignment, start: MonotonicTime) -> Snapshot<S> {
  pause = Clock.monotonic() - start
  Snapshot<S> {
    name: @name,
    position: @position,
    state: none,
    is_live_source: false,
    overtaken: [],
    turn: Exchange<S.Event>.turn(@index),
    alignment,
    pause,
    wiring: @wiring,
  }
}

// Ends a save, and keeps it until its overtaken batches are known.
pub fn Worker.keep(edit self, take part: Snapshot<S>, take output: Frozen<List<S.Output>>) {
  @unreported = Report { part, output }
}

pub fn Worker.report(edit self, take overtaken: List<List<Batch<S.Event>>>) {
  var saved = @unreported.take() else panic("an inbox asks for a save before a report")
  saved.part.overtaken = overtaken
  Control<S>.record(@index, Report { part: Frozen.of(take saved.part), output: take saved.output })
}

// Sends the finished batches, and the others too if they're filling slowly. A node that's never
// idle would otherwise keep those, and its readers would get all their work just ahead of a marker.
pub fn Worker.send_due(edit self, now: MonotonicTime) {
  @send_ready(now)
  if now - @last_sent >= longest_linger { @flush() }
}

pub fn Worker.flush(edit self) {
  @emitter.flush()
  @send_ready(Clock.monotonic())
}

fn Worker.send_ready(edit self, now: MonotonicTime) {
  for (index, batch) in @emitter.take_ready() {
    @last_sent = now
    outlet = @outlets[index]
    has_room = exchange.send(outlet.node, outlet.input, batch)
    if not has_room { @full_outlets.push_unique(outlet) }
  }
}
