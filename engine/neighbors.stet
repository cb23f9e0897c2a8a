// Makes the nodes that share a thread give way to a stage whose alignment limit has passed. Without
// this, each of them would take its turn, and handle a batch, before that stage could save.

import tasks { Notify }

import ./exchange { Exchange }

// A stage, and what's woken when it saves.
pub data Neighbor { node: Size, changed: Notify }

// One node's view of its thread.
pub type Neighbors<Event: Copy + Owned> {
  node: Size,
  // The stages on the thread, which may include this node. There are none if it's alone there.
  stages: List<Neighbor>,
  // None of them can be late until after this, so most batches need no look at their inboxes.
  first_deadline: MonotonicTime = MonotonicTime.distant_past(),
}

pub fn Neighbors.new(node: Size, take stages: List<Neighbor>) -> Neighbors<Event> {
  Neighbors { node, stages }
}

// Waits until the node may take its next step, or returns false if it's canceled.
pub fn Neighbors.give_way(edit self) -> Bool {
  // Every wake leads to a whole new look, since by then this node may be late itself, and the stage
  // may be waiting for it. The stage saves on this thread, so it can't do so just before the wait.
  while @find_late() is some(stage) {
    if stage.changed.wait() is not :woke { return false }
  }

  true
}

// Runs the node's work on a batch. If that waits, the node can't save meanwhile, so the others
// don't stop for it.
pub inline fn Neighbors.while_busy<Event: Copy + Owned, E>(self, work: fn() fails E) {
  if not @stages.is_empty() { Busy.set(@node, true) }
  work()
  if not @stages.is_empty() { Busy.set(@node, false) }
}

// Returns a stage that should save first. A node that's late itself starts to wait for no other,
// so waits never form a circle.
fn Neighbors.find_late(edit self) -> Neighbor? {
  if @stages.is_empty() { return none }

  now = Clock.monotonic()
  if now <= @first_deadline { return none }

  var late: Neighbor? = none, first_deadline = MonotonicTime.distant_future()
  for stage in @stages {
    deadline = Exchange<Event>.deadline(stage.node, now)
    first_deadline = min(first_deadline, deadline)
    if now <= deadline { continue }
    if stage.node == @node { return none }
    if not Busy.has(stage.node) { late = stage }
  }

  @first_deadline = first_deadline
  late
}

// Says which of one thread's stages are in the middle of a batch. Provide one for each thread.
pub shared port Busy = BusyStages { set, has }

pub type BusyStages { by_node: List<Bool> }

pub fn BusyStages.new(node_count: Size) -> BusyStages {
  BusyStages { by_node: List.filled(node_count, false) }
}

fn BusyStages.set(edit self, node: Size, is_busy: Bool) { @by_node[node] = is_busy }

fn BusyStages.has(self, node: Size) -> Bool { @by_node[node] }
