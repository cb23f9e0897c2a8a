// Carries batches and markers between threads. Each inbox has a lock of its own, which is taken
// once for a batch, and never while a source or a stage runs.

import tasks { Notify }

import ./channel { Batch }
import ./emitter { Positive }
import ./inbox { Inbox, Step }

// Provide this with a list that has a LockedInbox for each node.
pub port Exchange<Event: Copy + Owned> {
  // Returns whether the channel has room for more. A full channel still takes the batch, so that a
  // sender is never stuck in the middle of a step, where it couldn't save its state.
  send(node: Int, input: Size, take batch: Batch<Event>) -> Bool
  send_marker(node: Int, input: Size)
  has_room(node: Int, input: Size) -> Bool
  next_step(node: Int, has_room: Bool) -> Step<Event>
}

pub locked type LockedInbox<Event: Copy + Owned> {
  pub inbox: Inbox<Event>,
  // A channel is full once it holds this many events.
  pub capacity: Positive,
  // These wake the inbox's own node, and the sender of each input.
  pub receiver: Notify,
  pub senders: List<Notify>,
}

pub LockedInbox<Event> is Exchange<Event> {
  fn send(edit self, _node: Int, input: Size, take batch: Batch<Event>) -> Bool {
    @inbox.push(input, batch)
    @receiver.wake_all()
    @inbox.channels[input].event_count < @capacity
  }

  // The clock is read under the lock, so a wait for the lock never counts as alignment.
  fn send_marker(edit self, _node: Int, input: Size) {
    @inbox.push_marker(input, Clock.monotonic())
    @receiver.wake_all()
  }

  fn has_room(self, _node: Int, input: Size) -> Bool {
    @inbox.channels[input].event_count < @capacity
  }

  fn next_step(edit self, _node: Int, has_room: Bool) -> Step<Event> {
    step = @inbox.next(Clock.monotonic(), has_room)
    if step is :process(input, batch) {
      left = @inbox.channels[input].event_count
      if left < @capacity <= left + batch.size { @senders[input].wake_all() }
    }

    step
  }
}
