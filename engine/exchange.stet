// Carries batches and markers between threads. Each inbox has a lock of its own, which is taken
// once for a batch, and never while a source or a stage runs.
//
// A wake may be a system call, so it's made after the lock has been released. If a node crashes
// between the two, the lost wake does no harm, because every node is then stopped.

import tasks { Notify }

import ./channel { Batch }
import ./flow { Flow }
import ./inbox { Inbox, Step }
import ./positive { Positive }

// Returns whether the channel has room for more. A full channel still takes the batch, so that a
// sender is never stuck in the middle of a step, where it couldn't save its state.
pub fn send<Event: Copy + Owned>(node: Size, input: Size, take batch: Batch<Event>) -> Bool {
  wake(Exchange<Event>.send(node, input, batch))
}

pub fn send_marker<Event: Copy + Owned>(node: Size, input: Size) {
  Exchange<Event>.send_marker(node, input).wake_all()
}

// Unless it may work, a node is given no batch, but still takes part in checkpoints.
pub fn next_step<Event: Copy + Owned>(node: Size, may_work: Bool) -> Step<Event> {
  wake(Exchange<Event>.next_step(node, may_work))
}

// An operation's result, and the node that may have been waiting for it.
pub data Waking<T: Owned> { value: T, waiter: Notify? }

fn wake<T: Owned>(take waking: Waking<T>) -> T {
  if waking.waiter is some(waiter) { waiter.wake_all() }
  take waking.value
}

// Provide this with a list that has a LockedInbox for each node.
pub port Exchange<Event: Copy + Owned> {
  send(node: Int, input: Size, take batch: Batch<Event>) -> Waking<Bool>
  send_marker(node: Int, input: Size) -> Notify
  has_room(node: Int, input: Size) -> Bool
  next_step(node: Int, may_work: Bool) -> Waking<Step<Event>>
  turn(node: Int) -> Size
  deadline(node: Int, now: MonotonicTime) -> MonotonicTime
}

pub locked type LockedInbox<Event: Copy + Owned> {
  inbox: Inbox<Event>,
  flow: Flow,
  // These wake the inbox's own node, and the sender of each input.
  receiver: Notify,
  senders: List<Notify>,
}
  claim @flow.input_count() == @inbox.channels.size

  // An empty channel has room, unless its marker is overdue.
  claim every input, channel in @inbox.channels {
    if channel.load() == 0 { @flow.has_room(input) }
  }

  // A sender is told that there's room only while the channel holds less than its capacity, and a
  // checkpoint would save less than that for it.
  claim every input, channel in @inbox.channels {
    if @flow.has_room(input) { channel.load() < @flow.greatest_capacity() }
  }

// Returns an inbox with a channel for each sender, which starts with that sender's backlog.
// `copies` says how many of the senders each of the node's streams has.
pub fn LockedInbox.new(
  backlogs: [List<Batch<Event>>],
  copies: [Size],
  capacity: Positive,
  alignment_limit: Duration,
  receiver: Notify,
  take senders: List<Notify>,
  turn: Size = 0,
) -> LockedInbox<Event> {
  require backlogs.size == senders.size
  claim result.flow.greatest_capacity() == capacity

  // A backlog takes up room, or a channel could grow at each recovery.
  inbox = Inbox.new(backlogs, copies, alignment_limit, turn)
  var flow = Flow.new(senders.size, capacity, alignment_limit)
  for input, channel in inbox.channels { _ = flow.note_sent(input, channel.load()) }

  LockedInbox { inbox, flow, receiver, senders }
}

pub LockedInbox<Event> is Exchange<Event> {
  fn send(edit self, _node: Int, input: Size, take batch: Batch<Event>) -> Waking<Bool> {
    claim if result.value { @inbox.channels[input].load() < @flow.greatest_capacity() }

    @inbox.push(input, batch)
    should_wake = @flow.note_sent(input, @inbox.channels[input].load())
    waiter = if should_wake { some(@receiver) } else { none }
    Waking { value: @flow.has_room(input), waiter }
  }

  // The clock is read under the lock, so a wait for the lock never counts as alignment.
  fn send_marker(edit self, _node: Int, input: Size) -> Notify {
    @inbox.push_marker(input, Clock.monotonic())

    // An overdue marker makes room. Only the caller could be waiting for that, so nobody is woken.
    _ = @flow.note_drained(input, @inbox.channels[input].load())
    @receiver
  }

  fn has_room(self, _node: Int, input: Size) -> Bool {
    claim if result { @inbox.channels[input].load() < @flow.greatest_capacity() }

    @flow.has_room(input)
  }

  fn next_step(edit self, _node: Int, may_work: Bool) -> Waking<Step<Event>> {
    now = Clock.monotonic()
    var step = @inbox.next(now, may_work), waiter: Notify? = none
    if step is :process(input, batch) {
      @flow.resize(batch.size, now)
      if @flow.note_taken(input, @inbox.channels[input].load()) { waiter = @senders[input] }
    } else if may_work and step is :wait(time) {
      step = :wait(min(time, @flow.note_starved()))
    } else if step is :save(_) {
      // The other nodes on its thread may be waiting for this.
      waiter = @receiver
    }

    Waking { value: step, waiter }
  }

  fn turn(self, _node: Int) -> Size { @inbox.turn }

  fn deadline(self, _node: Int, now: MonotonicTime) -> MonotonicTime { @inbox.deadline(now) }
}
