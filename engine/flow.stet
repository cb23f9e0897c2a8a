// Decides when an inbox's senders stop, and when they and its node are woken. A wake costs more
// than a batch of cheap events does, so each is put off until there's a run of work to do. Nothing
// here waits or reads a clock.

import ./emitter { Positive }

const longest_doze = 2ms

// What the inbox's node is doing.
type Activity =
  // It has had a batch since it last ran out of them.
  | working
  // It has just run out. It's woken by half a channel, and otherwise looks again after a doze.
  | dozing
  // It has looked again and found nothing, so any batch wakes it.
  | asleep
  // It will look again without being woken.
  | awake

pub type Flow {
  // A channel is full from when it holds this many events until it's down to half of that.
  capacity: Positive,
  is_full: List<Bool>,
  doze: Duration,
  activity: Activity = :awake,
}

pub fn Flow.new(input_count: Size, capacity: Positive, alignment_limit: Duration) -> Flow {
  // What gathers during a doze is ahead of the next marker, so it has to be well within the limit.
  doze = min(longest_doze, alignment_limit / 5)
  Flow { capacity, is_full: List.filled(input_count, false), doze }
}

pub fn Flow.has_room(self, input: Size) -> Bool { not @is_full[input] }

// Notes that a batch has brought a channel up to `queued` events. Returns whether to wake the node.
pub fn Flow.note_sent(edit self, input: Size, queued: Size) -> Bool {
  if queued >= @capacity { @is_full[input] = true }

  should_wake = @activity is :asleep or (@activity is :dozing and queued > @capacity / 2)
  if should_wake { @activity = :awake }
  should_wake
}

// Notes that the node has taken a batch, and left `queued` events. Returns whether to wake the
// channel's sender.
pub fn Flow.note_taken(edit self, input: Size, queued: Size) -> Bool {
  @activity = :working
  queued <= @capacity / 2 and replace(edit @is_full[input], false)
}

// Notes that the node wants a batch, and there's none. Returns the longest that it may wait.
pub fn Flow.note_starved(edit self) -> Duration {
  @activity = if @activity is :working and @doze > 0s { :dozing } else { :asleep }
  if @activity is :dozing { @doze } else { forever }
}
