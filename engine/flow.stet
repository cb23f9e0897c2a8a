// Decides when an inbox's senders stop, and when they and its node are woken. A wake costs more
// than a batch of cheap events does, so each is put off until there's a run of work to do. Nothing
// here waits or reads a clock.

import ./positive { Positive }

// With this capacity, a channel holds about as many events as pass through it in a period or two,
// up to this many. A fast stream then outlasts a thread's wait for a core, and a slow one still has
// only a short backlog to align or to save.
pub const automatic_capacity = 60 * 1024
const least_automatic_capacity = 4096

const longest_period = 5ms
const longest_doze = 2ms

// What the inbox's node is doing.
type Activity =
  // It has had a batch since it last ran out of them.
  | working
  // It has just run out. It's woken by half a channel, and otherwise looks again after a doze.
  | dozing
  // It has looked again and found nothing, so any batch wakes it.
  | asleep
  // It will look again without being woken.
  | awake

// Counts the events that a node takes in each period.
type Meter { period: Duration, start: MonotonicTime, count: Size = 0 }

// Once a period has gone by, returns how many events a period has at the latest rate.
fn Meter.add(edit self, count: Size, now: MonotonicTime) -> Int? {
  @count += count
  elapsed = now - @start
  if elapsed <= @period { return none }

  @start = now
  replace(edit @count, 0) * @period.micros() / elapsed.micros()
}

pub type Flow {
  // A channel is full from when it holds this many events until it's down to half of that.
  capacity: Positive,
  // A capacity that isn't automatic has none.
  meter: Meter?,
  is_full: List<Bool>,
  doze: Duration,
  activity: Activity = :awake,
  // Whether the node has run out of batches in the meter's current period.
  has_run_out: Bool = false,
}
  claim if @meter is not none { 4096 <= @capacity <= 61_440 }
  claim every method {
    @greatest_capacity() == (old self).greatest_capacity() and @is_full.size == old @is_full.size
  }

  claim every method except [note_sent, note_taken, note_starved] { @activity == old @activity }

pub spec fn Flow.greatest_capacity(self) -> Int {
  if @meter is none { @capacity } else { 61_440 }
}

pub spec fn Flow.input_count(self) -> Int { @is_full.size }

pub fn Flow.new(input_count: Size, capacity: Positive, alignment_limit: Duration) -> Flow {
  claim result.greatest_capacity() == capacity and result.input_count() == input_count

  // What gathers in a channel is ahead of the next marker, so a short limit shortens both.
  period = min(longest_period, alignment_limit / 2)
  doze = min(longest_doze, alignment_limit / 5)

  var flow = Flow { capacity, meter: none, is_full: List.filled(input_count, false), doze }
  if capacity == automatic_capacity {
    flow.capacity = least_automatic_capacity
    flow.meter = Meter { period, start: MonotonicTime.distant_past() }
  }

  flow
}

pub fn Flow.has_room(self, input: Size) -> Bool { not @is_full[input] }

// Notes that a batch has brought a channel up to `queued` events. Returns whether to wake the node.
pub fn Flow.note_sent(edit self, input: Size, queued: Size) -> Bool {
  require input < @is_full.size
  claim @has_room(input) == ((old self).has_room(input) and queued < @capacity)

  // A node is never left asleep with a batch, or dozing with a channel that has just filled.
  claim if old @activity is :asleep { result }
  claim if old @activity is :dozing and queued >= @capacity { result }
  claim result or @activity == old @activity

  if queued >= @capacity { @is_full[input] = true }

  should_wake = @activity is :asleep or (@activity is :dozing and queued > @capacity / 2)
  if should_wake { @activity = :awake }
  should_wake
}

// Notes that the node has taken a batch, and left `queued` events. Returns whether to wake the
// channel's sender.
pub fn Flow.note_taken(edit self, input: Size, queued: Size) -> Bool {
  require input < @is_full.size
  claim if queued == 0 { @has_room(input) }
  claim result == (@has_room(input) and not (old self).has_room(input))

  @activity = :working
  @note_drained(input, queued)
}

// Notes that a channel is down to `queued` events. Returns whether that has made room in it.
pub fn Flow.note_drained(edit self, input: Size, queued: Size) -> Bool {
  require input < @is_full.size

  // A sender is never left waiting for a channel that's empty, or that has room again.
  claim if queued == 0 { @has_room(input) }
  claim result == (@has_room(input) and not (old self).has_room(input))

  queued <= @capacity / 2 and replace(edit @is_full[input], false)
}

// Fits an automatic capacity to the node's speed, given that it has just taken `count` events.
pub fn Flow.resize(edit self, count: Size, now: MonotonicTime) {
  edit meter = @meter else return
  per_period = meter.add(count, now) else return

  // A node that keeps up seldom has full channels to align behind, so it can have longer ones. They
  // shrink slowly, or each short stall would make the next one likelier.
  periods = if replace(edit @has_run_out, false) { 2 } else { 1 }
  wanted = max(periods * per_period / @is_full.size, @capacity - @capacity / 8)
  @capacity = wanted.clamp(least_automatic_capacity, automatic_capacity)
}

// Notes that the node wants a batch, and there's none. Returns the longest that it may wait.
pub fn Flow.note_starved(edit self) -> Duration {
  // With the claims of `note_sent`, this keeps a waiting node from being forgotten.
  claim @activity is :asleep or (@activity is :dozing and result == @doze)

  @has_run_out = true
  @activity = if @activity is :working and @doze > 0s { :dozing } else { :asleep }
  if @activity is :dozing { @doze } else { forever }
}
