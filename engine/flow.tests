import ./helpers { at }

test "a sender stops at a full channel, and is woken once, when half of it has drained" {
  var flow = Flow.new(2, 8, 10ms)
  _ = flow.note_sent(0, 7)
  expect flow.has_room(0)
  _ = flow.note_sent(0, 8)
  expect not flow.has_room(0) and flow.has_room(1)

  expect not flow.note_taken(0, 5) and not flow.has_room(0)
  expect flow.note_taken(0, 4) and flow.has_room(0)
  expect not flow.note_taken(0, 3)
}

test "a node that has just run out is woken once, by half a channel" {
  var flow = Flow.new(1, 8, 10ms)
  _ = flow.note_taken(0, 0)
  expect flow.note_starved() == 2ms
  expect [1, 4, 5, 6].map(queued => flow.note_sent(0, queued)) == [false, false, true, false]
}

test "a node that finds nothing after a doze is woken by any batch" {
  var flow = Flow.new(1, 8, forever)
  _ = flow.note_taken(0, 0)
  expect flow.note_starved() == 2ms
  expect flow.note_starved() == forever
  expect flow.note_sent(0, 1)
}

test "a short alignment limit shortens the doze, or rules it out" {
  (limit, wait) = each((1ms, 200us), (0s, forever))
  var flow = Flow.new(1, 8, limit)
  _ = flow.note_taken(0, 0)
  expect flow.note_starved() == wait
}

// Has the node take `count` events in each millisecond from `first` up to `end`.
fn Flow.take_steadily(edit self, count: Size, first: Int, end: Int) {
  for tick in first..end { @resize(count, at(tick * 1ms)) }
}

test "an automatic capacity follows the node's speed, up and down, within its bounds" {
  var flow = Flow.new(2, automatic_capacity, 10ms)
  expect flow.capacity == 4096

  for turn, (count, capacity) in [(10_000, 25_000), (1_000_000, 61_440), (100, 4096)] {
    flow.take_steadily(count, turn * 200, turn * 200 + 200)
    expect flow.capacity == capacity
  }
}

test "an automatic capacity is doubled for a node that keeps up, and outlasts a stall" {
  var flow = Flow.new(1, automatic_capacity, 10ms)
  flow.resize(1, at(1s))
  _ = flow.note_starved()
  flow.resize(16_000, at(1010ms))
  expect flow.capacity == 16_000

  flow.resize(1, at(1020ms))
  expect flow.capacity == 14_000
}

test "an automatic capacity leaves time to align" {
  (limit, capacity) = each((0s, 4096), (2ms, 10_000), (forever, 50_000))
  var flow = Flow.new(1, automatic_capacity, limit)
  flow.take_steadily(10_000, 0, 20)
  expect flow.capacity == capacity
}

test "any other capacity stays as it is" {
  capacity = each(1, 4096, 1_000_000)
  var flow = Flow.new(1, capacity, 10ms)
  flow.take_steadily(each(1, 10_000_000), 0, 20)
  expect flow.capacity == capacity
}
