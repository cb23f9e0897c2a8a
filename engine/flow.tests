test "a sender stops at a full channel, and is woken once, when half of it has drained" {
  var flow = Flow.new(2, 8, 10ms)
  _ = flow.note_sent(0, 7)
  expect flow.has_room(0)
  _ = flow.note_sent(0, 8)
  expect not flow.has_room(0) and flow.has_room(1)

  expect not flow.note_taken(0, 5) and not flow.has_room(0)
  expect flow.note_taken(0, 4) and flow.has_room(0)
  expect not flow.note_taken(0, 3)
}

test "a node that has just run out is woken once, by half a channel" {
  var flow = Flow.new(1, 8, 10ms)
  _ = flow.note_taken(0, 0)
  expect flow.note_starved() == 2ms
  expect [1, 4, 5, 6].map(queued => flow.note_sent(0, queued)) == [false, false, true, false]
}

test "a node that finds nothing after a doze is woken by any batch" {
  var flow = Flow.new(1, 8, forever)
  _ = flow.note_taken(0, 0)
  expect flow.note_starved() == 2ms
  expect flow.note_starved() == forever
  expect flow.note_sent(0, 1)
}

test "a short alignment limit shortens the doze, or rules it out" {
  (limit, wait) = each((1ms, 200us), (0s, forever))
  var flow = Flow.new(1, 8, limit)
  _ = flow.note_taken(0, 0)
  expect flow.note_starved() == wait
}
