import ./helpers { batch }

fn events(batches: [Batch<Int>]) -> List<Int> { batches.flat_map(each => copy each.value) }

fn Channel.drain(edit self) -> List<Batch<Event>> {
  var popped = List<Batch<Event>>()
  while @pop() is some(next) { popped.push(next) }
  popped
}

test "a restored backlog comes out before new events" {
  var channel = Channel<Int>.new([Frozen.of([1, 2])])
  channel.push(batch(3))
  expect channel.event_count == 3
  expect events(channel.drain()) == [1, 2, 3]
  expect channel.event_count == 0
}

test "what's behind a marker waits until the receiver has saved" {
  var channel = Channel.new([batch(1)])
  channel.push_marker()
  channel.push(batch(2))
  expect events(channel.drain()) == [1]
  expect channel.is_at_marker()

  channel.cut()
  expect channel.take_overtaken().is_empty()
  expect events(channel.drain()) == [2]
}

test "a marker overtakes only what's ahead of it" {
  var channel = Channel.new([batch(1), batch(2), batch(3)])
  channel.push_marker()
  channel.push(batch(4))
  _ = channel.pop()

  channel.cut()
  expect events(channel.drain()) == [2, 3, 4]
  expect events(channel.take_overtaken()) == [2, 3]
}

test "what arrives before an overdue marker is saved too" {
  var channel = Channel.new([batch(1)])
  channel.cut()
  channel.push(batch(2))
  expect events(channel.drain()) == [1, 2]

  channel.push_marker()
  channel.push(batch(3))
  expect events(channel.take_overtaken()) == [1, 2]
  expect events(channel.drain()) == [3]
}
