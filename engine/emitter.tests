fn tens(event: Int) -> Int { event / 10 }

fn sent(edit emitter: Emitter<Int>) -> List<(Int, List<Int>)> {
  emitter.take_ready().map(((outlet, batch)) => (Int(outlet), copy batch.value))
}

test "copies take turns, with full batches and flushed ones" {
  var emitter = Emitter<Int>.new([Reader { copies: 2, routing: :evenly }], 2)
  for event in 0..5 { emitter.emit(event) }
  expect sent(edit emitter) == [(0, [0, 1]), (1, [2, 3])]

  emitter.flush()
  emitter.flush()
  emitter.emit(5)
  emitter.flush()
  expect sent(edit emitter) == [(0, [4]), (1, [5])]
}

test "each reader gets every event once, and a key stays with one copy" (events: List<Int>) {
  var emitter = Emitter<Int>.new(
    [Reader { copies: 1, routing: :evenly }, Reader { copies: 3, routing: :by_key(tens) }],
    2,
  )
  for event in events { emitter.emit(event) }
  emitter.flush()

  var received = List.filled_by(4, _ => List<Int>())
  for (outlet, batch) in sent(edit emitter) { received[outlet].extend(batch) }
  expect received[0] == events
  expect received[1..].flatten().sorted() == events.sorted()
  for share in received[1..] {
    expect share == events.filter(event => share.any(other => tens(other) == tens(event)))
  }
}

test "keys with a common factor are spread over the copies" {
  stride = each(1, 4, 1000, 1 << 32)
  shares = List.filled_by(400, at => copy_for_key(at * stride, 4))
  for index in 0..4 { expect shares.count(share => share == index) >= 80 }
}
