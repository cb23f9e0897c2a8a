fn tens(event: Int) -> Int { event / 10 }

fn sent(edit emitter: Emitter<Int>) -> List<(Int, List<Int>)> {
  emitter.take_ready().map(((outlet, batch)) => (Int(outlet), copy batch.value))
}

test "copies take turns, with full batches and flushed ones" {
  var emitter = Emitter<Int>.new([Reader { copies: 2, routing: :evenly }], 2)
  for event in 0..5 { emitter.emit(event) }
  expect sent(edit emitter) == [(0, [0, 1]), (1, [2, 3])]

  emitter.flush()
  emitter.flush()
  emitter.emit(5)
  emitter.flush()
  expect sent(edit emitter) == [(0, [4]), (1, [5])]
}

test "each reader gets every event once, and a key stays with one copy" (events: List<Int>) {
  var emitter = Emitter<Int>.new(
    [Reader { copies: 1, routing: :evenly }, Reader { copies: 3, routing: :by_key(tens) }],
    2,
  )
  for event in events { emitter.emit(event) }
  emitter.flush()

  var received = List.filled_by(4, _ => List<Int>())
  for (outlet, batch) in sent(edit emitter) { received[outlet].extend(batch) }
  expect received[0] == events
  expect received[1..].flatten().sorted() == events.sorted()
  for share in received[1..] {
    expect share == events.filter(event => share.any(other => tens(other) == tens(event)))
  }
}

test "keys with a common factor are spread over the copies" {
  stride = each(1, 4, 1000, 1 << 32)
  shares = List.filled_by(400, at => copy_for_key(at * stride, 4))
  for index in 0..4 { expect shares.count(share => share == index) >= 80 }
}

test "a key goes to the copy that has it in checkpoints that are already stored" {
  keys = [0, 1, 2, 7, 1000, -1, 1 << 40]
  expect keys.map(key => copy_for_key(key, 3)) == [0, 1, 0, 0, 0, 1, 0]
  expect keys.map(key => copy_for_key(key, 100)) == [0, 61, 23, 32, 3, 38, 29]
}

// The plain version sorts each event as it's emitted.
type PlainEmitter {
  lanes: List<PlainLane>,
  batch_size: Positive,
  filling: List<List<Int>>,
  ready: List<(Int, List<Int>)> = [],
}

type PlainLane { reader: Reader<Int>, first_outlet: Size, turn: Size = 0 }

fn PlainEmitter.new(readers: [Reader<Int>], batch_size: Positive) -> PlainEmitter {
  var lanes = List<PlainLane>(), outlet_count: Size = 0
  for reader in readers {
    lanes.push(PlainLane { reader, first_outlet: outlet_count })
    outlet_count += reader.copies
  }

  PlainEmitter { lanes, batch_size, filling: List.filled_by(outlet_count, _ => List<Int>()) }
}

fn PlainEmitter.emit(edit self, event: Int) {
  for index in 0..@lanes.size {
    lane = @lanes[index]
    outlet = lane.first_outlet + match lane.reader.routing {
      :evenly => lane.turn
      :by_key(key_of) => copy_for_key(key_of(event), lane.reader.copies)
    }

    @filling[outlet].push(event)
    if @filling[outlet].size == @batch_size { @finish_batch(index, outlet) }
  }
}

fn PlainEmitter.flush(edit self) {
  for lane in 0..@lanes.size {
    first = @lanes[lane].first_outlet
    for outlet in first..first + @lanes[lane].reader.copies {
      if not @filling[outlet].is_empty() { @finish_batch(lane, outlet) }
    }
  }
}

fn PlainEmitter.finish_batch(edit self, lane: Size, outlet: Size) {
  @ready.push((outlet, @filling[outlet].take()))
  @lanes[lane].turn = (@lanes[lane].turn + 1) % @lanes[lane].reader.copies
}

type Few = Int where 1 <= it <= 5
type Call = emit(Int) | emit_all(List<Int>) | flush | take_ready

fn expect_same_batches(readers: [Reader<Int>], batch_size: Positive, calls: [Call]) {
  var fast = Emitter<Int>.new(readers, batch_size), plain = PlainEmitter.new(readers, batch_size)
  for call in calls + [Call.flush, Call.take_ready] {
    match call {
      :emit(event) => {
        fast.emit(event)
        plain.emit(event)
      }
      :emit_all(events) => {
        fast.emit_all(events)
        for event in events { plain.emit(event) }
      }
      :flush => {
        fast.flush()
        plain.flush()
      }
      // The sort is stable, so this compares the order within each outlet.
      :take_ready => expect sent(edit fast).sorted_by(each => each.0)
        == plain.ready.take().sorted_by(each => each.0)
    }
  }
}

test "any calls give the plain version's batches" (
  shapes: List<(Few, Bool)>,
  batch_size: Few,
  calls: List<Call>,
) {
  readers = shapes.map(((copies, is_keyed)) => Reader<Int> {
    copies,
    routing: if is_keyed { :by_key(tens) } else { :evenly },
  })

  expect_same_batches(readers, batch_size, calls)
}

test "reads of the usual size, and others, give the plain version's batches" {
  sizes = [1024, 1024, 205, 819, 0, 1023, 1024, 1, 5000]
  expect_same_batches(
    [Reader { copies: 2, routing: :evenly }, Reader { copies: 2, routing: :by_key(tens) }],
    1024,
    sizes.map(size => Call.emit_all(List.filled_by(size, at => at * size))),
  )
}
