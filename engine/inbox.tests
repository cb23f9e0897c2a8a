import ./helpers { at, batch }

fn two_inputs() -> Inbox<Int> { Inbox.new([[], []], [1, 1], 10ms) }

test "inputs take turns" {
  var inbox = Inbox<Int>.new([[batch(1), batch(2)], [batch(3)]], [1, 1], 10ms)
  expect inbox.next(at(0s), true) == :process(0, batch(1))
  expect inbox.next(at(0s), true) == :process(1, batch(3))
  expect inbox.next(at(0s), true) == :process(0, batch(2))
  expect inbox.next(at(0s), true) == :wait(forever)
}

// Returns the inputs of the next batches.
fn served(edit inbox: Inbox<Int>, count: Int) -> List<Int> {
  var inputs = List<Int>()
  for _ in 0..count {
    :process(input, _) = inbox.next(at(0s), true) else panic("it has enough")
    inputs.push(input)
  }

  inputs
}

fn batches(count: Int, size: Int) -> List<Batch<Int>> {
  List.filled(count, Frozen.of(List.filled(size, 0)))
}

test "streams share a node by their events, and so do the copies that send one stream" {
  var inbox = Inbox<Int>.new([batches(9, 3), batches(9, 1)], each([1, 1], [2]), 10ms)
  expect served(edit inbox, 12).count(input => input == 0) == 3
}

test "an input that has been idle gets no more than its share afterward" {
  var inbox = Inbox<Int>.new([batches(20, 1), []], [1, 1], 10ms)
  _ = served(edit inbox, 10)
  for event in 0..10 { inbox.push(1, batch(event)) }
  expect served(edit inbox, 10).count(input => input == 0) == 5
}

test "after a recovery, each channel with saved events is served once first, from the saved turn" {
  var inbox = Inbox<Int>.new(List.filled(4, batches(9, 1)), [3, 1], 10ms, turn: 2)
  expect served(edit inbox, 7) == [2, 3, 0, 1, 3, 0, 3]
}

test "a node saves when all its markers have reached the front, however late" {
  var inbox = two_inputs()
  inbox.push_marker(0, at(0s))
  inbox.push(0, batch(1))
  inbox.push(1, batch(2))
  expect inbox.next(at(1ms), true) == :process(1, batch(2))
  expect inbox.next(at(1ms), true) == :wait(9001us)

  inbox.push_marker(1, at(2ms))
  time = each(2ms, 1h)
  expect inbox.next(at(time), true) == :save(Alignment { time, did_overtake: false })
  expect inbox.next(at(time), true) == :report([[], []])
  expect inbox.next(at(time), true) == :process(0, batch(1))
}

test "a blocked node overtakes just after its limit, and not at it" {
  var inbox = two_inputs()
  inbox.push(0, batch(1))
  inbox.push_marker(0, at(5ms))
  inbox.push_marker(1, at(9ms))
  expect inbox.next(at(15ms), false) == :wait(1us)
  expect inbox.next(at(15001us), false) == :save(Alignment { time: 10001us, did_overtake: true })
  expect inbox.next(at(15001us), false) == :report([[batch(1)], []])
}

test "a late marker holds up the report, and not the other inputs" {
  var inbox = two_inputs()
  inbox.push_marker(0, at(0s))
  inbox.push(0, batch(1))
  expect inbox.next(at(1s), true) is :save(_)
  expect inbox.next(at(1s), true) == :process(0, batch(1))

  inbox.push(1, batch(2))
  expect inbox.next(at(1s), true) == :process(1, batch(2))
  expect inbox.next(at(1s), true) == :wait(forever)

  inbox.push_marker(1, at(2s))
  expect inbox.next(at(2s), true) == :report([[], [batch(2)]])
  expect inbox.next(at(1h), true) == :wait(forever)
}

type Input = Int where 0 <= it < 2
type Action = send(Input) | mark(Input) | tick | step | blocked_step

test "the saved state and the overtaken events are just what preceded the markers" (
  actions: List<Action>,
) {
  empty: List<List<Int>> = [[], []]
  var inbox = two_inputs(), now = at(0s), is_marked = [false, false]
  var sent = copy empty, before_marker = copy empty, handled = copy empty, saved = copy empty

  // The actions repeat, so that a short list reaches several checkpoints.
  for event, action in actions + actions + actions + actions {
    match action {
      :send(input) => {
        inbox.push(input, batch(event))
        sent[input].push(event)
      }
      :mark(input) => if not is_marked[input] {
        inbox.push_marker(input, now)
        is_marked[input] = true
        before_marker[input] = sent[input]
      }
      :tick => now += 6ms
      :step | :blocked_step => match inbox.next(now, action is :step) {
        :process(input, events) => handled[input].extend(events.value)
        :save(_) => saved = handled
        :report(overtaken) => for input in 0..2 {
          expect replace(edit is_marked[input], false)
          expect saved[input] + overtaken[input].map(one => one[0]) == before_marker[input]
        }
        :wait(_) => {}
      }
    }
  }
}
