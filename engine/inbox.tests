fn batch(event: Int) -> Batch<Int> { Frozen.of([event]) }

fn at(time: Duration) -> MonotonicTime { MonotonicTime.distant_past() + time }

fn two_inputs() -> Inbox<Int> { Inbox.new([[], []], 10ms) }

test "inputs take turns" {
  var inbox = Inbox<Int>.new([[batch(1), batch(2)], [batch(3)]], 10ms)
  expect inbox.next(at(0s), true) == :process(0, batch(1))
  expect inbox.next(at(0s), true) == :process(1, batch(3))
  expect inbox.next(at(0s), true) == :process(0, batch(2))
  expect inbox.next(at(0s), true) == :wait(forever)
}

test "a node saves when all its markers have reached the front, however late" {
  var inbox = two_inputs()
  inbox.push_marker(0, at(0s))
  inbox.push(0, batch(1))
  inbox.push(1, batch(2))
  expect inbox.next(at(1ms), true) == :process(1, batch(2))
  expect inbox.next(at(1ms), true) == :wait(9001us)

  inbox.push_marker(1, at(2ms))
  time = each(2ms, 1h)
  expect inbox.next(at(time), true) == :save(Alignment { time, did_overtake: false })
  expect inbox.next(at(time), true) == :report([[], []])
  expect inbox.next(at(time), true) == :process(0, batch(1))
}

test "a blocked node overtakes just after its limit, and not at it" {
  var inbox = two_inputs()
  inbox.push(0, batch(1))
  inbox.push_marker(0, at(5ms))
  inbox.push_marker(1, at(9ms))
  expect inbox.next(at(15ms), false) == :wait(1us)
  expect inbox.next(at(15001us), false) == :save(Alignment { time: 10001us, did_overtake: true })
  expect inbox.next(at(15001us), false) == :report([[batch(1)], []])
}

test "a late marker holds up the report, and not the other inputs" {
  var inbox = two_inputs()
  inbox.push_marker(0, at(0s))
  inbox.push(0, batch(1))
  expect inbox.next(at(1s), true) is :save(_)
  expect inbox.next(at(1s), true) == :process(0, batch(1))

  inbox.push(1, batch(2))
  expect inbox.next(at(1s), true) == :process(1, batch(2))
  expect inbox.next(at(1s), true) == :wait(forever)

  inbox.push_marker(1, at(2s))
  expect inbox.next(at(2s), true) == :report([[], [batch(2)]])
  expect inbox.next(at(1h), true) == :wait(forever)
}

type Input = Int where 0 <= it < 2
type Action = send(Input) | mark(Input) | tick | step | blocked_step

test "the saved state and the overtaken events are just what preceded the markers" (
  actions: List<Action>,
) {
  empty: List<List<Int>> = [[], []]
  var inbox = two_inputs(), now = at(0s), is_marked = [false, false]
  var sent = copy empty, before_marker = copy empty, handled = copy empty, saved = copy empty

  // The actions repeat, so that a short list reaches several checkpoints.
  for event, action in actions + actions + actions + actions {
    match action {
      :send(input) => {
        inbox.push(input, batch(event))
        sent[input].push(event)
      }
      :mark(input) => if not is_marked[input] {
        inbox.push_marker(input, now)
        is_marked[input] = true
        before_marker[input] = sent[input]
      }
      :tick => now += 6ms
      :step | :blocked_step => match inbox.next(now, action is :step) {
        :process(input, events) => handled[input].extend(events.value)
        :save(_) => saved = handled
        :report(overtaken) => for input in 0..2 {
          expect replace(edit is_marked[input], false)
          expect saved[input] + overtaken[input].map(one => one[0]) == before_marker[input]
        }
        :wait(_) => {}
      }
    }
  }
}
