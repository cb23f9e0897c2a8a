import ./helpers { Nothing, at }
import ./inbox { Alignment }

fn two_sources() -> Coordinator<Nothing> {
  var coordinator = Coordinator<Nothing>.new(2, 2, 1s, at(0s))
  for _ in 0..2 { coordinator.note_node_started() }
  coordinator
}

fn report(position: Size) -> NodeReport<Nothing> {
  snapshot = Snapshot<Nothing> {
    name: "source",
    position,
    state: none,
    is_live_source: true,
    overtaken: [],
    alignment: Alignment { time: 0s, did_overtake: false },
    pause: 0s,
  }

  Report { part: Frozen.of(snapshot), output: Frozen.of([position]) }
}

test "checkpoints start an interval apart, and never overlap" {
  var coordinator = two_sources()
  expect coordinator.next(at(400ms)) is :wait(first) and first == 600ms
  expect coordinator.next(at(1s)) is :start_checkpoint

  for node in 0..2 { coordinator.record(node, report(node + 5)) }
  expect coordinator.next(at(1100ms)) is :release(done, output)
    and done.id == 1
    and output == [5, 6]
  expect coordinator.next(at(1100ms)) is :wait(second) and second == 900ms
  expect coordinator.next(at(2s)) is :start_checkpoint
  expect coordinator.next(at(1h)) is :wait(third) and third == forever
}

test "a checkpoint starts at once when the last source has ended" {
  var coordinator = two_sources()
  coordinator.note_source_ended()
  expect coordinator.next(at(0s)) is :wait(_)
  coordinator.note_source_ended()
  expect coordinator.next(at(0s)) is :start_checkpoint
}

test "a checkpoint starts at once when a stop has been asked for" {
  var coordinator = two_sources()
  expect coordinator.next(at(0s), is_stopping: false) is :wait(_)
  expect coordinator.next(at(0s), is_stopping: true) is :start_checkpoint
}

test "no checkpoint starts until every node has its state back" {
  var coordinator = two_sources()
  coordinator.restart(at(0s))
  for _ in 0..2 {
    expect coordinator.next(at(1h)) is :wait(time) and time == forever
    coordinator.note_node_started()
  }

  expect coordinator.next(at(1h)) is :start_checkpoint
}

test "the first crash stops the job, and a restart forgets it and the ended sources" {
  var coordinator = two_sources()
  for _ in 0..2 { coordinator.note_source_ended() }
  for node in [1, 0] {
    coordinator.note_crash(NodeCrash { node, reason: "planned", suspect_nodes: [node] })
  }

  expect coordinator.next(at(0s)) is :stop(crash) and crash.node == 1

  coordinator.restart(at(5s))
  for _ in 0..2 { coordinator.note_node_started() }
  expect coordinator.next(at(5s)) is :wait(time) and time == 1s
}
