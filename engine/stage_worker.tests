import sim
import tasks { Notify }

import ./control { LockedCoordinator }
import ./coordinator { Coordinator }
import ./exchange { Exchange, LockedInbox }
import ./neighbors { Busy, BusyStages }
import ./pace { StartCount, Starts }
import ./pipeline { Node, Outlet, Source, Supply }

type Relay {}

Relay is Source {
  fn read(self, _position: Size, _limit: Size) -> Supply<Int> { :ended }
}

Relay is Stage {
  fn process(edit self, event: Int, edit downstream: Emitter<Int>) { downstream.emit(event) }
  fn take_output(edit self) -> List<Int> { [] }
}

// A real copy takes no simulated time.
shared type SlowFreezer {}

SlowFreezer is Freezer<Relay> {
  fn freeze(edit self, value: Relay) -> Frozen<Relay> {
    Sim.delay(30)
    Frozen.of(copy value)
  }
}

fn new_inbox() -> LockedInbox<Int> {
  LockedInbox.new([[]], [1], 8, 1s, Notify.new(), [Notify.new()])
}

test "a stage sends its events and its marker before it copies its state, and times the copy" {
  sim.set_max_delay(0ms)
  node = Node<Relay, Relay> {
    name: "relay",
    role: :stage(Relay {}),
    readers: [emitter.Reader { copies: 1, routing: :evenly }],
    outlets: [Outlet { node: 1, input: 0 }],
  }

  var coordinator = Coordinator<Relay>.new(1, 0, 1s, Clock.monotonic())
  coordinator.note_node_started()
  with Exchange = List.filled_by(2, _ => new_inbox()),
      Control = LockedCoordinator<Relay> { coordinator, changed: Notify.new() },
      Starts = StartCount.new(),
      Busy = BusyStages.new(2),
      Freezer = SlowFreezer {} {
    expect Control<Relay>.next_duty(false) is :start_checkpoint
    _ = exchange.send<Int>(0, 0, Frozen.of([7]))
    exchange.send_marker<Int>(0, 0)
    start = Clock.monotonic()
    _ = tasks.limit_waits(
      100ms,
      () => run(Worker<Relay>.new(node, 0, 4, Notify.new(), []), Relay {}, 1s),
    )

    expect Control<Relay>.next_duty(false) is :release(checkpoint, _)
      and checkpoint.snapshots[0].pause == 30ms

    // The next stage's alignment began when the marker reached it.
    expect exchange.next_step<Int>(1, true) == :process(0, Frozen.of([7]))
    expect exchange.next_step<Int>(1, true) is :save(alignment)
      and alignment.time == Clock.monotonic() - start
  }
}
