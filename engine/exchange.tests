import cores
import sim

import ./flow as flows

test "two senders on other threads fill their channels, and are woken as they drain" {
  receiver = Notify.new()
  senders = List.filled_by(2, _ => Notify.new())
  with Exchange = LockedInbox<Int>.new([[], []], [1, 1], 2, 1s, receiver, senders) {
    simulate(only: [], () => cores.each(3, thread => {
      if thread < 2 {
        for event in 0..5 {
          if not send<Int>(0, thread, Frozen.of([event])) {
            expect senders[thread].wait_until(() => Exchange<Int>.has_room(0, thread))
          }
        }
      } else {
        var counts = [0, 0]
        while counts != [5, 5] {
          receiver.watch(watch => {
            match next_step<Int>(0, true) {
              :process(input, batch) => {
                expect batch[0] == counts[input]
                counts[input] += 1
              }
              :wait(time) => {
                end = watch.wait(time)
                expect end is :woke or (end is :timed_out and time == 2ms)
              }
              :save(_) | :report(_) => panic("no marker was sent")
            }
          })
        }
      }
    }))
  }
}

test "an automatic capacity holds 5 ms of what the node has been taking" {
  sim.set_max_delay(0ms)
  changed = Notify.new()
  with Exchange =
      LockedInbox<Int>.new([[]], [1], flows.automatic_capacity, 10ms, changed, [changed]) {
    (per_millisecond, capacity) = each((1, 5000), (3, 15_000), (10, 50_000))
    batch = Frozen.of(List.filled(1000, 0))
    for _ in 0..20 {
      _ = tasks.sleep(1ms)
      for _ in 0..per_millisecond {
        _ = send<Int>(0, 0, batch)
        expect next_step<Int>(0, true) is :process(_, _)
      }
    }

    var queued = batch.size
    while send<Int>(0, 0, batch) { queued += batch.size }
    expect queued == capacity
  }
}
