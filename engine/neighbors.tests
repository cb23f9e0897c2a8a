import sim
import tasks

import ./exchange as exchanges { LockedInbox }

const limit = 1ms

// Time passes, and no other node of the thread runs.
fn pass_the_limit() { sim.block_core(2 * limit) }

fn give_way_and_save(node: Size, stages: [Neighbor]) {
  var neighbors = Neighbors<Int>.new(node, stages)
  expect neighbors.give_way()
  expect exchanges.next_step<Int>(node, true) is :save(_)
  expect exchanges.next_step<Int>(node, true) is :report(_)
}

test "a stage doesn't go on waiting for a neighbor that has saved, and is already late again" {
  sim.set_max_delay(0ms)
  stages = List.filled_by(2, node => Neighbor { node, changed: Notify.new() })
  with Busy = BusyStages.new(2),
      Exchange = stages.map(stage => {
        LockedInbox<Int>.new([[]], [1], 8, limit, stage.changed, [Notify.new()])
      }) {
    exchanges.send_marker<Int>(1, 0)
    pass_the_limit()

    _ = tasks.each_index(3, task => match task {
      // Stage 0 waits for stage 1, and doesn't get the thread back until both are late.
      0 => give_way_and_save(0, stages)
      1 => {
        give_way_and_save(1, stages)
        exchanges.send_marker<Int>(0, 0)
        pass_the_limit()
        exchanges.send_marker<Int>(1, 0)
        give_way_and_save(1, stages)
      }
      else => pass_the_limit()
    })
  }
}
