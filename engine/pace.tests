import cores
import sim
import tasks

import ./helpers { at }

// Returns how long a stage that's never idle works after this handover, up to a minute.
fn work_after(worked: Duration, handover: Handover, copies: Int = 1) -> Duration {
  var pace = Pace.new(10ms, copies), time = 1ms
  expect not pace.note_batch(worked, at(1h))
  pace.note_save(handover, at(1h))
  while time < 1m and not pace.note_batch(1ms, at(1h + time)) { time += 1ms }
  time
}

fn copied_in(copy_time: Duration) -> Handover { Handover { is_empty: false, copy_time } }

test "a stage works for as long as makes 50 ms of copying, among all its copies" {
  expect work_after(200ms, copied_in(100ms)) == 100ms
  expect work_after(200ms, copied_in(10ms)) == 1s
  expect work_after(200ms, copied_in(10ms), copies: 4) == 250ms
}

test "output that doesn't shrink with the work still leaves time to work" {
  expect work_after(1ms, copied_in(1s)) == 50ms
  expect work_after(1ms, copied_in(1s), copies: 50) == 10ms
  expect work_after(1ms, Handover { is_empty: false, take_time: 5s }) == 1s
}

test "a stage with little output, or none, never waits" {
  expect work_after(0s, copied_in(999us)) == 1m
  expect work_after(0s, Handover { is_empty: true, take_time: 5s, copy_time: 5s }) == 1m
}

test "time that a stage spends idle doesn't count against it" {
  var pace = Pace.new(10ms, 1)
  pace.note_save(copied_in(1s), at(0s))
  expect not pace.note_batch(49ms, at(1h))
  expect pace.note_batch(1ms, at(1h))
}

// Has the stage work for longer than it may after a save of much output.
fn Pacer.overwork(edit self) { @note_batch(Clock.monotonic(), Clock.monotonic() + 1s) }

test "stages that have used their time wait for the next checkpoint, and then work until they save" {
  sim.set_max_delay(1ms)
  with Starts = StartCount.new() {
    note_checkpoint_began()
    simulate(only: [], () => cores.each(3, thread => {
      if thread == 2 {
        _ = tasks.sleep(1s)
        note_checkpoint_began()
        return
      }

      changed = Notify.new()
      var pacer = Pacer.new(10ms, 1, changed)
      pacer.note_save(copied_in(1s))
      expect pacer.may_work()
      pacer.overwork()
      expect not pacer.may_work()

      changed.watch(watch => if not pacer.may_work() { expect watch.wait(forever) is :woke })
      pacer.overwork()
      expect pacer.may_work()

      pacer.note_save(copied_in(1s))
      pacer.overwork()
      expect not pacer.may_work()
    }))
  }
}
