// The loop that carries out the coordinator's decisions, on a thread of its own.

import tasks { Notify }

import ./brake { Brake }
import ./checkpoint { Checkpoint }
import ./control { Control }
import ./exchange
import ./pace
import ./pipeline { Outlet, Stage }

// The loop fails with this or a NodeCrash, since a failure is what cancels the other threads. No
// other thread fails, so a crash never interrupts a release.
pub data Finished {}

// Starts each checkpoint by sending markers into `outlets`, and releases it once it's complete.
pub fn run<S: Stage, E>(
  outlets: [Outlet],
  changed: Notify,
  is_stopping: nonblocking fn() -> Bool,
  release: fn(Checkpoint<S>, [S.Output]) fails E,
) -> never {
  while tasks.yield_now() {
    changed.watch(watch => {
      match Control<S>.next_duty(is_stopping()) {
        :start_checkpoint => {
          pace.note_checkpoint_began()
          for outlet in outlets { exchange.send_marker<S.Event>(outlet.node, outlet.input) }
        }
        :release(checkpoint, output) => {
          Brake.note_began()
          release(checkpoint, output)
          Brake.note_returned()
          if checkpoint.ends_run() { fail Finished {} }
        }
        :stop(crash) => fail crash
        :wait(time) => _ = watch.wait(time)
      }
    })
  }

  fail tasks.cancel_reason() else panic("only a cancel ends the loop")
}
