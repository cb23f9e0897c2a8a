import sim

import barriers { Options }

import ./helpers { CrashPlan, Crashes, ReleaseLog, Releases, expect_exactly_once, small, two_paths }

with Releases = ReleaseLog {}, Crashes = CrashPlan {}

test "every checkpoint is consistent, in whatever order the threads run" {
  sim.set_max_delay(1ms)
  options = Options { ..small, alignment_limit: each(0s, 5ms, forever) }

  // The simulator also crashes nodes, in the middle of the package's own calls.
  simulate(() => barriers.run(two_paths(12, 7ms, 4ms), options, Releases.add, _ => true))
  expect_exactly_once(12, options)
}
