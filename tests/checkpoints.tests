import sim

import barriers { Options }

import ./helpers { ReleaseLog, Releases, expect_exactly_once, small, two_paths }

with Releases = ReleaseLog {}

test "every checkpoint is consistent, in whatever order the threads run" {
  sim.set_max_delay(1ms)
  options = Options { ..small, alignment_limit: each(0s, 5ms, forever) }
  simulate(() => barriers.run(two_paths(12, 7ms, 4ms), options, Releases.add))
  expect_exactly_once(12, options)
}
