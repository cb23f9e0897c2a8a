// What the engine's tests have in common.

import ./channel { Batch }
import ./emitter { Emitter }
import ./pipeline { Source, Stage, Supply }

// Returns the moment this long after a test's clock began.
pub fn at(time: Duration) -> MonotonicTime { MonotonicTime.distant_past() + time }

pub fn batch(event: Int) -> Batch<Int> { Frozen.of([event]) }

// A source with no events, and a stage that does nothing.
pub data Nothing {}

pub Nothing is Source {
  fn read(self, _position: Size, _limit: Size) -> Supply<Int> { :ended }
}

pub Nothing is Stage {
  fn process(edit self, _event: Int, edit _downstream: Emitter<Int>) {}
  fn take_output(edit self) -> List<Int> { [] }
}
