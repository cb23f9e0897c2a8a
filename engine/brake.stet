// Holds the sources while a release is overdue, so that output can't pile up behind it.
//
// The release's own thread may be computing, so no timer runs there. It only notes when it began,
// and each source compares that with the clock. This isn't part of Control, whose lock is held
// while a checkpoint's output is gathered.

import tasks { Notify }

pub locked port Brake = ReleaseTimer { note_began, note_returned, off_until, release_returned }

pub type ReleaseTimer { limit: Duration, returned: Notify, began_at: MonotonicTime? = none }

pub fn ReleaseTimer.new(limit: Duration) -> ReleaseTimer {
  ReleaseTimer { limit, returned: Notify.new() }
}

fn ReleaseTimer.note_began(edit self) { @began_at = Clock.monotonic() }

fn ReleaseTimer.note_returned(edit self) {
  @began_at = none
  @returned.wake_all()
}

// Returns none if the sources are held. Otherwise they needn't ask again before the result.
fn ReleaseTimer.off_until(self, now: MonotonicTime) -> MonotonicTime? {
  claim (result is none) == (@began_at is some(start) and now - start >= @limit)

  // Neither the release that's under way nor a later one is overdue before then.
  claim if result is some(until) {
    every start: MonotonicTime, time: MonotonicTime {
      if start >= (@began_at else now) and now <= time < until { time - start < @limit }
    }
  }

  start = @began_at else return now + @limit
  if now - start < @limit { start + @limit } else { none }
}

fn ReleaseTimer.release_returned(self) -> Notify { @returned }

// Returns false if the task is canceled first.
pub fn wait_until_off() -> Bool {
  Brake.release_returned().wait_until(() => Brake.off_until(Clock.monotonic()) is not none)
}
