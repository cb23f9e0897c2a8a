// Counts how often each node has crashed in the same place. Nothing here waits or reads a clock.
//
// A stage's own position can't show that, since one input may keep it moving while another's event
// always crashes it. Nor can its inputs', since a stage before it may have merged the two. So each
// crash is also counted against the sources whose events may have caused it, which crashes.stet
// finds.

// A node that a crash is counted against, and where the last complete checkpoint has it.
pub data Suspect { node: Size, position: Size }

// How many crashes have found a suspect at this position.
type Tally { position: Size, count: Size }

pub type Streaks {
  // By the node that crashed, and then the suspect.
  tallies: Map<(Size, Size), Tally> = Map(),
  forget_after: Duration,
}

pub fn Streaks.new(forget_after: Duration) -> Streaks {
  claim result.tallies.is_empty() and result.forget_after == forget_after

  Streaks { forget_after }
}

// Returns how many of a node's crashes have found this suspect where it is.
fn Streaks.count(self, node: Size, suspect: Suspect) -> Size {
  tally = @tallies.get((node, suspect.node)) else return 0
  if tally.position == suspect.position { tally.count } else { 0 }
}

// Returns a node's streak, including this crash. The last complete checkpoint began `calm_time`
// after the latest recovery.
pub fn Streaks.count_crash(edit self, node: Size, suspects: [Suspect], calm_time: Duration) -> Int {
  require not suspects.is_empty()
  require every at, suspect in suspects {
    every earlier in 0..at { suspects[earlier].node != suspect.node }
  }

  spec was_calm = calm_time >= old @forget_after

  claim @forget_after == old @forget_after

  // With no calm spell, a suspect that has got no further always adds to its count, whatever the
  // others have done. One that has got further starts again at 1.
  claim every suspect in suspects {
    before = (old @tallies).get((node, suspect.node))
    goes_on = not was_calm and before?.position == suspect.position
    @tallies.get((node, suspect.node)) is some(tally)
      and tally.position == suspect.position
      and tally.count == if goes_on { (before?.count else 0) + 1 } else { 1 }
  }

  // The streak is the highest of those counts.
  claim every suspect in suspects { result >= (@tallies.get((node, suspect.node))?.count else 0) }
  claim any suspect in suspects { result == @tallies.get((node, suspect.node))?.count }

  // A calm spell ends every other count too, and this crash doesn't touch them.
  claim every key: (Size, Size) {
    if key.0 != node or every suspect in suspects { suspect.node != key.1 } {
      @tallies.get(key) == if was_calm { none } else { (old @tallies).get(key) }
    }
  }

  if calm_time >= @forget_after { @tallies.clear() }

  counts = suspects.map(suspect => @count(node, suspect) + 1)
  for at, suspect in suspects {
    @tallies[(node, suspect.node)] = Tally { position: suspect.position, count: counts[at] }
  }

  counts.max() else panic("there's a suspect")
}
