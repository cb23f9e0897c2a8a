// Counts how often each node has crashed in a row. Nothing here waits or reads a clock.

// A node's crashes, and where the last complete checkpoint had it at the latest of them.
type Streak { position: Size = 0, count: Size = 0 }

pub type Streaks { nodes: List<Streak>, forget_after: Duration }

pub fn Streaks.new(node_count: Size, forget_after: Duration) -> Streaks {
  claim result.nodes.size == node_count and result.forget_after == forget_after
  claim every streak in result.nodes { streak.count == 0 }

  Streaks { nodes: List.filled(node_count, Streak {}), forget_after }
}

// Returns a node's streak, including this crash. The last complete checkpoint has the node at
// `position`, and began `calm_time` after the latest recovery.
pub fn Streaks.count_crash(edit self, node: Size, position: Size, calm_time: Duration) -> Int {
  require node < @nodes.size
  spec before = old @nodes
  spec was_calm = calm_time >= old @forget_after

  claim @nodes.size == before.size and @forget_after == old @forget_after
  claim @nodes[node] == Streak { position, count: result }

  // With no calm spell and no progress, a streak always grows. Either of those ends it.
  claim result
    == if was_calm or position != before[node].position { 1 } else { before[node].count + 1 }

  // A calm spell ends the other nodes' streaks too, and this node's crash doesn't touch them.
  claim every other, streak in @nodes {
    other == node or if was_calm { streak.count == 0 } else { streak == before[other] }
  }

  if calm_time >= @forget_after { @nodes = List.filled(@nodes.size, Streak {}) }

  edit streak = @nodes[node]
  if streak.position != position { streak = Streak { position } }
  streak.count += 1
  streak.count
}
