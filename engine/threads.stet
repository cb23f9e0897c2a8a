// Decides which thread does what.

import cores

import ./positive { Positive }

// Of the threads that can be started, one is the coordinator's.
const most_node_threads = cores.most_threads - 1

pub type Assignment =
  // It's the thread that called `run`, and is left to the caller's other tasks.
  | caller
  // It runs the nodes with these indexes.
  | nodes(List<Size>)
  | coordinator

// Returns an assignment for each thread, in the order that `cores.each` numbers them. If the nodes
// outnumber their threads, they're dealt out in turn.
pub fn assign(node_count: Positive, max_threads: Positive) -> List<Assignment> {
  thread_count = min(node_count, min(max_threads, most_node_threads))
  var hands = List.filled(thread_count, List<Size>())
  for node in 0..node_count { hands[node % thread_count].push(node) }

  [Assignment.caller] + hands.map(hand => Assignment.nodes(hand)) + [Assignment.coordinator]
}

expect assign(2, 255) == [:caller, :nodes([0]), :nodes([1]), :coordinator]
expect assign(5, 2) == [:caller, :nodes([0, 2, 4]), :nodes([1, 3]), :coordinator]
