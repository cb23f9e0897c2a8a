// Makes a frozen copy of a stage's state.
//
// A node has a heap of its own, where `Frozen.of(copy state)` copies the state twice: within that
// heap, and then out of it. A method that edits a shared value uses the heap of whoever provided
// the value, so there it copies once. Provide this outside the node's isolated call.

pub port Freezer<T: Copy + Owned> {
  freeze(value: T) -> Frozen<T>
}

// It isn't locked, so that the stages on different threads can save at the same time.
pub shared type SharedFreezer<T: Copy + Owned> {}

pub fn SharedFreezer.new() -> SharedFreezer<T> { SharedFreezer {} }

pub SharedFreezer<T> is Freezer<T> {
  // Without `edit`, or with `take value`, the second copy would come back.
  fn freeze(edit self, value: T) -> Frozen<T> { Frozen.of(copy value) }
}
