// Counts the routes by which a stage's events reach the stages behind it. A stage's copies count as
// one, since each event goes to just one of them.

import big { Nat }

import ./pipeline { Wiring }

// A pipeline's sources and stages, in the order that they were added.
pub type Layout {
  // For each of those, the places of the ones that it reads.
  inputs: List<List<Size>> = [],
  // Their places, by the names that they were added under, and by the names of their copies.
  places: Map<Text, Size> = Map(),
  copy_places: Map<Text, Size> = Map(),
}
  claim every place, each in @inputs {
    every input in each { input < place }
  }

  claim every _, place in @copy_places { place < @inputs.size }

pub fn Layout.new() -> Layout { Layout {} }

// Adds a source, or one copy of a stage. Returns false if one of its senders hasn't been added.
pub fn Layout.add(edit self, name: Str, wiring: Wiring) -> Bool {
  if not @places.has(wiring.stream) {
    var inputs = List<Size>()
    for sender in wiring.senders {
      inputs.push_unique(@copy_places.get(sender) else return false)
    }

    @places[wiring.stream] = @inputs.size
    @inputs.push(inputs)
  }

  @copy_places[name] = @place_of(wiring.stream)
  true
}

pub fn Layout.place_of(self, stream: Str) -> Size {
  @places.get(stream) else panic("it has been added")
}

// A source or a stage that's in both of two layouts, with its place in each.
pub data Remaining { before: Size, after: Size, has_events: Bool }

// Returns the first of `stages` that the saved events of any of them would now reach by more or
// fewer routes than before.
pub fn find_rerouted(stages: [Remaining], before: Layout, after: Layout) -> Int? {
  var first = stages.size
  for holder in stages {
    if not holder.has_events { continue }

    were = before.count_routes(holder.before)
    are = after.count_routes(holder.after)
    differs = stages[..first].find_where(stage => were[stage.before].compare(are[stage.after]) != 0)
    if differs is some(at) { first = at }
  }

  if first < stages.size { first } else { none }
}

// Returns the number of routes from one place to each. That can double with every other stage, so
// it needn't fit in an Int.
fn Layout.count_routes(self, from: Size) -> List<Nat> {
  var counts = List<Nat>()
  for place, inputs in @inputs {
    var count = if place == from { Nat.from_u64(1) } else { Nat.zero() }
    for input in inputs { count = count.add(counts[input]) }
    counts.push(count)
  }

  counts
}
