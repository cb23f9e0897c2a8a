// Counts the routes by which a stage's events reach the stages behind it. A stage's copies count as
// one, since each event goes to just one of them.

import big { Nat }

import ./checkpoint { Snapshot }
import ./pipeline { Node, Source, Stage, Wiring }

// Returns the first stage that remains, in the saved order, which saved events would reach by more
// or fewer routes among `nodes`. Each stage has to come after its inputs, and be there unless it's
// retired.
pub fn name_rerouted<S: Stage, In: Source of S.Event>(
  snapshots: [Frozen<Snapshot<S>>],
  nodes: [Node<In, S>],
  retired: [Text],
) -> Text? {
  var before = Layout {}, after = Layout {}
  for saved in snapshots { before.add(saved.name, saved.wiring) }
  for node in nodes { after.add(node.name, node.wiring) }

  // Counting takes seconds for a few thousand stages, and most restarts change none of them.
  if before == after { return none }

  var has_events = Map<Text, Bool>()
  for saved in snapshots {
    if retired.has(saved.wiring.stream) { continue }

    edit any_copy_has = has_events.get_or_insert(saved.wiring.stream, false)
    if saved.overtaken_count() > 0 { any_copy_has = true }
  }

  stages = has_events.map((name, has) => Remaining {
    before: before.place_of(name),
    after: after.place_of(name),
    has_events: has,
  })

  has_events.keys()[try find_rerouted(stages, before, after)]
}

// A pipeline's sources and stages, in the order that they were added.
type Layout {
  // For each of those, the places of the ones that it reads.
  inputs: List<List<Size>> = [],
  // Their places, by the names that they were added under, and by the names of their copies.
  places: Map<Text, Size> = Map(),
  copy_places: Map<Text, Size> = Map(),
}
  claim every place, each in @inputs {
    every input in each { input < place }
  }

  claim every _, place in @places { place < @inputs.size }
  claim every _, place in @copy_places { place < @inputs.size }

// Adds a source, or one copy of a stage.
fn Layout.add(edit self, name: Str, wiring: Wiring) {
  if not @places.has(wiring.stream) {
    var inputs = List<Size>()
    for sender in wiring.senders {
      inputs.push_unique(@copy_places.get(sender) else panic("a stage comes after its inputs"))
    }

    @places[wiring.stream] = @inputs.size
    @inputs.push(inputs)
  }

  @copy_places[name] = @place_of(wiring.stream)
}

fn Layout.place_of(self, stream: Str) -> Size {
  @places.get(stream) else panic("it has been added")
}

// The routes to a place are those to each of its inputs, and one more if they begin there.
spec fn route_count(inputs: [List<Size>], from: Int, to: Int) -> Int {
  decreases (max(to, 0), 1, 0)

  if to < 0 or to >= inputs.size { return 0 }
  (if to == from { 1 } else { 0 }) + routes_to_inputs(inputs, from, to, inputs[to].size)
}

// Adds up the routes to the first `count` inputs of a place.
spec fn routes_to_inputs(inputs: [List<Size>], from: Int, to: Int, count: Int) -> Int {
  decreases (max(to, 0), 0, max(count, 0))

  if to < 0 or to >= inputs.size or count <= 0 or count > inputs[to].size { return 0 }
  input = inputs[to][count - 1]
  routes_to_inputs(inputs, from, to, count - 1)
    + if input < to { route_count(inputs, from, input) } else { 0 }
}

// A source or a stage that's in both of two layouts, with its place in each.
data Remaining { before: Size, after: Size, has_events: Bool }

// Returns the first of `stages` that the saved events of any of them would now reach by more or
// fewer routes than before.
fn find_rerouted(stages: [Remaining], before: Layout, after: Layout) -> Int? {
  claim if result is some(at) {
    0 <= at < stages.size and is_rerouted(stages[at], stages, before, after)
  }

  claim every at in 0..(result else stages.size) {
    not is_rerouted(stages[at], stages, before, after)
  }

  var first = stages.size
  for holder in stages {
    invariant 0 <= first <= stages.size

    if not holder.has_events { continue }

    were = before.count_routes(holder.before)
    are = after.count_routes(holder.after)
    differs = stages[..first].find_where(stage => were[stage.before].compare(are[stage.after]) != 0)
    if differs is some(at) { first = at }
  }

  if first < stages.size { first } else { none }
}

spec fn is_rerouted(stage: Remaining, holders: [Remaining], before: Layout, after: Layout) -> Bool {
  any holder in holders {
    holder.has_events
      and route_count(before.inputs, holder.before, stage.before)
        != route_count(after.inputs, holder.after, stage.after)
  }
}

// Returns the number of routes from one place to each. That can double with every other stage, so
// it needn't fit in an Int.
fn Layout.count_routes(self, from: Size) -> List<Nat> {
  claim result.size == @inputs.size
  claim every to, count in result { count.value() == route_count(@inputs, from, to) }

  var counts = List<Nat>()
  for place, inputs in @inputs {
    invariant counts.size == place
    invariant every to, each in counts { each.value() == route_count(@inputs, from, to) }

    var count = if place == from { Nat.from_u64(1) } else { Nat.zero() }
    for done, input in inputs {
      invariant count.value()
        == (if place == from { 1 } else { 0 }) + routes_to_inputs(@inputs, from, place, done)

      count = count.add(counts[input])
    }

    counts.push(count)
  }

  counts
}
