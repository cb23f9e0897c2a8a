import sim
import tasks

import ./helpers { Nothing }

test "every copy of a stage has a channel from every copy of its inputs" {
  var pipeline = Pipeline<Nothing, Nothing>.new()
  orders = pipeline.add_source("orders", Nothing {})
  late = pipeline.add_stage("late", [orders], Nothing {}, copies: 2)
  pipeline.add_stage("count", [late, orders], Nothing {})

  nodes = pipeline.nodes
  expect nodes.map(node => node.name) == ["orders", "late[0]", "late[1]", "count"]
  expect nodes[3].senders == [1, 2, 0]
  expect nodes[0].readers.map(reader => reader.copies) == [2, 1]
  expect nodes[0].outlets.map(outlet => outlet.node) == [1, 2, 3]
  for index, node in nodes {
    for outlet in node.outlets { expect nodes[outlet.node].senders[outlet.input] == index }
  }
}

test "a stage with no inputs, or with one of them twice, is refused" {
  sim.allow_panics(1)
  input_count = each(0, 2)
  expect tasks.isolated(() => {
    var pipeline = Pipeline<Nothing, Nothing>.new()
    orders = pipeline.add_source("orders", Nothing {})
    pipeline.add_stage("count", List.filled(input_count, orders), Nothing {})
    pipeline.nodes.size
  }) fails tasks.StopReport { reason: :panic, .. }
}

test "a stage that would read a source twice, by another pipeline's stream, is refused" {
  sim.allow_panics(1)
  var other = Pipeline<Nothing, Nothing>.new()
  orders = other.add_source("orders", Nothing {})
  late = other.add_stage("late", [orders], Nothing {}, copies: 2)

  expect tasks.isolated(() => {
    var pipeline = Pipeline<Nothing, Nothing>.new()
    feeds = ["app", "web", "phone"].map(name => pipeline.add_source(name, Nothing {}))
    pipeline.add_stage("count", [feeds[1], late], Nothing {})
    pipeline.nodes[3].senders
  }) fails tasks.StopReport { reason: :panic, .. }
}

// Adds a source if it has no copies, and otherwise a stage.
fn add_named(edit pipeline: Pipeline<Nothing, Nothing>, name: Str, copies: Size) {
  if copies == 0 {
    _ = pipeline.add_source(name, Nothing {})
  } else {
    pipeline.add_stage(name, [pipeline.streams[0]], Nothing {}, copies)
  }
}

test "a name is refused just if it's used twice, counting the names of copies" {
  sim.allow_panics(1)
  added = List.filled_by(2, _ => (each("a", "a[0]", "a[1]", "a[2]", "a[0][1]"), each(0..=2)))
  names = added.flat_map(((name, copies)) => {
    List.filled_by(if copies > 1 { copies } else { 0 }, at => "{name}[{at}]") + [Text(name)]
  })

  was_refused = tasks.isolated(() => {
    var pipeline = Pipeline<Nothing, Nothing>.new()
    _ = pipeline.add_source("orders", Nothing {})
    for (name, copies) in added { add_named(edit pipeline, name, copies) }
    false
  }) catch tasks.StopReport(report) {
    report.reason is :panic
  }

  expect was_refused == (Set.of(names).size < names.size)
}

type Copies = Int where 1 <= it <= 3
type Layers = List<Copies> where it.size <= 4

// Adds a source and layers of stages, and returns their streams.
fn add_chain(edit pipeline: Pipeline<Nothing, Nothing>, name: Str, layers: Layers) -> List<Stream> {
  var streams: List<Stream> = [pipeline.add_source(name, Nothing {})]
  for at, copies in layers {
    streams.push(pipeline.add_stage("{name} {at}", [streams[at]], Nothing {}, copies))
  }

  streams
}

test "a stage may read any stream of its own pipeline, and none of another" (
  our_layers: Layers,
  their_layers: Layers,
) {
  var ours = Pipeline<Nothing, Nothing>.new(), theirs = Pipeline<Nothing, Nothing>.new()
  own = add_chain(edit ours, "ours", our_layers)
  foreign = add_chain(edit theirs, "theirs", their_layers)

  sim.allow_panics(foreign.size)
  for stream in foreign {
    expect tasks.isolated(() => {
      var pipeline = copy ours
      pipeline.add_stage("reader", [stream], Nothing {})
    }) fails tasks.StopReport { reason: :panic, .. }
  }

  node_count = ours.nodes.size
  ours.add_stage("reader", own, Nothing {})
  expect ours.nodes[node_count].senders == List.filled_by(node_count, node => Size(node))
}
