import ./emitter { Emitter, Routing }
import ./pipeline { Stream, Supply }

type Nothing {}

Nothing is Source {
  fn read(self, _position: Size, _limit: Size) -> Supply<Text> { :ended }
}

type Label { text: Text = "initial" }

Label is Stage {
  fn process(edit self, _event: Text, edit _downstream: Emitter<Text>) {}
  fn take_output(edit self) -> List<Int> { [] }
}

// It's a source if it has no inputs.
data Part { name: Str, inputs: List<Str> = [], copies: Int = 1, is_keyed: Bool = false }

fn size_of(event: Text) -> Int { event.size }

fn pipeline_of(parts: [Part]) -> Pipeline<Nothing, Label> {
  var pipeline = Pipeline<Nothing, Label>.new(), streams = Map<Text, Stream>()
  for part in parts {
    inputs = part.inputs.map(input => streams.get(input) else panic("it was added earlier"))
    routing: Routing<Text> = if part.is_keyed { :by_key(size_of) } else { :evenly }
    streams[part.name] = if inputs.is_empty() {
      pipeline.add_source(part.name, Nothing {})
    } else {
      pipeline.add_stage(part.name, inputs, Label {}, part.copies, routing)
    }
  }

  pipeline
}

// Each state and event says where it belongs. No events are saved from the source "quiet".
fn checkpoint_of(parts: [Part], turn: Size = 0) -> Checkpoint<Label> {
  snapshots = pipeline_of(parts).nodes.map(node => {
    var snapshot = Snapshot<Label> {
      ..fresh(node),
      position: node.name.size,
      is_live_source: false,
    }

    if snapshot.state is not none { snapshot.state = Frozen.of(Label { text: node.name }) }
    for input, sender in node.wiring.senders {
      if sender != "quiet" {
        snapshot.overtaken[input] = [Frozen.of(["{sender} to {node.name}"])]
      }
    }

    snapshot.turn = turn
    Frozen.of(snapshot)
  })

  Checkpoint<Label> { id: 7, snapshots }
}

// Returns what a run that mustn't be refused starts from.
fn accepted(
  checkpoint: Checkpoint<Label>,
  pipeline: Pipeline<Nothing, Label>,
  retired: [Text] = [],
) -> Checkpoint<Label> {
  start_from(checkpoint, pipeline, retired) else panic("it was given a checkpoint")
}

fn events_in(snapshot: Snapshot<Label>) -> List<List<Text>> {
  snapshot.overtaken.map(batches => batches.flat_map(batch => batch.value))
}

const app = Part { name: "app" }
const quiet = Part { name: "quiet" }
const late = Part { name: "late", inputs: ["app", "quiet"], copies: 2 }
const count = Part { name: "count", inputs: ["late", "app"], is_keyed: true }

test "states and events follow their names, and what's new starts afresh" {
  fitted = accepted(
    checkpoint_of([app, quiet, late, count]),
    pipeline_of([
      Part { name: "web" },
      quiet,
      app,
      Part { ..late, inputs: ["web", "app"] },
      Part { name: "all", inputs: ["app"] },
      Part { ..count, inputs: ["app", "late"] },
    ]),
  )

  expect fitted.id == 7
  expect fitted.snapshots.map(each => (each.position, each.state?.text, events_in(each.value))) == [
    (0, none, [[]]),
    (5, none, [[]]),
    (3, none, [[]]),
    (7, "late[0]", [[], ["app to late[0]"]]),
    (7, "late[1]", [[], ["app to late[1]"]]),
    (0, "initial", [[]]),
    (5, "count", [["app to count"], ["late[0] to count"], ["late[1] to count"]]),
  ]

  expect fitted.snapshots.all(each => each.is_live_source == (each.state is none))
}

test "the turn stays with its input" {
  (before, after) = each((0, 1), (1, 2), (2, 0), (3, 1))
  pipeline = pipeline_of([app, quiet, late, Part { ..count, inputs: ["app", "late"] }])
  expect accepted(checkpoint_of([app, quiet, late, count], before), pipeline).snapshots[4].turn
    == after
}

fn refusal_of(
  checkpoint: Checkpoint<Label>,
  parts: [Part],
  retired: [Text] = [],
) -> (Text, Mismatch)? {
  _ = start_from(checkpoint, pipeline_of(parts), retired) catch refusal {
    return (refusal.name, refusal.reason)
  }

  none
}

test "a change that would lose or misplace anything is refused, with its name and its reason" {
  saved = checkpoint_of([app, quiet, late, count])
  expect refusal_of(saved, []) == ("app", :missing)
  expect refusal_of(saved, [app, quiet, late]) == ("count", :missing)
  expect refusal_of(saved, [app, Part { ..late, inputs: ["app"] }, count]) == ("quiet", :missing)
  expect refusal_of(saved, [app, quiet, late, Part { name: "count" }]) == ("count", :changed_kind)
  expect refusal_of(saved, [app, Part { ..quiet, inputs: ["app"] }, late, count])
    == ("quiet", :changed_kind)

  for copies in [1, 3] {
    expect refusal_of(saved, [app, quiet, Part { ..late, copies }, count])
      == ("late", :changed_copies)
  }

  for (changed, reason) in [
    (Part { ..count, copies: 2 }, Mismatch.changed_copies),
    (Part { ..count, is_keyed: false }, Mismatch.changed_routing),
    (Part { ..count, inputs: ["late"] }, Mismatch.dropped_input("app")),
    (Part { ..count, inputs: ["app"] }, Mismatch.dropped_input("late[0]")),
  ] {
    expect refusal_of(saved, [app, quiet, late, changed]) == ("count", reason)
  }
}

test "a stage isn't taken for another's copy that has its name" {
  lookalikes: List<Part> = ["late[0]", "late[1]"].map(name => Part { ..late, name, copies: 1 })
  expect refusal_of(checkpoint_of([app, quiet] + lookalikes), [app, quiet, late])
    == ("late[0]", :missing)
  expect refusal_of(checkpoint_of([app, quiet, late]), [app, quiet] + lookalikes)
    == ("late", :missing)
}

test "a checkpoint that has been edited out of shape is refused" {
  parts = [app, quiet, late]
  var checkpoint = checkpoint_of(parts)
  edit snapshots = checkpoint.snapshots
  match each(0..8) {
    0 => snapshots.push(snapshots[0])
    1 => _ = snapshots.remove(0)
    2 => _ = snapshots.remove(3)
    3 => snapshots[0].edit_value(source => source.overtaken[0].push(Frozen.of(["stray"])))
    4 => snapshots[2].edit_value(stage => stage.overtaken.truncate(1))
    5 => snapshots[2].edit_value(stage => { stage.wiring.senders[1] = "app" })
    6 => snapshots.swap(0, 2)
    else => snapshots[2].edit_value(stage => { stage.name = "late[2]" })
  }

  expect refusal_of(checkpoint, parts) is some((_, :inconsistent))
}

test "a flaw in one part is refused in that part's turn" {
  var saved = checkpoint_of([app, quiet, late, count])
  saved.snapshots[3].edit_value(stage => match each(0..2) {
    0 => stage.overtaken.truncate(1)
    else => { stage.name = "late[2]" }
  })

  expect refusal_of(saved, [app, Part { ..late, inputs: ["app"] }, count]) == ("quiet", :missing)
  expect refusal_of(saved, [app, quiet, late]) == ("late", :inconsistent)
}

test "a copy that the stage doesn't have is a flaw only if the stage hasn't changed" {
  var saved = checkpoint_of([app, quiet, late])
  saved.snapshots[2].edit_value(stage => { stage.name = "late[2]" })
  expect refusal_of(saved, [app, quiet, Part { ..late, is_keyed: true }])
    == ("late", :changed_routing)
  expect refusal_of(saved, [app, quiet, Part { ..late, inputs: ["quiet"] }])
    == ("late", :inconsistent)
}

test "a copy that's left out comes after what's wrong with any part, and then a stage out of order" {
  early = Part { name: "early", inputs: ["app"] }
  last = Part { name: "last" }
  var saved = checkpoint_of([app, quiet, early, late, last])
  saved.snapshots.swap(0, 2)
  expect refusal_of(saved, [app, quiet, early, late, last]) == ("early", :inconsistent)

  _ = saved.snapshots.remove(4)
  expect refusal_of(saved, [app, quiet, early, late, last]) == ("late", :inconsistent)
  expect refusal_of(saved, [app, quiet, early, late]) == ("last", :missing)
}

// Returns a checkpoint with no saved events, as after a stop.
fn drained(parts: [Part]) -> Checkpoint<Label> {
  var checkpoint = checkpoint_of(parts)
  for edit snapshot in checkpoint.snapshots {
    snapshot.edit_value(saved => for edit batches in saved.overtaken { batches.clear() })
  }

  checkpoint
}

fn starts_in(checkpoint: Checkpoint<Label>) -> List<(Text, Int, Text?)> {
  checkpoint.snapshots.map(each => (each.name, each.position, each.state?.text))
}

const count_of_app = Part { ..count, inputs: ["app"] }

test "what's retired is left out, with all its copies, and the rest keep what's theirs" {
  report = Part { name: "report", inputs: ["quiet"], copies: 2 }
  retired: List<Text> = each(["quiet", "report"], ["report", "unknown", "quiet", "report"])
  fitted = accepted(
    checkpoint_of([quiet, report, app, Part { ..count, inputs: ["quiet", "app"] }]),
    pipeline_of([app, count_of_app]),
    retired,
  )

  expect starts_in(fitted) == [("app", 3, none), ("count", 5, "count")]
  expect events_in(fitted.snapshots[1].value) == [["app to count"]]
}

test "only what's listed, by the name that it was added under, is retired" {
  saved = drained([app, quiet, late, count])
  expect refusal_of(saved, [app, count_of_app], ["late", "quiet"]) is none
  expect refusal_of(saved, [app, count_of_app], ["late"]) == ("quiet", :missing)
  expect refusal_of(saved, [app, count_of_app], ["quiet"]) == ("late", :missing)
  expect refusal_of(saved, [app, count_of_app], ["quiet", "late[0]", "late[1]"])
    == ("late", :missing)
  expect accepted(saved, pipeline_of([app, quiet, late, count]), ["late[0]"])
    == accepted(saved, pipeline_of([app, quiet, late, count]))
}

test "no saved event is lost with a stage or a source that's retired" {
  saved = checkpoint_of([app, quiet, late, count])
  expect refusal_of(saved, [app, quiet, count_of_app], ["late"]) == ("late", :retired_with_events)
  expect refusal_of(saved, [app, quiet, late], ["count"]) == ("count", :retired_with_events)
  expect refusal_of(saved, [quiet, Part { ..late, inputs: ["quiet"] }], ["app", "count"])
    == ("late", :dropped_input("app"))

  // One event, in the last channel of the last copy, is enough.
  var nearly = drained([app, quiet, late])
  nearly.snapshots[3].edit_value(stage => stage.overtaken[1].push(Frozen.of(["last"])))
  expect refusal_of(nearly, [app, quiet], ["late"]) == ("late", :retired_with_events)
}

test "a new stage takes nothing over from a retired one that shares a copy's name" {
  copies = Part { ..late, inputs: ["quiet"] }
  lookalike = Part { ..copies, name: "late[0]", copies: 1 }
  (before, after) = each((copies, lookalike), (lookalike, copies))

  fitted = accepted(checkpoint_of([quiet, before]), pipeline_of([quiet, after]), [before.name])
  expect starts_in(fitted)[1] == ("late[0]", 0, "initial")

  saved = checkpoint_of([quiet, before, Part { ..count, inputs: [before.name] }])
  expect refusal_of(saved, [quiet, after, Part { ..count, inputs: [after.name] }], [before.name])
    == ("count", :dropped_input("late[0]"))
}

test "retiring doesn't excuse a checkpoint that has been edited out of shape" {
  var checkpoint = drained([app, quiet, late, count])
  edit snapshots = checkpoint.snapshots
  match each(0..2) {
    0 => snapshots.push(snapshots[4])
    else => snapshots[3].edit_value(stage => { stage.wiring.stream = "count" })
  }

  expect refusal_of(checkpoint, [app, quiet, late], ["count"]) is some((_, :inconsistent))
}

test "the first retired name that's still in the pipeline is refused, and a copy's name isn't" {
  pipeline = pipeline_of([app, quiet, late, count])
  check_retired(pipeline, ["late[0]", "unknown"])
  expect check_retired(pipeline, ["app"]) fails Refusal {
    name: "app",
    reason: :retired_but_present,
  }

  expect check_retired(pipeline, ["count", "late"]) fails Refusal {
    name: "late",
    reason: :retired_but_present,
  }
}

// Returns a checkpoint that has a saved event for just these copies, in their first channels.
fn with_events_for(parts: [Part], copies: [Str]) -> Checkpoint<Label> {
  var checkpoint = drained(parts)
  for edit snapshot in checkpoint.snapshots {
    if copies.has(snapshot.name) {
      snapshot.edit_value(saved => saved.overtaken[0].push(Frozen.of(["saved"])))
    }
  }

  checkpoint
}

fn reading(name: Str, inputs: [Str]) -> Part { Part { name, inputs: copy inputs } }

test "of the stages that any copy's events would reach differently, the first saved is named" {
  other = reading("other", ["app"])
  saved = [app, quiet, late, other, reading("first", ["other"]), reading("second", ["late"])]
  moved = [app, quiet, late, other, reading("second", ["app"]), reading("first", ["app"])]
  expect refusal_of(with_events_for(saved, ["late[1]", "other"]), moved)
    == ("first", :rerouted_events)
  expect refusal_of(with_events_for(saved, ["late[1]"]), moved) == ("second", :rerouted_events)
  expect refusal_of(with_events_for(saved, []), moved) is none
}

test "a route that one stage's events lose isn't made up for by one that another's gain" {
  stages = [app, reading("left", ["app"]), reading("right", ["app"])]
  saved = with_events_for(stages + [reading("count", ["left"])], ["left", "right"])
  expect refusal_of(saved, stages + [reading("count", ["right"])]) == ("count", :rerouted_events)
}

test "routes are counted exactly, even if there are too many for an Int" {
  names = List.filled_by(200, at => "stage {at}")
  var ladder = [app, reading(names[0], ["app"]), reading(names[1], [names[0]])].map(part => part)
  for at in 2..200 {
    ladder.push(reading(names[at], [names[at - 1], names[at - 2]]))
  }

  saved = with_events_for(ladder + [reading("count", [names[199]])], [names[0]])
  expect refusal_of(saved, ladder + [reading("count", [names[198], names[197]])]) is none
  expect refusal_of(saved, ladder + [reading("count", [names[199], names[0]])])
    == ("count", :rerouted_events)
}

test "a refusal says what can't be resumed, and why" {
  expect "{Refusal { name: "count", reason: :dropped_input("app") }}"
    == "can't resume count: it has saved events from app, which it no longer reads"
  expect "{Refusal { name: "late", reason: :retired_but_present }}"
    == "can't resume late: it's retired, but the pipeline still has it"
  expect "{Refusal { name: "late", reason: :retired_with_events }}"
    == "can't resume late: it's retired, but has saved events that it hasn't processed"
  expect "{Refusal { name: "count", reason: :rerouted_events }}"
    == "can't resume count: saved events would now reach it by more or fewer routes"
}
