import ./emitter { Emitter, Routing }
import ./pipeline { Stream, Supply }

type Nothing {}

Nothing is Source {
  fn read(self, _position: Size, _limit: Size) -> Supply<Text> { :ended }
}

type Label { text: Text = "initial" }

Label is Stage {
  fn process(edit self, _event: Text, edit _downstream: Emitter<Text>) {}
  fn take_output(edit self) -> List<Int> { [] }
}

// It's a source if it has no inputs.
data Part { name: Str, inputs: List<Str> = [], copies: Int = 1, is_keyed: Bool = false }

fn size_of(event: Text) -> Int { event.size }

fn pipeline_of(parts: [Part]) -> Pipeline<Nothing, Label> {
  var pipeline = Pipeline<Nothing, Label>.new(), streams = Map<Text, Stream>()
  for part in parts {
    inputs = part.inputs.map(input => streams.get(input) else panic("it was added earlier"))
    routing: Routing<Text> = if part.is_keyed { :by_key(size_of) } else { :evenly }
    streams[part.name] = if inputs.is_empty() {
      pipeline.add_source(part.name, Nothing {})
    } else {
      pipeline.add_stage(part.name, inputs, Label {}, part.copies, routing)
    }
  }

  pipeline
}

// Each state and event says where it belongs. No events are saved from the source "quiet".
fn checkpoint_of(parts: [Part], turn: Size = 0) -> Checkpoint<Label> {
  snapshots = pipeline_of(parts).nodes.map(node => {
    var snapshot = Snapshot<Label> {
      ..fresh(node),
      position: node.name.size,
      is_live_source: false,
    }

    if snapshot.state is not none { snapshot.state = Frozen.of(Label { text: node.name }) }
    for input, sender in node.wiring.senders {
      if sender != "quiet" {
        snapshot.overtaken[input] = [Frozen.of(["{sender} to {node.name}"])]
      }
    }

    snapshot.turn = turn
    Frozen.of(snapshot)
  })

  Checkpoint<Label> { id: 7, snapshots }
}

fn events_in(snapshot: Snapshot<Label>) -> List<List<Text>> {
  snapshot.overtaken.map(batches => batches.flat_map(batch => batch.value))
}

const app = Part { name: "app" }
const quiet = Part { name: "quiet" }
const late = Part { name: "late", inputs: ["app", "quiet"], copies: 2 }
const count = Part { name: "count", inputs: ["late", "app"], is_keyed: true }

test "states and events follow their names, and what's new starts afresh" {
  fitted = fit(
    checkpoint_of([app, quiet, late, count]),
    pipeline_of([
      Part { name: "web" },
      quiet,
      app,
      Part { ..late, inputs: ["web", "app"] },
      Part { name: "all", inputs: ["app"] },
      Part { ..count, inputs: ["app", "late"] },
    ]),
  )

  expect fitted.id == 7
  expect fitted.snapshots.map(each => (each.position, each.state?.text, events_in(each.value))) == [
    (0, none, [[]]),
    (5, none, [[]]),
    (3, none, [[]]),
    (7, "late[0]", [[], ["app to late[0]"]]),
    (7, "late[1]", [[], ["app to late[1]"]]),
    (0, "initial", [[]]),
    (5, "count", [["app to count"], ["late[0] to count"], ["late[1] to count"]]),
  ]

  expect fitted.snapshots.all(each => each.is_live_source == (each.state is none))
}

test "the turn stays with its input" {
  (before, after) = each((0, 1), (1, 2), (2, 0), (3, 1))
  pipeline = pipeline_of([app, quiet, late, Part { ..count, inputs: ["app", "late"] }])
  expect fit(checkpoint_of([app, quiet, late, count], before), pipeline).snapshots[4].turn == after
}

fn refusal_of(checkpoint: Checkpoint<Label>, parts: [Part]) -> (Text, Mismatch)? {
  _ = fit(checkpoint, pipeline_of(parts)) catch refusal { return (refusal.name, refusal.reason) }
  none
}

test "a change that would lose or misplace anything is refused, with its name and its reason" {
  saved = checkpoint_of([app, quiet, late, count])
  expect refusal_of(saved, []) == ("app", :missing)
  expect refusal_of(saved, [app, quiet, late]) == ("count", :missing)
  expect refusal_of(saved, [app, Part { ..late, inputs: ["app"] }, count]) == ("quiet", :missing)
  expect refusal_of(saved, [app, quiet, late, Part { name: "count" }]) == ("count", :changed_kind)
  expect refusal_of(saved, [app, Part { ..quiet, inputs: ["app"] }, late, count])
    == ("quiet", :changed_kind)

  for copies in [1, 3] {
    expect refusal_of(saved, [app, quiet, Part { ..late, copies }, count])
      == ("late", :changed_copies)
  }

  for (changed, reason) in [
    (Part { ..count, copies: 2 }, Mismatch.changed_copies),
    (Part { ..count, is_keyed: false }, Mismatch.changed_routing),
    (Part { ..count, inputs: ["late"] }, Mismatch.dropped_input("app")),
    (Part { ..count, inputs: ["app"] }, Mismatch.dropped_input("late[0]")),
  ] {
    expect refusal_of(saved, [app, quiet, late, changed]) == ("count", reason)
  }
}

test "a stage isn't taken for another's copy that has its name" {
  lookalikes: List<Part> = ["late[0]", "late[1]"].map(name => Part { ..late, name, copies: 1 })
  expect refusal_of(checkpoint_of([app, quiet] + lookalikes), [app, quiet, late])
    == ("late[0]", :missing)
  expect refusal_of(checkpoint_of([app, quiet, late]), [app, quiet] + lookalikes)
    == ("late", :missing)
}

test "a checkpoint that has been edited out of shape is refused" {
  parts = [app, quiet, late]
  var checkpoint = checkpoint_of(parts)
  edit snapshots = checkpoint.snapshots
  match each(0..7) {
    0 => snapshots.push(snapshots[0])
    1 => _ = snapshots.remove(0)
    2 => _ = snapshots.remove(3)
    3 => snapshots[0].edit_value(source => source.overtaken[0].push(Frozen.of(["stray"])))
    4 => snapshots[2].edit_value(stage => stage.overtaken.truncate(1))
    5 => snapshots[2].edit_value(stage => { stage.wiring.senders[1] = "app" })
    else => snapshots[2].edit_value(stage => { stage.name = "late[2]" })
  }

  expect refusal_of(checkpoint, parts) is some((_, :inconsistent))
}

test "a refusal says what can't be resumed, and why" {
  expect "{Refusal { name: "count", reason: :dropped_input("app") }}"
    == "can't resume count: it has saved events from app, which it no longer reads"
}
