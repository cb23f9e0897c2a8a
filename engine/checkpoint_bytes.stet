// Turns a checkpoint into bytes, and back again in another process.
//
// Inside an envelope, there's an Outline, and then each snapshot's state and overtaken events.
// Those are separate values, so that one that can't be read can be named.

part of checkpoint

// Bytes can't be turned into a checkpoint.
pub type BadBytes =
  // They were cut short, extended or changed, or aren't a checkpoint that this package knows.
  | damaged
  // This program's types can't hold the state, or an overtaken event, of the copy with this name.
  | unreadable_state(Text)
  | unreadable_event(Text)

BadBytes is Shown {
  fn text(self) -> Text {
    match self {
      :damaged => "the bytes are damaged, or aren't a checkpoint"
      :unreadable_state(name) => "can't read the saved state of {name}"
      :unreadable_event(name) => "can't read a saved event of {name}"
    }
  }
}

// All of a checkpoint that isn't of the caller's types.
data Outline { id: Size, snapshots: List<SnapshotOutline> }

Outline is Bytes { is_saved = true }

data SnapshotOutline {
  name: Text,
  position: Size,
  is_live_source: Bool,
  is_stopped_source: Bool,
  turn: Size,
  alignment: Alignment,
  pause: Duration,
  wiring: Wiring,
}

// This has the versions of the caller's records written too, so that a later program can upgrade
// them. A bare value would be read as if it had the latest version.
data Versioned<T: Owned> { value: T }

Versioned<T: Bytes<For>> is Bytes { is_saved = true }

// Returns bytes that `from_bytes` reads. A checkpoint is frozen, so no stage waits for this. It
// fails if a state or an event nests too deeply to be read back.
pub fn CheckpointOf.to_bytes<S: Stage + Bytes<Anywhere>, Event: Copy + Owned + Bytes<Anywhere>>(
  self,
) -> List<u8> fails TooDeep {
  var contents = bytes.encode(Outline {
    id: @id,
    snapshots: @snapshots.map(snapshot => SnapshotOutline {
      name: snapshot.name,
      position: snapshot.position,
      is_live_source: snapshot.is_live_source,
      is_stopped_source: snapshot.is_stopped_source,
      turn: snapshot.turn,
      alignment: snapshot.alignment,
      pause: snapshot.pause,
      wiring: snapshot.wiring,
    }),
  })

  for snapshot in @snapshots {
    bytes.encode_deep_to(Versioned { value: snapshot.state }, edit contents)
    bytes.encode_deep_to(Versioned { value: snapshot.overtaken }, edit contents)
  }

  envelope.seal(contents)
}

// Reads what `to_bytes` made, in this program or an earlier one.
pub fn CheckpointOf.from_bytes<S: Stage + Bytes<Anywhere>, Event: Copy + Owned + Bytes<Anywhere>>(
  sealed: [u8],
) -> CheckpointOf<S, Event> fails BadBytes {
  contents = envelope.open(sealed) else fail :damaged
  var at = 0, snapshots = List<Frozen<SnapshotOf<S, Event>>>()
  outline = bytes.try_decode_at<Outline>(contents, edit at) else fail :damaged
  for saved in outline.snapshots {
    state = bytes.try_decode_at<Versioned<Frozen<S>?>>(contents, edit at)
      else fail :unreadable_state(saved.name)
    overtaken = bytes.try_decode_at<Versioned<List<List<Batch<Event>>>>>(contents, edit at)
      else fail :unreadable_event(saved.name)

    snapshots.push(Frozen.of(SnapshotOf {
      name: saved.name,
      position: saved.position,
      state: state.value,
      is_live_source: saved.is_live_source,
      is_stopped_source: saved.is_stopped_source,
      overtaken: overtaken.value,
      turn: saved.turn,
      alignment: saved.alignment,
      pause: saved.pause,
      wiring: saved.wiring,
    }))
  }

  if at != contents.size { fail :damaged }
  CheckpointOf { id: outline.id, snapshots }
}
