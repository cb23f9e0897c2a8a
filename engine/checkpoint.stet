// What a checkpoint holds.

part checkpoint_bytes

import bytes { Anywhere, Bytes }

import ./channel { Batch }
import ./envelope
import ./inbox { Alignment }
import ./pipeline { Stage, Wiring }

// The events' type is a parameter of its own only so that `to_bytes` can ask for a trait on it.
// Asking through Stage would demand the same of the output, which is never written.
pub type Snapshot<S: Stage> = SnapshotOf<S, S.Event>
pub type Checkpoint<S: Stage> = CheckpointOf<S, S.Event>

// The part of a checkpoint that one source, or one copy of a stage, saved.
pub data SnapshotOf<S: Stage, Event: Copy + Owned> {
  name: Text,
  // How many events it had read or processed.
  position: Size,
  // A source has none.
  state: Frozen<S>?,
  // Whether it's a source that may have more events.
  is_live_source: Bool,
  // Whether it's a live source that this run won't read again, since it has been asked to stop.
  is_stopped_source: Bool = false,
  // For each input, the batches that were sent before the marker and aren't in the state.
  overtaken: List<List<Batch<Event>>>,
  // The input whose turn was next. If a recovery always began with the first, crashes could keep
  // the others from ever getting further.
  turn: Size = 0,
  alignment: Alignment,
  // How long it stopped to save.
  pause: Duration,
  // What a run that resumes from this has to match, and who sent each input's events.
  wiring: Wiring = Wiring {},
}

pub fn SnapshotOf.overtaken_count(self) -> Int {
  @overtaken.sum(batches => batches.sum(batch => batch.size))
}

pub data CheckpointOf<S: Stage, Event: Copy + Owned> {
  // Complete checkpoints are numbered from 1, with no gaps.
  id: Size,
  // One for each source and each copy of a stage, in the order that they were added.
  snapshots: List<Frozen<SnapshotOf<S, Event>>>,
}

pub fn CheckpointOf.overtaken_count(self) -> Int {
  @snapshots.sum(snapshot => snapshot.overtaken_count())
}

internal fn CheckpointOf.total_pause(self) -> Duration {
  @snapshots.sum(snapshot => snapshot.pause)
}

// Returns whether every source had ended, and all of their events had been processed.
pub fn CheckpointOf.is_final(self) -> Bool {
  // A job never finishes with an event that's still to be read, or that's only saved.
  claim result == every snapshot in @snapshots {
    not snapshot.is_live_source and every batches in snapshot.overtaken {
      every batch in batches { batch.size == 0 }
    }
  }

  @snapshots.all(snapshot => not snapshot.is_live_source) and @overtaken_count() == 0
}

// Returns whether every source had stopped or ended, and all that they had given had been
// processed. A run returns once it has released such a checkpoint.
pub fn CheckpointOf.ends_run(self) -> Bool {
  // A run never ends with a source that it may still read, or with an event that's only saved.
  claim result == every snapshot in @snapshots {
    (snapshot.is_stopped_source or not snapshot.is_live_source)
      and every batches in snapshot.overtaken {
        every batch in batches { batch.size == 0 }
      }
  }

  @snapshots.all(snapshot => snapshot.is_stopped_source or not snapshot.is_live_source)
    and @overtaken_count() == 0
}
