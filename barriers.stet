// A threaded stream processor that sends markers through its channels to capture consistent
// checkpoints, and recovers from a crashed stage without counting any event twice.
//
// Give your own types the traits Source and Stage, connect them in a Pipeline, and pass it to
// `run`.

pub module

import tasks { Notify }

import ./engine/checkpoint
import ./engine/crashes
import ./engine/emitter
import ./engine/inbox
import ./engine/job
import ./engine/options as settings
import ./engine/pipeline as graph
import ./engine/positive
import ./engine/resuming

pub type Positive = positive.Positive

pub trait Source = graph.Source
pub trait Stage = graph.Stage

pub type Supply<Event: Owned> = graph.Supply<Event>
pub type Emitter<Event: Copy + Owned> = emitter.Emitter<Event>
pub type Fault = graph.Fault

pub type Pipeline<In: Source, S: Stage> = graph.Pipeline<In, S>
pub type Stream = graph.Stream
pub type Routing<Event: Owned> = emitter.Routing<Event>
pub type Options = settings.Options

pub type Checkpoint<S: Stage> = checkpoint.Checkpoint<S>
pub type Snapshot<S: Stage> = checkpoint.Snapshot<S>
pub type BadBytes = checkpoint.BadBytes
pub type Wiring = graph.Wiring
pub type Alignment = inbox.Alignment
pub type Crash = crashes.Crash
pub type Refusal = resuming.Refusal
pub type Mismatch = resuming.Mismatch
pub type Ending = job.Ending

// Runs a pipeline until its sources have ended and all of its output has been released. This starts
// threads, so call it from main's own task. Only `should_recover` runs on that task's thread.
//
// `release` is called once for each complete checkpoint, in order, with the output that the stages
// handed over for it. If it fails, so does the run. If it outlasts `release_limit`, the sources
// wait for it.
//
// `should_recover` is called after each crash, while nothing is running, so it may sleep to back
// off. If it returns true, every source and stage goes back to the last complete checkpoint.
// Otherwise the run fails with the crash.
pub fn run<S: Stage, In: Source of S.Event, E: Copy>(
  pipeline: Pipeline<In, S>,
  options: Options = Options {},
  release: concurrent fn(Checkpoint<S>, [S.Output]) fails E,
  should_recover: fn(Crash) -> Bool,
) fails E | Crash | tasks.CancelReason uses tasks, Clock {
  // With no switch to look at, a read takes no extra lock.
  _ = job.run(pipeline, none, () => false, Notify.new(), options, release, should_recover)
}

// Does the same as `run`, but goes on from `saved`, if there is one. That's a checkpoint that an
// earlier run released, and it isn't released again.
//
// Sources and stages are matched to it by name, and new ones start from their beginning. If any of
// it would be lost, repeated or misplaced, this fails with a Refusal before anything runs.
//
// `retired` lists sources and stages that are gone on purpose, by the names that they were added
// under. Their saved positions and states are thrown away. It's refused if the pipeline still has
// one, or if there are saved events on their way to or from one, which there never are after a
// stop.
//
// Once `stop` has been asked, each source begins one more read at most, and the stages work off
// their backlogs. The run returns after releasing a checkpoint that has no events in flight.
pub fn run_from<S: Stage, In: Source of S.Event, E: Copy>(
  pipeline: Pipeline<In, S>,
  take saved: Checkpoint<S>?,
  stop: port StopSwitch,
  options: Options = Options {},
  release: concurrent fn(Checkpoint<S>, [S.Output]) fails E,
  should_recover: fn(Crash) -> Bool,
  retired: [Text] = [],
) -> Ending fails E | Refusal | Crash | tasks.CancelReason uses tasks, Clock {
  start = resuming.start_from(saved, pipeline, retired)
  job.run(pipeline, start, () => stop.is_asked(), stop.notify(), options, release, should_recover)
}

// How a caller asks a run to stop. Make a locked port from this type, provide it around a run, and
// pass it to `run_from`:
//
//     locked port Stop = barriers.StopSwitch
//
//     with Stop = barriers.StopSwitch.new() { … }
pub port type StopSwitch { was_asked: Bool = false, changed: Notify }
  // A stop can't be taken back.
  claim every method { @was_asked or not old @was_asked }

pub fn StopSwitch.new() -> StopSwitch uses tasks {
  claim not result.was_asked

  StopSwitch { changed: Notify.new() }
}

// Asks the run to stop, and returns at once. Any task or thread may call this, at any time.
pub fn StopSwitch.ask(edit self) uses tasks {
  claim @was_asked

  @was_asked = true
  @changed.wake_all()
}

pub fn StopSwitch.is_asked(self) -> Bool { @was_asked }

// Returns what's woken when a stop is asked for.
internal fn StopSwitch.notify(self) -> Notify { @changed }
