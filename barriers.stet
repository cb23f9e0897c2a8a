// A threaded stream processor that sends markers through its channels to capture consistent
// checkpoints, and recovers from a crashed stage without counting any event twice.
//
// Give your own types the traits Source and Stage, connect them in a Pipeline, and pass it to
// `run`.

pub module

import tasks

import ./engine/checkpoint
import ./engine/emitter
import ./engine/inbox
import ./engine/job
import ./engine/pipeline as graph
import ./engine/resuming

pub type Positive = emitter.Positive

pub trait Source = graph.Source
pub trait Stage = graph.Stage

pub type Supply<Event: Owned> = graph.Supply<Event>
pub type Emitter<Event: Copy + Owned> = emitter.Emitter<Event>
pub type Fault = graph.Fault

pub type Pipeline<In: Source, S: Stage> = graph.Pipeline<In, S>
pub type Stream = graph.Stream
pub type Routing<Event: Owned> = emitter.Routing<Event>
pub type Options = job.Options

pub type Checkpoint<S: Stage> = checkpoint.Checkpoint<S>
pub type Snapshot<S: Stage> = checkpoint.Snapshot<S>
pub type Wiring = graph.Wiring
pub type Alignment = inbox.Alignment
pub type Crash = job.Crash
pub type Refusal = resuming.Refusal
pub type Mismatch = resuming.Mismatch

// Runs a pipeline until its sources have ended and all of its output has been released. This starts
// threads, so call it from main's own task.
//
// `release` is called once for each complete checkpoint, in order, with the output that the stages
// handed over for it. If it fails, so does the run. If it outlasts `release_limit`, the sources
// wait for it.
//
// `should_recover` is called after each crash, while nothing is running, so it may sleep to back
// off. If it returns true, every source and stage goes back to the last complete checkpoint.
// Otherwise the run fails with the crash.
pub fn run<S: Stage, In: Source of S.Event, E: Copy>(
  pipeline: Pipeline<In, S>,
  options: Options = Options {},
  release: concurrent fn(Checkpoint<S>, [S.Output]) fails E,
  should_recover: fn(Crash) -> Bool,
) fails E | Crash | tasks.CancelReason uses tasks, Clock {
  job.run(pipeline, options, release, should_recover)
}

// Does the same as `run`, but goes on from `saved`, if there is one. That's a checkpoint that an
// earlier run released, and it isn't released again.
//
// Sources and stages are matched to it by name, and new ones start from their beginning. If any of
// it would be lost or misplaced, this fails with a Refusal before anything runs.
pub fn run_from<S: Stage, In: Source of S.Event, E: Copy>(
  pipeline: Pipeline<In, S>,
  take saved: Checkpoint<S>?,
  options: Options = Options {},
  release: concurrent fn(Checkpoint<S>, [S.Output]) fails E,
  should_recover: fn(Crash) -> Bool,
) fails E | Refusal | Crash | tasks.CancelReason uses tasks, Clock {
  job.run_from(pipeline, saved, options, release, should_recover)
}
