# Notes

## Open questions
None.

## Rules that must always hold
1. Each event counts exactly once, and output is released with no repeat and no gap. That holds
   however often a job crashes, and however often it's stopped or killed and then resumed from the
   last checkpoint that was stored with its output.
2. An incomplete checkpoint is never restored, and nobody sees its output.
3. A stage lets markers overtake only after its alignment has taken longer than its limit.
4. Pauses and checkpoints stay small, as SPEC.md asks.
   - A stage aligns for at most its limit and one batch, not counting a wait for a core. It then
     stops only to save its own state and output.
   - A checkpoint holds only states and events that were in flight. For each channel, it saves fewer
     events than the channel's capacity, plus one batch, plus what one batch gave rise to. With the
     default options, and stages that emit at most one event for each, that's under 63,488.
   - Events that a resumed run puts back keep the bounds of the run that saved them, until they've
     drained.
5. A job whose own sources, stages and release neither fail nor hang reports no crash, with any
   options. It always returns once its sources have ended or a stop has been asked for. After a stop,
   each source begins one more read at most, recoveries included.
6. Waiting output never grows without end, either from one checkpoint to the next or behind a slow
   release, where it stops growing soon after `release_limit`.
7. Crashes with no calm spell between them, and no progress, make a streak grow without end. So does
   an event that always crashes, however far the other sources get.
8. A checkpoint is resumed whole, or refused. Only the positions and states of what's listed as
   retired are dropped. Each source and copy that remains goes on from its own position and state,
   and never misses or repeats a saved event. A refusal is a failure and never a panic, and comes
   before anything is read, processed or released.
9. Bytes that are cut short, extended or changed in any one byte are refused.

## Other rules
These are the ones that neither SPEC.md nor README.md gives.

### Checkpoints and releases
- Alignment begins when a checkpoint's first marker enters one of the stage's channels, even behind
  a backlog. Each stage times its own. One whose markers are all at the front counts as aligned,
  even if its limit has passed.
- A thread starts no batch while one of its stages is past its limit and able to save. For stages
  that share a thread, waiting for each other's saves counts as alignment, and the "one batch" of
  rule 4 is whichever one the thread is handling.
- `release` is called for every complete checkpoint, even one with no output. Output is in the order
  that the stages were added.
- The next checkpoint waits until `release` has returned, and for a rest. The rest is as long as all
  the last one's pauses together, or as that checkpoint took, if that's less.
- A source that a slow release has held makes one read before it takes the next marker, so that a
  series of slow releases can't stop it for good.
- A stage with much output is paced whatever `release_limit` is. It gets at least one batch between
  two checkpoints, and pacing never stops it from the start of a checkpoint until it has saved.
- A failure of `release`, or a cancel, ends the run with no recovery. A panic in `release` ends the
  program.

### Channels
- Events keep their order within a channel. The order between channels may differ after a recovery.
- An input, in sharing a stage, is a stream, however many copies send it. Those copies share its part
  by their events too. An input that has been idle has no share saved up.
- A channel can exceed its capacity by the margin in rule 4. Events that a recovery puts back take up
  room. So do handled ones that a checkpoint has to save, until their overdue marker is sent.
- An automatic capacity is measured over 5 ms, or half the alignment limit if that's less. If a fast
  stage suddenly turns slow, checkpoints save its longer backlog until that has drained.
  `channel_capacity: 4096` rules that out.
- So that events travel in bulk, a stage that has just run out of them may leave new ones for about
  2 ms, and keep what it has emitted for 5 ms. A marker ends both waits. After each read or batch, a
  node that has sent nothing for 5 ms sends all that it has.

### Crashes
- When several stages crash together, `should_recover` hears of only the first.
- A source that had read nothing new at a crash neither adds to that streak nor ends it. Its count
  is kept for the next crash, so streaks can go 2, 1, 3.
- After a recovery, the next checkpoint starts a whole interval later. None starts until every stage
  has copied its state in.
- A recovery starts each stage's pace and shares afresh, and an automatic capacity from 4096. Each
  channel with saved events first gets one batch, going on from the checkpoint's turn.

### Pipelines
- A stream is known by its name, its place in the pipeline and its number of copies. One from
  another pipeline is refused, unless this one has a stream that's the same in all three.
- A name is used twice if any two sources, stages or copies have it. A stage with several copies uses
  its own name as well as theirs.
- A pipeline can't be empty, even if all that was saved is retired. That's a mistake, and panics.

### Resuming and stopping
- A refusal names a stage as it was added, and not one of its copies. If there are several reasons,
  it gives the first of these:
  1. A retired name that's still in the pipeline. Of several, it's the first that was added.
  2. What's wrong with one saved part, in the order that the saved pipeline was built.
  3. A copy that the checkpoint leaves out, and then a stage that it has before its input.
  4. Rerouted events.
- A checkpoint that no run could have made is refused even if the fault is in a part that's retired.
- Routes are compared for each stage that has saved events, so one's loss isn't made up for by
  another's gain. What the stages along a route do with an event isn't looked at.
- A resumed stage goes on from the same input's turn, wherever that input now is among its inputs.
- A resumed run releases at least one new checkpoint, even if it has nothing to read.
- A source has ended only once it has said so in this run. So a run that's stopped before then counts
  as stopped, even with nothing left to read. If a crash is followed by a stop, the source counts as
  ended just if the checkpoint that the job went back to says so. A checkpoint that's taken after a
  recovery, before the source has been read again, has it as live.
- A stop stands for any later run that's given the same switch.
