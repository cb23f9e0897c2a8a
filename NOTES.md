# Notes

## Open questions
None.

## Rules that must always hold
1. No order is counted twice, and none is missed, however often stages crash.
2. Output that has been released is never released again, and none is lost.
3. Nobody sees output before its checkpoint is complete.
4. An incomplete checkpoint is never restored.
5. A stage lets markers overtake only after its alignment has taken longer than its limit.
6. Pauses and checkpoints stay small. A stage aligns for at most its limit and one batch, and then
   stops only to save its own state and output. A checkpoint holds only states and events that were
   in flight. For each channel, it saves fewer events than the channel's capacity, plus one batch,
   plus what one batch gave rise to. With the default options, and stages that emit at most one
   event for each, that's under 63,488 a channel, whatever the stream does and however often it
   crashes. This, with the automatic capacity, is what SPEC.md's "small" means. Events that a
   resumed run puts back keep the bounds of the run that saved them, until they've drained.
7. A job whose own sources, stages and release neither fail nor hang always finishes once its
   sources end, with any options, and reports no crash.
8. However long a release takes, the output that piles up behind it stops growing soon after
   `release_limit`, and every event still counts exactly once.
9. Crashes with no calm spell between them, and no progress, make a streak grow without end. So does
   an event that always crashes, however far the other sources get.
10. However often a job is stopped or killed, and resumed from the last checkpoint that was stored
    with its output, each event counts exactly once, and the stored output has no repeat and no gap.
11. A checkpoint is resumed whole, or refused, but for the positions and states of what's retired.
    No other saved state, and no saved event, is dropped or given to the wrong copy. A refusal is a
    failure and never a panic, and comes before anything is read, processed or released.
12. Bytes that are cut short, extended or changed in any one byte are refused.
13. A job that's asked to stop always returns, unless its own parts fail or hang. Each source begins
    one more read at most, recoveries included.
14. Only what's listed is retired. Any other saved source or stage that's missing is refused, and
    each one that remains goes on from its own position and state.
15. A resumed job never misses or repeats a saved event in a stage that remains.
16. Waiting output doesn't grow from one checkpoint to the next without end.

## Other rules
- Alignment begins when a checkpoint's first marker enters one of the stage's channels, even behind
  a backlog. Each stage times its own, against one limit for the whole job.
- Stages that share a thread may wait for each other's saves, and that counts as alignment. For
  them, the "one batch" of rule 6 is whichever one their thread is handling.
- Rule 6's times leave out a thread's wait for a core. A state is saved whole, so a pause grows with
  it.
- If a fast stage suddenly turns slow, checkpoints save its longer backlog until that has drained.
  `channel_capacity: 4096` rules that out.
- The package keeps checkpoints only in memory. A stage that hangs hasn't failed, so all output
  stops, and nobody is told. A source is trusted to give the same events when it's replayed.
- Once a call of `release` has lasted for `release_limit`, waiting or computing, no source begins a
  read until it returns. A read that's under way finishes, and stages go on with what they have.
  Shorter releases hold no source. The limit may be zero or `forever`, but not negative.
- A source that was held makes one read before it takes the next marker, so that a series of slow
  releases can't stop it for good.
- A stage with much output is paced whatever `release_limit` is. It gets at least one batch between
  two checkpoints, and is never held from the start of a checkpoint until it has saved. Its pace
  starts afresh after a recovery.
- A calm spell ends every streak. There has been one when a checkpoint completes that began at least
  `forget_crashes_after` after the latest return of `should_recover`. With `forever`, only getting
  further ends one. Zero or less is refused.
- A source that had read nothing new at a crash neither adds to that streak nor ends it. Its count
  is kept for the next crash, so streaks can go 2, 1, 3.
- One checkpoint is under way at a time, and the next doesn't start until `release` has returned.
- `release` is called for every complete checkpoint, even one with no output. Output is in the order
  that the stages were added.
- After a checkpoint is complete, there's a rest before the next. It's as long as all its pauses
  together, or as the checkpoint took, if that's less.
- Once every source has ended, or a stop has been asked for, checkpoints wait only for that rest. The
  run ends at the first in which every source had ended or stopped, and that overtook nothing.
- Events keep their order within a channel. The order between channels may differ after a recovery.
- An input, in sharing a stage, is a stream, however many copies send it. Those copies share its part
  by their events too. An input that has been idle has no share saved up.
- Shares start afresh after a recovery. Each channel with saved events first gets one batch, going on
  from the checkpoint's turn.
- A channel can exceed its capacity by the margin in rule 6. Events that a recovery puts back take up
  room. So do handled ones that a checkpoint has to save, until their overdue marker is sent.
- An automatic capacity is measured over 5 ms, or half the alignment limit if that's less. It starts
  again from 4096 after a recovery.
- So that events travel in bulk, a stage that has just run out of them may leave new ones for about
  2 ms, and keep what it has emitted for 5 ms. A marker ends both waits.
- After each read or batch, a node that has sent nothing for 5 ms sends all that it has.
- A thread starts no batch while one of its stages is past its limit and able to save.
- A stage whose markers are all at the front counts as aligned, even if its limit has passed.
- A stream is known by its name, its place in the pipeline and its number of copies. One from
  another pipeline is refused, unless this one has a stream that's the same in all three.
- When several stages crash together, `should_recover` hears of only the first.
- After a recovery, the next checkpoint starts a whole interval later. None starts until every stage
  has copied its state in.
- A failure of `release`, or a cancel, ends the run with no recovery. A panic there ends the program.
- A name is used twice if any two sources, stages or copies have it. A stage with several copies uses
  its own name as well as theirs.
- A resumed stage goes on from the same input's turn, wherever that input now is among its inputs.
- A refusal names a stage as it was added, and not one of its copies. If there are several reasons,
  it gives the first, in the order that the saved pipeline was built. But a retired name that's still
  in the pipeline comes before those, and of several, it's the first that was added.
  `:rerouted_events` comes after all of them.
- Routes are compared for each stage that has saved events, so one's loss isn't made up for by
  another's gain. What the stages along a route do with an event isn't looked at.
- A checkpoint that no run could have made, such as one that's been given a snapshot twice, or a
  stage before its input, is refused too, even if the fault is in a part that's retired.
- A new source or stage takes nothing over from a retired one, even if one of them is named like a
  copy of the other, as in "count[0]".
- A pipeline can't be empty, even if all that was saved is retired. That's a mistake, and panics.
- A resumed run releases at least one new checkpoint, even if it has nothing to read.
- A source has ended only once it has said so in this run. So a run that's stopped before then counts
  as stopped, even with nothing left to read. A crash doesn't undo an end that's in the checkpoint
  which it goes back to.
- A stop can't be taken back, and stands for any later run that's given the same switch.
- A state or an event that nests too deeply to be read back is refused when the bytes are made.
