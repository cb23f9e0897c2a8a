# Notes

## Open questions
- **When does alignment begin?** SPEC.md doesn't say. Here it begins when a checkpoint's first
  marker enters one of the stage's channels, even behind a backlog. If it began when the stage read
  that marker, a stage with one input could never overtake.
- **Does each stage need a limit of its own?** Here each stage times its own alignment, against one
  limit for the job. With mixed limits, a stage that overtakes between two that don't can deadlock
  paths that split and join, because the channels are bounded.
- **May stages that share a thread wait for each other's saves?** A copy can't be interrupted, so
  here they do, and that wait counts as alignment. For them, the "one batch" of rule 6 is whichever
  one their thread is handling. By default, only a job of over 255 nodes shares threads.
- **Must the counts survive the whole process?** SPEC.md speaks only of failed stages, so the
  package keeps its checkpoints in memory, and touches no disk.
- **How small is small?** SPEC.md gives no figure for pauses or checkpoints. Rule 6 is the reading
  taken here. Its times leave out a thread's wait for a core, which only the system controls. A
  state is saved whole, so a pause grows with it. By default, a channel to a slow stage holds 4096
  events, and one to a fast stage up to 61,440, because short channels leave cores idle. So if a
  fast stage suddenly turns slow, checkpoints save that longer backlog until it has drained.
  `channel_capacity: 4096` rules that out.
- **Should a slow `release` slow the sources?** Here it doesn't, so counts stay live. But output
  waits in its stage meanwhile, and if stages make it faster than `release` takes it, each
  checkpoint is larger than the last. The alternative is to stop reading while a release is overdue.
- **Has a stage that hangs failed?** Here it hasn't, so all output stops, and nobody is told. The
  alternative is a time limit on checkpoints, which needs a figure, and would end slow stages too.
- **Should a quiet source's streak ever end?** Here only getting further ends one. So with
  README.md's `streak <= 3`, four faults in a night with no orders end the job. The alternative is
  to forget a streak after some time.
- **Should a replay be checked?** Here a source is trusted to give the same events again, and one
  that doesn't goes unnoticed. A check would need a hash of every event.

## Rules that must always hold
1. No order is counted twice, and none is missed, however often stages crash.
2. Output that has been released is never released again, and none is lost.
3. Nobody sees output before its checkpoint is complete.
4. An incomplete checkpoint is never restored.
5. A stage lets markers overtake only after its alignment has taken longer than its limit.
6. Pauses and checkpoints stay small. A stage aligns for at most its limit and one batch, and then
   stops only to save its own state and output. A checkpoint holds only states and events that were
   in flight. For each channel, it saves fewer events than the channel's capacity, plus one batch,
   plus what one batch gave rise to. With the default options, and stages that emit at most one
   event for each, that's under 63,488 a channel, whatever the stream does and however often it
   crashes.

## Other rules
- One checkpoint is under way at a time, and the next doesn't start until `release` has returned.
- `release` is called for every complete checkpoint, even one with no output. Output is in the order
  that the stages were added.
- After a checkpoint is complete, there's a rest before the next. It's as long as all its pauses
  together, or as the checkpoint took, if that's less.
- Once every source has ended, checkpoints wait only for that rest, and the run ends at the first
  that overtook nothing.
- Events keep their order within a channel. The order between channels may differ after a recovery.
- A stage's inputs take turns, a batch at a time, and a recovery goes on from the checkpoint's turn.
- A channel can exceed its capacity by the margin in rule 6. Events that a recovery puts back take up
  room. So do handled ones that a checkpoint has to save, until their overdue marker is sent.
- An automatic capacity is measured over 5 ms, or half the alignment limit if that's less. It starts
  again from 4096 after a recovery.
- So that events travel in bulk, a stage that has just run out of them may leave new ones for about
  2 ms, and keep what it has emitted for 5 ms. A marker ends both waits.
- After each read or batch, a node that has sent nothing for 5 ms sends all that it has.
- A thread starts no batch while one of its stages is past its limit and able to save.
- A stage whose markers are all at the front counts as aligned, even if its limit has passed.
- A stream is known by its name, its place in the pipeline and its number of copies. One from
  another pipeline is refused, unless this one has a stream that's the same in all three.
- When several stages crash together, `should_recover` hears of only the first.
- After a recovery, the next checkpoint starts a whole interval later. None starts until every stage
  has copied its state in.
- A failure of `release`, or a cancel, ends the run with no recovery. A panic there ends the program.
