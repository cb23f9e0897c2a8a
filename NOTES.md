# Notes

## Open questions
- **When does alignment begin?** SPEC.md doesn't say. Here it begins when a checkpoint's first
  marker enters one of the stage's channels, even behind a backlog. If it began when the stage read
  that marker, a stage with one input could never overtake.
- **Must the counts survive the whole process?** SPEC.md speaks only of failed stages, so the
  package keeps its checkpoints in memory, and touches no disk.
- **How small is small?** SPEC.md gives no figure for pauses or checkpoints. Rule 6 is the reading
  taken here.

## Rules that must always hold
1. No order is counted twice, and none is missed, however often stages crash.
2. Output that has been released is never released again, and none is lost.
3. Nobody sees output before its checkpoint is complete.
4. An incomplete checkpoint is never restored.
5. A stage lets markers overtake only after its alignment has taken longer than its limit.
6. A stage pauses only to copy its own state, and a checkpoint holds only the states and what was in
   the bounded channels. Neither grows with the length of the stream.
