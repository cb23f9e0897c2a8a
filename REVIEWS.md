# Reviews

## 2027-01-08, after retiring was added (72297d6)

### Bugs
**1. After a kill, moving a stage to another input loses orders or counts them twice, with no
refusal.**
- Input: `orders` has 50,000 orders, ten of each 50 of them late. `enrich` reads `orders`, passes
  every order on, and sleeps 1 ms at each 16th. Two copies of `keep_late` read `enrich`, and `count`
  reads `keep_late`. The options are the defaults. The job is killed once checkpoint 3 is stored,
  which has 3,072 saved events, all waiting for `enrich`. It's resumed with `retired: ["keep_late"]`.
  In its place is `better`, with the same rule, which reads `orders`. `enrich` stays.
- Right answer: `count` ends with 10,000, or the run is refused. By rule 10 in NOTES.md, each event
  counts once however often a job is killed and resumed. README.md also leads a user to expect a
  refusal when a killed job's swap would make the counts miss events.
- What it did: it finished with **9,388**. The other way round, where `keep_late` read `orders` and
  `better` reads `enrich`, it finished with **10,612**. With nothing retired, and `keep_late` itself
  moved, it gave 9,180 and 10,612. After a stop in place of the kill, all four gave 10,000.
- README.md does say that a stage with a new input "gets only what that input emits from then on".
  It doesn't say that a count can then be wrong, or that a job has to be stopped before such a move.

**2. An event that always crashes its stage never builds a streak, if its source is rate limited and
the stage has another live input.**
- Input: `count` reads `app`, which gives one order a millisecond, and `partner`. `partner` gives
  ten orders at most once in 500 ms, and otherwise answers `:idle` with the time that's left. Its
  15th order always makes `count` fail. The options are the defaults, and `should_recover` is
  README.md's `crash.streak <= 3`.
- Right answer: the run fails at the fourth crash, as it does without `app`. README.md says that this
  rule "gives up on an event that always crashes", and the comment on `Crash.streak` says that the
  streak grows without end. The one limit that they give is a replay that takes longer than
  `forget_crashes_after`, which is a minute. Here it takes 500 ms.
- What it did: it crashed 60 times in 30 s, **each with a streak of 1**, until I ended it. `partner`
  never got past its tenth order, and releases went on without its later ones.
- Rule 9 in NOTES.md isn't broken, since `count` does get further with `app`'s orders. So the owner
  may choose to have this as a second stated limit.

### For the owner to decide
- **A stage that can't get through its backlog can't be retired.** A slow `report`, which nothing
  reads, always crashes at order 10,000, so the job gives up. Retiring it is refused with
  `:retired_with_events`. README.md's advice is to resume and stop first, but that crashes on the
  same order, and retiring is refused again. To keep the other counts, one has to deploy a mended
  `report` just to drain it. This bears on the open question in NOTES.md.
- **A stage's setting is part of its state, so a changed one is ignored.** A filter `:keep(40)` was
  redeployed as `:keep(45)` under the same name, with the orders grown from 1,000 to 1,500. The count
  ended at 300, and not at 250. README.md gives this limit, but it's an everyday deploy.
- **A read that waits holds up all output.** One source waited 3 s in each read, as a long poll does.
  Releases then came every 3 s, and not every 100 ms, for the other source's counts too. README.md
  says this only of a stage that hangs, and doesn't mention `:idle`.
- A changed key function gave 89 distinct keys where there were 50, with no warning. The owner has
  already accepted that limit.

### What else I tried, and found right
- 12,300 drawn jobs on real threads, with about 29,000 runs, 12,800 crashes and 7,100 swaps of a
  relay for one with the same inputs. Each run had its own options and order of stages, and was
  killed, stopped or left to finish. Every stage had each event once, each key stayed with one copy,
  the numbers had no gap, nothing retired came back, and no stage overtook early.
- README.md's three examples, built as they're printed, the last two after real kills.
- Stopping from another task, with sources that never wait, give empty reads, or are idle for zero,
  negative or endless times, on 1, 2 and 255 threads. Each run returned within 3 ms.
- The least and greatest options, odd names, a chain of 2,000 stages, and 500 copies that feed 500
  more, which resumed and finished in 3.5 s.
- 1,500 crashes with 16 MB of state, in 71 MB of memory, and a stage that overflows its stack.
- Bytes of empty records, optionals, NaN, a Map of a million keys, a record that's upgraded inside a
  variant, and a state of 2.2 GB.
