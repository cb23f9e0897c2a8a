# Reviews

## 2027-01-08, after retiring was added (72297d6)

### Bugs
**1. After a kill, moving a stage to another input loses orders or counts them twice, with no
refusal.**
- Input: `orders` has 50,000 orders, ten of each 50 of them late. `enrich` reads `orders`, passes
  every order on, and sleeps 1 ms at each 16th. Two copies of `keep_late` read `enrich`, and `count`
  reads `keep_late`. The options are the defaults. The job is killed once checkpoint 3 is stored,
  which has 3,072 saved events, all waiting for `enrich`. It's resumed with `retired: ["keep_late"]`.
  In its place is `better`, with the same rule, which reads `orders`. `enrich` stays.
- Right answer: `count` ends with 10,000, or the run is refused. By rule 10 in NOTES.md, each event
  counts once however often a job is killed and resumed. README.md also leads a user to expect a
  refusal when a killed job's swap would make the counts miss events.
- What it did: it finished with **9,388**. The other way round, where `keep_late` read `orders` and
  `better` reads `enrich`, it finished with **10,612**. With nothing retired, and `keep_late` itself
  moved, it gave 9,180 and 10,612. After a stop in place of the kill, all four gave 10,000.
- README.md does say that a stage with a new input "gets only what that input emits from then on".
  It doesn't say that a count can then be wrong, or that a job has to be stopped before such a move.

**2. An event that always crashes its stage never builds a streak, if its source is rate limited and
the stage has another live input.**
- Input: `count` reads `app`, which gives one order a millisecond, and `partner`. `partner` gives
  ten orders at most once in 500 ms, and otherwise answers `:idle` with the time that's left. Its
  15th order always makes `count` fail. The options are the defaults, and `should_recover` is
  README.md's `crash.streak <= 3`.
- Right answer: the run fails at the fourth crash, as it does without `app`. README.md says that this
  rule "gives up on an event that always crashes", and the comment on `Crash.streak` says that the
  streak grows without end. The one limit that they give is a replay that takes longer than
  `forget_crashes_after`, which is a minute. Here it takes 500 ms.
- What it did: it crashed 60 times in 30 s, **each with a streak of 1**, until I ended it. `partner`
  never got past its tenth order, and releases went on without its later ones.
- Rule 9 in NOTES.md isn't broken, since `count` does get further with `app`'s orders. So the owner
  may choose to have this as a second stated limit.

### For the owner to decide
- **A stage that can't get through its backlog can't be retired.** A slow `report`, which nothing
  reads, always crashes at order 10,000, so the job gives up. Retiring it is refused with
  `:retired_with_events`. README.md's advice is to resume and stop first, but that crashes on the
  same order, and retiring is refused again. To keep the other counts, one has to deploy a mended
  `report` just to drain it. This bears on the open question in NOTES.md.
- **A stage's setting is part of its state, so a changed one is ignored.** A filter `:keep(40)` was
  redeployed as `:keep(45)` under the same name, with the orders grown from 1,000 to 1,500. The count
  ended at 300, and not at 250. README.md gives this limit, but it's an everyday deploy.
- **A read that waits holds up all output.** One source waited 3 s in each read, as a long poll does.
  Releases then came every 3 s, and not every 100 ms, for the other source's counts too. README.md
  says this only of a stage that hangs, and doesn't mention `:idle`.
- A changed key function gave 89 distinct keys where there were 50, with no warning. The owner has
  already accepted that limit.

### What else I tried, and found right
- 12,300 drawn jobs on real threads, with about 29,000 runs, 12,800 crashes and 7,100 swaps of a
  relay for one with the same inputs. Each run had its own options and order of stages, and was
  killed, stopped or left to finish. Every stage had each event once, each key stayed with one copy,
  the numbers had no gap, nothing retired came back, and no stage overtook early.
- README.md's three examples, built as they're printed, the last two after real kills.
- Stopping from another task, with sources that never wait, give empty reads, or are idle for zero,
  negative or endless times, on 1, 2 and 255 threads. Each run returned within 3 ms.
- The least and greatest options, odd names, a chain of 2,000 stages, and 500 copies that feed 500
  more, which resumed and finished in 3.5 s.
- 1,500 crashes with 16 MB of state, in 71 MB of memory, and a stage that overflows its stack.
- Bytes of empty records, optionals, NaN, a Map of a million keys, a record that's upgraded inside a
  variant, and a state of 2.2 GB.

## 2027-01-08, a second look at the same code (5697df8)
All of this was on real threads and four cores, with the default options unless it says otherwise.

### Bugs
**1. With much output, each checkpoint is about twice the last, until memory runs out, even though
`release` returns at once.**
- Input: `orders` is README.md's source, with an id in each order and 2 billion of them, all ready to
  read, as in a backfill. Two copies of `alerts` read it. For each order of 40 minutes or more, they
  push `"order {id} is {minutes} minutes late"` on a List, which `take_output` hands over and
  empties. They have no other state. `release` only prints the number of lines.
- Right answer: releases, pauses and memory level off, and nothing crashes. SPEC.md says that pauses
  and checkpoints must stay small, and rule 7 that such a job reports no crash. README.md says to
  allow memory for what the job makes in `release_limit`, which is under 20 million lines here.
- What it did, with `STET_MEMORY=16G`: the first five releases had **3.6, 8.4, 17, 32 and 71 million
  lines**. The fifth came 8 s after the fourth, with a pause of **3.1 s**. The job peaked at 14.7 GB,
  and **crashed twice for lack of memory**. After a recovery, the growth began again.
- With 2 GB it crashed 24 times. One, three and four copies ran out of memory too, and so did a
  `release_limit` of 10 ms or zero. No line was lost or gained: the total was 400 million. With
  alerts for only one order in 50, it stayed level, at 173 MB and a release every 100 ms.

**2. A table that's kept in a `Frozen`, as README.md advises, takes minutes to change.**
- Input: a stage keeps a million restaurants' promised times in a `Frozen<Map<Int, Int>>`, and looks
  each order up in it. Of 10 million events, 30,000 in a row each change one entry, by `edit_value`.
  So the table changes in one burst, and in 0.3% of the events.
- Right answer: about a second. The same code takes 0.5 s in a plain loop that keeps a copy of the
  state every 500,000 events. The same job takes 0.3 s with a plain Map. README.md says to keep
  "tables that seldom change in a `Frozen`", and gives no cost for a change.
- What it did: it took **163 s**, with up to 8 s between releases. With 1,000 changes it took 5 s.
  That's about 5 ms for each entry, and not for each checkpoint. The counts were right.

**3. The first source doesn't have a thread of its own, so the caller's other tasks stop the job.**
- Input: one source, which gives an order a millisecond, and one stage. The run is the first function
  of `tasks.cancel_when`, as in demo/durable.stet. The second computes for 3 s, as a report might.
- Right answer: a release every 100 ms, since README.md says that each source has its own thread.
- What it did: **nothing was read or released for those 3 s**. It goes the other way too. Beside a
  first source that computes for 1 s in each read, a task that sleeps 400 ms first woke after 2 s.
  When that source was added second, the task woke on time.

**4. A crash does undo a source's end, so a job that has finished can return `:stopped`.**
- Input: `count` reads 20 million orders, and sleeps 1 ms at each 32nd of the last 25,000.
  Checkpoint 1 has the source as ended, and 23,808 saved events. `count` crashes once after
  checkpoint 1 and once after checkpoint 2, and a stop is asked for at the second crash.
- Right answer: `:finished`, as it is with just one crash. The source said `:ended` in this run, and
  NOTES.md says that a crash doesn't undo an end that's in the checkpoint which it goes back to.
- What it did: checkpoint 2 had the source as live again, and the run returned **`:stopped`**, with
  all 20 million counted. The harm is small: a caller would restart a job that has nothing left.

### For the owner to decide
- **A backfill makes a live feed's counts over a minute late.** `count` takes 20 us an event, and
  reads `app`, with an order a millisecond, and `history`, with 6 million that are ready. `app` needs
  2% of its time, but got 53 orders a second through, and fell **76 s** behind before it caught up
  and began to slip again. NOTES.md does say that inputs take turns a batch at a time, but `app`'s
  batches have one order and `history`'s have 1,024. Adding a source on a deploy leads to just this.
- **Output also piles up while one source waits in a read,** and `release_limit` doesn't hold the
  others. With reads of 1.5 s in one source, another's output took 5.0 GB, and not 1.1 GB.
- **Bytes don't share a `Frozen` table.** Sixteen copies with one table made 95 MB of bytes for a
  checkpoint, and not 6 MB. Reading them back took 670 MB of memory, and not 80 MB.
- **Two processes can resume from one store,** as when deploys overlap. Two of demo/durable.stet on
  one file both finished, and stored 50 checkpoint numbers twice. README.md's limits don't say that
  the store has to prevent this.
- Twelve zones with the keys 1000, 2000 and so on all went to the first of two copies.
- With 256 open files allowed, a stage of 128 copies ends the process at its start, and one of 120
  runs. With 1,024, the most threads fit.

### What else I tried, and found right
- A user's project that adds the package, reads its orders from a file, routes by key, and goes
  through `stet accept` and `stet release`. It resumed after the file grew. A renamed field of its
  state was caught by `stet check`, and without saved/ by `from_bytes`.
- 5,000 runs that were cut off by a deadline at a random time, during crashes and waits. Each failed
  with `:timed_out` within 2 ms, and released no state with an event half handled.
- 195,000 crashes and 790,000 checkpoints in one run, with an exact count, in 3 MB of memory. Also
  1,000 real panics just after a `Frozen` in the state was edited, and a stop from `should_recover`.
- A state that's a chain of 3 million boxes, and one that outgrows the memory limit, which is a
  crash and builds a streak. With a Map of 2 million texts, the stage stopped for just its pauses.
- One CPU, `STET_CORES=1`, and an idle job, which takes under 1% of a core.
- demo/durable.stet with a file that's empty, cut short or a link to nothing. It refuses each.
