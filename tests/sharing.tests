// Checks how a stage's inputs share it. Time is simulated, so the figures are exact.

import sim
import tasks

import barriers { Emitter, Options, Pipeline, Source, Stage, Supply }

// Has another order ready after each `gap`, or all of them at once if that's zero. An order is just
// the feed's id.
data Feed { id: Size, total: Int, gap: Duration = 0s, start: MonotonicTime }

fn Feed.ready(self) -> Int {
  if @gap == 0s { @total } else { min(@total, (Clock.monotonic() - @start) / @gap) }
}

Feed is Source {
  fn read(self, position: Size, limit: Size) -> Supply<Size> {
    if position == @total { return :ended }
    count = min(limit, @ready() - position)
    if count == 0 { :idle(1ms) } else { :events(List.filled(count, @id)) }
  }
}

// Counts each feed's orders, and takes a millisecond for `per_millisecond` of them.
data Counter { per_millisecond: Int, counts: List<Int> }

type Step = relay | count(Counter)

Step is Stage {
  fn process(edit self, feed: Size, edit downstream: Emitter<Size>) {
    match edit self {
      :relay => downstream.emit(feed)
      :count(counter) => {
        counter.counts[feed] += 1
        if counter.counts[feed] % counter.per_millisecond == 0 { _ = tasks.sleep(1ms) }
      }
    }
  }

  fn take_output(edit self) -> List<Int> {
    if self is :count(counter) { counter.counts } else { [] }
  }
}

test "a live feed keeps up beside a backfill, whichever input comes first" {
  set_time_limit(120s)
  sim.set_max_delay(0ms)
  start = Clock.monotonic()
  app = Feed { id: 0, total: 25_000, gap: 1ms, start }
  history = Feed { id: 1, total: 1_000_000, start }

  var pipeline = Pipeline<Feed, Step>.new()
  inputs = each([app, history], [history, app]).map(feed => pipeline.add_source("{feed.id}", feed))
  pipeline.add_stage("count", inputs, :count(Counter { per_millisecond: 50, counts: [0, 0] }))

  barriers.run(
    pipeline,
    Options {},
    (checkpoint, counts) => {
      expect app.ready() - counts[app.id] < 1000
      if checkpoint.is_final() { expect counts == [25_000, 1_000_000] }
    },
    _ => false,
  )
}

type Few = Int where 1 <= it <= 4
type Millis = Int where 0 <= it <= 8

// A feed's gap, and how many copies relay it, if any do.
data Branch { gap: Millis, relay_copies: Few? }
type Branches = List<Branch> where 1 <= it.size <= 4

data Enough {}

test "each input gets all that it has, or as many events as any other, however they're batched" (
  branches: Branches,
  batch_size: Few,
) {
  sim.set_max_delay(0ms)
  start = Clock.monotonic()
  feeds = List.filled_by(branches.size, id => Feed {
    id,
    total: 100_000,
    gap: branches[id].gap * 1ms,
    start,
  })

  var pipeline = Pipeline<Feed, Step>.new()
  inputs = feeds.map(feed => {
    source = pipeline.add_source("feed {feed.id}", feed)
    copies = branches[feed.id].relay_copies else return source
    pipeline.add_stage("relay {feed.id}", [source], :relay, copies)
  })

  counter = Counter { per_millisecond: 1, counts: feeds.map(_ => 0) }
  pipeline.add_stage("count", inputs, :count(counter))

  // This allows for the few batches that are on their way.
  options = Options { channel_capacity: 64, batch_size: batch_size * 4 }
  slack = 4 * 16
  expect barriers.run(
    pipeline,
    options,
    (_, counts) => {
      elapsed = Clock.monotonic() - start
      for feed in feeds {
        expect counts[feed.id] >= min(feed.ready(), counts.max() else 0) - slack
      }

      // The stage is never left idle for an input's sake.
      expect counts.sum() >= min(feeds.sum(feed => feed.ready()), elapsed.ms()) - slack
      if elapsed > 2s { fail Enough {} }
    },
    _ => false,
  ) fails Enough {}
}
