// Checks how many events a checkpoint saves.

import sim
import tasks

import barriers { Crash, Emitter, Options, Pipeline, Source, Stage, Supply }

import ./helpers {
  CrashPlan, Crashes, Probe, Range, ReleaseLog, Releases, most_saved_in_a_channel, numbers,
  released, small,
}

with Releases = ReleaseLog {}, Crashes = CrashPlan {}

test "channels don't grow from one recovery to the next" {
  sim.set_max_delay(0ms)
  var pipeline = Pipeline<Range, Probe>.new()
  sources = [0, 100, 200].map(first => {
    pipeline.add_source("source {first}", Range { first, end: first + 100 })
  })

  pipeline.add_stage("slow", sources, Probe { collects: true, delay: 4ms })

  // The stage gets through about one batch in each life, while each source could add one.
  options = Options { ..small, interval: 1ms, alignment_limit: 0s }
  with Crashes = CrashPlan { calls: List.filled_by(60, at => 21 + at * 10) } {
    barriers.run(pipeline, options, Releases.add, _ => true)
  }

  expect released().sorted() == numbers(0, 300)
  expect most_saved_in_a_channel() == options.channel_capacity
}

test "what arrives ahead of an overdue marker is limited by the channel's capacity" {
  sim.set_max_delay(0ms)
  var pipeline = Pipeline<Range, Probe>.new()
  empty = pipeline.add_source("empty", Range { first: 0, end: 0 })
  source = pipeline.add_source("source", Range { first: 0, end: 200 })
  relay = pipeline.add_stage("relay", [source], Probe {})
  repeat = pipeline.add_stage("repeat", [relay], Probe { delay: 1ms, repeats: 5 })
  pipeline.add_stage("collect", [empty, repeat], Probe { collects: true })

  // The collector overtakes along with the relay, and the repeater aligns for 20 ms after that.
  options = Options { interval: 10ms, alignment_limit: 20ms, channel_capacity: 50, batch_size: 1 }
  barriers.run(pipeline, options, Releases.add, _ => false)
  expect released() == List.filled_by(1000, at => at / 5)
  expect most_saved_in_a_channel() == 50
}

// Takes 1 ms for each 20,000 events up to `slow_from`, and then for each 500.
type Tiring = relay | tiring(Int)

Tiring is Stage {
  fn process(edit self, event: Int, edit downstream: Emitter<Int>) {
    :tiring(slow_from) = self else return downstream.emit(event)
    if event % (if event < slow_from { 20_000 } else { 500 }) == 0 { _ = tasks.sleep(1ms) }
  }

  fn take_output(edit self) -> List<Int> { [] }
}

test "by default, a stage that turns slow saves a bounded backlog, which is soon short again" {
  sim.set_max_delay(0ms)
  var pipeline = Pipeline<Range, Tiring>.new()
  source = pipeline.add_source("source", Range { first: 0, end: 700_000 })
  relay = pipeline.add_stage("relay", [source], :relay)
  pipeline.add_stage("tiring", [relay], :tiring(400_000))

  // The second limit is too short to align behind even a short channel, and its channels grow only
  // to 2 ms of the fast stream.
  (alignment_limit, backlog) = each((10ms, 61_440), (4ms, 40_960))
  barriers.run(
    pipeline,
    Options { interval: 20ms, alignment_limit },
    (checkpoint, _) => {
      saved = checkpoint.snapshots.map(snapshot => snapshot.overtaken_count())
      has_drained = checkpoint.snapshots[2].position > 400_000 + 2 * 61_440 + 4096
      expect saved.all(count => count <= if has_drained { 4096 } else { 61_440 })

      // This shows that the stream was fast enough to make the channels grow.
      if checkpoint.id == 2 { expect saved[1] == backlog }
    },
    _ => false,
  )
}

// Gives this many events in each read, whatever its limit is.
type Pages { size: Int, count: Int }

Pages is Source {
  fn read(self, position: Size, _limit: Size) -> Supply<Int> {
    if position == @size * @count { :ended } else { :events(numbers(position, position + @size)) }
  }
}

fn run_pages(pages: Pages, options: Options) {
  var pipeline = Pipeline<Pages, Probe>.new()
  source = pipeline.add_source("pages", pages)
  pipeline.add_stage("slow", [source], Probe { collects: true, delay: 4ms })
  barriers.run(pipeline, options, Releases.add, _ => false)
}

test "a source that ignores its limit crashes, and doesn't fill the checkpoints" {
  var reason = ""
  run_pages(Pages { size: 500, count: 1 }, small) catch Crash(crash) { reason = crash.reason }
  expect most_saved_in_a_channel() == 0
  expect reason == "it gave 500 events for a limit of 2"
}

type Several = Int where 1 <= it <= 20

test "a read of any size is either counted within the bound, or refused for being over its limit" (
  size: Several,
  batch_size: Several,
  channel_capacity: Several,
) {
  pages = Pages { size, count: 5 }
  options = Options { ..small, batch_size, channel_capacity }
  if size <= batch_size {
    run_pages(pages, options)
    expect released() == numbers(0, 5 * size)
  } else {
    expect run_pages(pages, options) fails Crash { name: "pages", .. }
  }

  expect most_saved_in_a_channel() < channel_capacity + 2 * batch_size
}
