// Checks how many events a checkpoint saves.

import sim

import barriers { Options, Pipeline }

import ./helpers {
  CrashPlan, Crashes, Numbers, Probe, ReleaseLog, Releases, most_saved_in_a_channel, numbers,
  released, small,
}

with Releases = ReleaseLog {}, Crashes = CrashPlan {}

test "channels don't grow from one recovery to the next" {
  sim.set_max_delay(0ms)
  var pipeline = Pipeline<Numbers, Probe>.new()
  sources = [0, 100, 200].map(first => {
    pipeline.add_source("source", Numbers { first, end: first + 100 })
  })

  pipeline.add_stage("slow", sources, Probe { collects: true, delay: 4ms })

  // The stage gets through about one batch in each life, while each source could add one.
  options = Options { ..small, interval: 1ms, alignment_limit: 0s }
  with Crashes = CrashPlan { calls: List.filled_by(60, at => 21 + at * 10) } {
    barriers.run(pipeline, options, Releases.add, _ => true)
  }

  expect released().sorted() == numbers(0, 300)
  expect most_saved_in_a_channel() == options.channel_capacity
}

test "what arrives ahead of an overdue marker is limited by the channel's capacity" {
  sim.set_max_delay(0ms)
  var pipeline = Pipeline<Numbers, Probe>.new()
  empty = pipeline.add_source("empty", Numbers { first: 0, end: 0 })
  source = pipeline.add_source("source", Numbers { first: 0, end: 200 })
  relay = pipeline.add_stage("relay", [source], Probe {})
  repeat = pipeline.add_stage("repeat", [relay], Probe { delay: 1ms, repeats: 5 })
  pipeline.add_stage("collect", [empty, repeat], Probe { collects: true })

  // The collector overtakes along with the relay, and the repeater aligns for 20 ms after that.
  options = Options { interval: 10ms, alignment_limit: 20ms, channel_capacity: 50, batch_size: 1 }
  barriers.run(pipeline, options, Releases.add, _ => false)
  expect released() == List.filled_by(1000, at => at / 5)
  expect most_saved_in_a_channel() == 50
}
