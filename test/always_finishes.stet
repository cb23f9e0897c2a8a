// Checks on real threads that a job in which nothing fails always finishes, and reports no crash.
// One that's asked to stop has to return too, and to have the same count once it has been resumed.
// The simulator can't stand in for this, since it makes nodes take turns far more often.

import bytes { Bytes }
import random { Rng }
import tasks

import barriers { Checkpoint, Emitter, Options, Pipeline, Routing, Stage, StopSwitch, Stream }

import /tests/sources { Numbers }

// An argument can ask for more, as slow/always_finishes.sh does.
const default_runs = 300

type Step is Bytes = pass | drop | count(Int)

Step is Stage {
  fn process(edit self, event: Int, edit downstream: Emitter<Int>) {
    match edit self {
      :pass => downstream.emit(event)
      :drop => {}
      :count(total) => total += 1
    }
  }

  fn take_output(edit self) -> List<Int> {
    if edit self is :count(total) { [replace(edit total, 0)] } else { [] }
  }
}

locked port Tally = Total { add, get }

type Total { count: Int = 0 }

fn Total.add(edit self, counts: [Int]) { @count += counts.sum() }

fn Total.get(self) -> Int { @count }

data WrongCount { count: Int, expected: Int }

fn itself(event: Int) -> Int { event }

fn check_run(pipeline: Pipeline<Numbers, Step>, options: Options, expected: Int) {
  with Tally = Total {} {
    barriers.run(pipeline, options, (_, counts) => Tally.add(counts), _ => false)
    if Tally.get() != expected { fail WrongCount { count: Tally.get(), expected } }
  }
}

locked port Stop = StopSwitch
locked port Store = Stored { put, get }

type Stored { sealed: List<u8>? = none }

fn Stored.put(edit self, take sealed: List<u8>) { @sealed = sealed }

fn Stored.get(self) -> List<u8>? { @sealed }

fn resume(pipeline: Pipeline<Numbers, Step>, options: Options) {
  saved = Store.get().map(sealed => Checkpoint<Step>.from_bytes(sealed))
  _ = barriers.run_from(
    pipeline,
    saved,
    Stop,
    options,
    (checkpoint, counts) => {
      Tally.add(counts)
      if checkpoint.ends_run() { Store.put(checkpoint.to_bytes()) }
    },
    _ => false,
  )
}

// Stops a job twice from another task, and then lets it finish. Each run has options of its own.
fn check_stopped_runs(edit rng: Rng, pipeline: Pipeline<Numbers, Step>, expected: Int) {
  with Tally = Total {}, Store = Stored {} {
    for _ in 0..2 {
      options = draw_options(edit rng)
      delay = rng.below(2000) * 1us
      with Stop = StopSwitch.new() {
        _ = tasks.all(
          () => resume(pipeline, options),
          () => {
            _ = tasks.sleep(delay)
            Stop.ask()
          },
        )
      }
    }

    with Stop = StopSwitch.new() { resume(pipeline, draw_options(edit rng)) }
    if Tally.get() != expected { fail WrongCount { count: Tally.get(), expected } }
  }
}

fn pick<T: Copy>(edit rng: Rng, choices: [T]) -> T { choices[rng.below(choices.size)] }

fn draw_options(edit rng: Rng) -> Options {
  Options {
    interval: pick(edit rng, [1us, 100us, 1ms, forever]),
    alignment_limit: pick(edit rng, [0s, 20us, 50us, 100us, 200us, 10ms, forever]),
    channel_capacity: pick(edit rng, [1, 100, 4096, 61_440]),
    batch_size: pick(edit rng, [1, 1, 1, 7, 1024]),
    max_threads: pick(edit rng, [1, 2, 2, 3, 3, 4, 5, 255]),
    release_limit: pick(edit rng, [0s, 1s, forever]),
  }
}

fn check_drawn_job(seed: Int) {
  var rng = random.new(seed), pipeline = Pipeline<Numbers, Step>.new(), expected = 0

  // Each stream is kept with its number of events.
  var streams = List<(Stream, Int)>()
  for at in 0..=rng.below(3) {
    count = pick(edit rng, [0, 7, 2000, 2000])
    streams.push((pipeline.add_source("source {at}", Numbers { count }), count))
  }

  for at in 0..=rng.below(5) {
    rng.shuffle(edit streams)
    inputs = copy streams.first_items(1 + rng.below(3))
    count = inputs.sum(input => input.1)
    step = pick<Step>(edit rng, [:pass, :count(0)])
    routing: Routing<Int> = if rng.below(2) == 0 { :by_key(itself) } else { :evenly }
    copies = pick(edit rng, [1, 1, 1, 2, 4])
    stream = pipeline.add_stage("stage {at}", inputs.map(input => input.0), step, copies, routing)
    if step is :pass { streams.push((stream, count)) } else { expected += count }
  }

  check_run(pipeline, draw_options(edit rng), expected)
  check_stopped_runs(edit rng, pipeline, expected)
}

// `pass` and `count` share a thread, and are often late for one checkpoint after another.
fn check_late_neighbors(interval: Duration, alignment_limit: Duration, runs: Int) {
  var pipeline = Pipeline<Numbers, Step>.new()
  a = pipeline.add_source("a", Numbers { count: 2000 })
  b = pipeline.add_source("b", Numbers { count: 7 })
  pass = pipeline.add_stage("pass", [a, b], :pass, routing: :by_key(itself))
  pipeline.add_stage("drop", [b], :drop, copies: 4)
  pipeline.add_stage("count", [b, a, pass], :count(0))

  options = Options { interval, alignment_limit, batch_size: 1, max_threads: 5 }
  for _ in 0..runs { check_run(pipeline, options, 4014) }

  Console.print("{runs} runs with an interval of {interval} and a limit of {alignment_limit}")
}

fn main() {
  runs = if Env.args() is [count] {
    count.to_int() else panic("give a number")
  } else {
    default_runs
  }

  for seed in 0..runs {
    check_drawn_job(seed) catch problem {
      Log.line("the job with seed {seed} went wrong")
      fail problem
    }
  }

  Console.print("{runs} drawn jobs")

  for (interval, limit) in [(1ms, 50us), (1ms, 200us), (100ms, 50us)] {
    check_late_neighbors(interval, limit, runs)
  }
}
