// Checks on real threads that a job in which nothing fails always finishes, and reports no crash.
// Its stages share threads, and its checkpoints come so fast that one is often late for the next
// before a neighbor has seen it save for the last.

import barriers { Emitter, Options, Pipeline, Source, Stage, Supply }

const runs = 2000

type Numbers { count: Int }

Numbers is Source {
  fn read(self, position: Size, limit: Size) -> Supply<Int> {
    if position == @count { return :ended }
    :events(List.filled_by(min(limit, @count - position), at => position + at))
  }
}

type Step = pass | drop | count(Int)

Step is Stage {
  fn process(edit self, event: Int, edit downstream: Emitter<Int>) {
    match edit self {
      :pass => downstream.emit(event)
      :drop => {}
      :count(total) => total += 1
    }
  }

  fn take_output(edit self) -> List<Int> {
    if edit self is :count(total) { [replace(edit total, 0)] } else { [] }
  }
}

locked port Tally = Total { add, get }

type Total { count: Int = 0 }

fn Total.add(edit self, counts: [Int]) { @count += counts.sum() }

fn Total.get(self) -> Int { @count }

fn itself(event: Int) -> Int { event }

fn check_run(options: Options) {
  var pipeline = Pipeline<Numbers, Step>.new()
  a = pipeline.add_source("a", Numbers { count: 2000 })
  b = pipeline.add_source("b", Numbers { count: 7 })
  pass = pipeline.add_stage("pass", [a, b], :pass, routing: :by_key(itself))
  pipeline.add_stage("drop", [b], :drop, copies: 4)
  pipeline.add_stage("count", [b, a, pass], :count(0))

  with Tally = Total {} {
    barriers.run(pipeline, options, (_, counts) => Tally.add(counts), _ => false)
    if Tally.get() != 4014 { panic("the count was {Tally.get()}") }
  }
}

fn main() {
  for (interval, alignment_limit) in [(1ms, 50us), (1ms, 200us), (100ms, 50us)] {
    options = Options { interval, alignment_limit, batch_size: 1, max_threads: 5 }
    for _ in 0..runs { check_run(options) }
    Console.print("{runs} runs with an interval of {interval} and a limit of {alignment_limit}")
  }
}
