// Checks on real threads, with real panics, that each event is released exactly once.

import barriers { Emitter, Options, Pipeline, Source, Stage, Supply }

const events_per_source = 100_000
const source_count = 3

// The text makes an event own memory, which has to outlive the node that made it.
data Event { number: Int, label: Text }

type Numbers { first: Int }

Numbers is Source {
  fn read(self, position: Size, limit: Size) -> Supply<Event> {
    if position == events_per_source { return :ended }
    :events(List.filled_by(min(limit, events_per_source - position), at => {
      number = @first + position + at
      Event { number, label: "event number {number}" }
    }))
  }
}

type Step = relay | collect(List<Event>)

Step is Stage {
  fn process(edit self, event: Event, edit downstream: Emitter<Event>) {
    match edit self {
      :relay => downstream.emit(event)
      :collect(events) => events.push(event)
    }

    unlucky = if self is :relay { 5000 } else { 15_000 }
    if event.number % 20_000 == unlucky and Audit.is_first_try(event.number) { panic("planned") }
  }

  fn take_output(edit self) -> List<Event> {
    if edit self is :collect(events) { replace(edit events, []) } else { [] }
  }
}

locked port Audit = Record { is_first_try, note_release, verify }

type Record { tried: Set<Int> = Set(), released: Set<Int> = Set(), overtaken_count: Int = 0 }

fn Record.is_first_try(edit self, number: Int) -> Bool { @tried.add(number) }

fn Record.note_release(edit self, output: [Event], overtaken_count: Int) {
  @overtaken_count += overtaken_count
  for event in output {
    if event.label != "event number {event.number}" { panic("an event was damaged") }
    if not @released.add(event.number) { panic("an event was released twice") }
  }
}

fn Record.verify(self, should_overtake: Bool) {
  if @released.size != source_count * events_per_source { panic("an event was lost") }
  if (@overtaken_count > 0) != should_overtake { panic("overtaking didn't follow the limit") }
}

fn number_of(event: Event) -> Int { event.number }

fn check_run(alignment_limit: Duration, max_threads: Int) {
  var pipeline = Pipeline<Numbers, Step>.new()
  sources = List.filled_by(source_count, index => {
    pipeline.add_source("source {index}", Numbers { first: index * events_per_source })
  })

  relay = pipeline.add_stage("relay", sources[1..], :relay, copies: 3)
  pipeline.add_stage("collect", [sources[0], relay], :collect([]), 2, :by_key(number_of))

  with Audit = Record {} {
    var crash_count = 0
    barriers.run(
      pipeline,
      Options {
        interval: 1ms,
        alignment_limit,
        channel_capacity: 256,
        batch_size: 32,
        max_threads,
      },
      (checkpoint, output) => Audit.note_release(output, checkpoint.overtaken_count()),
      crash => {
        crash_count += 1
        crash.reason == "planned"
      },
    )

    if crash_count == 0 { panic("nothing crashed") }
    Audit.verify(alignment_limit != forever)
    Console.print("exactly once after {crash_count} crashes, on up to {max_threads} threads")
  }
}

fn main() {
  for alignment_limit in [0s, forever] {
    for max_threads in [1, 3, 8] { check_run(alignment_limit, max_threads) }
  }
}
