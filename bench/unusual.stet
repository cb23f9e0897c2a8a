// Times loads that are unlike the usual ones, so that tuning for those doesn't slow these down.

import barriers { Emitter, Options, Pipeline, Routing, Source, Stage, Supply }

// The text makes an event own memory, so that each copy of it shows.
data Note { number: Int, text: Text }

type Notes { count: Int, most_per_read: Int = 1_000_000 }

Notes is Source {
  fn read(self, position: Size, limit: Size) -> Supply<Note> {
    if position == @count { return :ended }
    count = min(min(limit, @most_per_read), @count - position)
    :events(List.filled_by(count, at => Note { number: position + at, text: "a made-up note" }))
  }
}

type Repeater { times: Int }

Repeater is Stage {
  fn process(edit self, note: Note, edit downstream: Emitter<Note>) {
    for _ in 0..@times { downstream.emit(note) }
  }

  fn take_output(edit self) -> List<Int> { [] }
}

// A source feeds a repeater, which feeds each of the readers.
data Load {
  notes: Notes,
  times: Int = 1,
  readers: Int = 1,
  copies: Int = 2,
  routing: Routing<Note> = :evenly,
  options: Options = Options {},
}

fn measure(title: Str, load: Load) {
  var pipeline = Pipeline<Notes, Repeater>.new()
  notes = pipeline.add_source("notes", load.notes)
  repeated = pipeline.add_stage("repeat", [notes], Repeater { times: load.times })
  for at in 0..load.readers {
    pipeline.add_stage("drop {at}", [repeated], Repeater { times: 0 }, load.copies, load.routing)
  }

  start = Clock.monotonic()
  barriers.run(pipeline, load.options, (_, _) => {}, _ => false)
  Console.print("{title}: {Clock.monotonic() - start}")
}

fn number_of(note: Note) -> Int { note.number }

fn main() {
  notes = Notes { count: 5_000_000 }
  few = Notes { count: 200_000 }
  measure("ten events", Load { notes: Notes { count: 10 } })
  measure("events with text", Load { notes })
  measure("by key", Load { notes, routing: :by_key(number_of) })
  measure("no readers", Load { notes, readers: 0 })
  measure("three readers", Load { notes, readers: 3 })
  measure("forty copies", Load { notes, copies: 40, routing: :by_key(number_of) })
  measure("a hundred for one", Load { notes: Notes { count: 50_000 }, times: 100 })
  measure("short reads", Load { notes: Notes { ..notes, most_per_read: 700 } })
  measure("reads of one", Load { notes: Notes { ..few, most_per_read: 1 } })
  measure("batches of one", Load { notes: few, options: Options { batch_size: 1 } })
  measure("channels of one", Load { notes, options: Options { channel_capacity: 1 } })
  measure("no aligning", Load { notes, options: Options { alignment_limit: 0s, interval: 1ms } })
  measure("one thread", Load { notes, options: Options { max_threads: 1 } })
}
