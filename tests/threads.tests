import net { ThisCore }

import barriers { Emitter, Options, Pipeline, Source, Stage, Supply }

type Nothing {}

Nothing is Source {
  fn read(self, _position: Size, _limit: Size) -> Supply<Int> { :ended }
}

// Gives the number of its thread as its output.
type Locator {}

Locator is Stage {
  fn process(edit self, _event: Int, edit _downstream: Emitter<Int>) {}
  fn take_output(edit self) -> List<Int> { [ThisCore.me()] }
}

test "nodes are spread evenly over at most max_threads, and release has a thread of its own" {
  (max_threads, stage_counts) = each((1, [5]), (2, [2, 3]), (3, [1, 2, 2]), (255, [1, 1, 1, 1, 1]))
  var pipeline = Pipeline<Nothing, Locator>.new()
  source = pipeline.add_source("source", Nothing {})
  pipeline.add_stage("locator", [source], Locator {}, copies: 5)

  barriers.run(
    pipeline,
    Options { max_threads },
    (_, threads) => {
      expect threads.group_by(thread => thread).map((_, same) => same.size).sorted() == stage_counts
      expect not threads.has(ThisCore.me())
    },
    _ => false,
  )
}

locked port Threads = ThreadSet { add, all }

type ThreadSet { threads: Set<Int> = Set() }

fn ThreadSet.add(edit self, thread: Int) { @threads.add(thread) }

fn ThreadSet.all(self) -> Set<Int> { @threads }

// Notes its thread when it's read.
type Witness {}

Witness is Source {
  fn read(self, _position: Size, _limit: Size) -> Supply<Int> {
    Threads.add(ThisCore.me())
    :ended
  }
}

test "no source, stage or release runs on the caller's thread, even with the most of them" {
  max_threads = each(1, 2, 3, 254, 255)
  copies = each(1, 2, 252, 253, 254)
  var pipeline = Pipeline<Witness, Locator>.new()
  sources = ["first", "second"].map(name => pipeline.add_source(name, Witness {}))
  pipeline.add_stage("locator", sources, Locator {}, copies)

  with Threads = ThreadSet {} {
    barriers.run(
      pipeline,
      Options { max_threads },
      (_, threads) => {
        Threads.add(ThisCore.me())
        for thread in threads { Threads.add(thread) }
      },
      _ => false,
    )

    expect not Threads.all().has(ThisCore.me())
    expect Threads.all().size == min(min(2 + copies, max_threads), 254) + 1
  }
}
