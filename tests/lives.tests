// Runs one job through a generated series of processes, each of which is stopped or killed. All
// that passes from one to the next is what a release has stored. A process may also retire the
// job's relay, and have another in its place.

import sim
import tasks

import barriers { Checkpoint, Options, Pipeline, Refusal, StopSwitch }

import ./drawn { Millis, Settings, UpTo, limit_of }
import ./helpers { CrashPlan, Crashes, Killed, Probe, Range, last_digit, numbers, small }

locked port Stop = StopSwitch
locked port Store = Stored { add, get }

data Stored { ids: List<Int> = [], output: List<Int> = [], sealed: List<u8>? = none }

fn Stored.add(edit self, id: Int, output: [Int], sealed: [u8]) {
  @ids.push(id)
  @output.extend(output)
  @sealed = copy sealed
}

fn Stored.get(self) -> Stored { self }

with Store = Stored {}

type Few = UpTo<4>
type Lifetime = Millis<50>

// A run is stopped or killed after some time, or killed in one of its releases, just before or just
// after that has stored its checkpoint.
type Fate = stopped(Lifetime) | killed(Lifetime) | killed_before(Few) | killed_after(Few) | spared

type Relay = relay | forwarder

data Life {
  fate: Fate,
  // The other one is listed as retired.
  relay: Relay,
  crashing_call: UpTo<40>?,
  are_sources_swapped: Bool,
  are_inputs_swapped: Bool,
  settings: Settings<4, 6>,
  release_limit: Millis<6>?,
}

type Lives = List<Life> where 1 <= it.size <= 6

fn Life.options(self) -> Options {
  @settings.options(4ms, Options { ..small, release_limit: limit_of(@release_limit) })
}

const count = 30

fn Life.pipeline(self) -> Pipeline<Range, Probe> {
  var pipeline = Pipeline<Range, Probe>.new()
  firsts = if @are_sources_swapped { [1000, 0] } else { [0, 1000] }
  sources = Map.of(firsts, first => {
    (first, pipeline.add_source("from {first}", Range { first, end: first + count }))
  })

  low = sources.get(0) else panic("it was added")
  high = sources.get(1000) else panic("it was added")
  relay = pipeline.add_stage(@relay.name, [low], Probe { delay: 2ms }, copies: 2)
  inputs = if @are_inputs_swapped { [high, relay] } else { [relay, high] }
  pipeline.add_stage(
    "collect",
    inputs,
    Probe { collects: true, delay: 4ms },
    2,
    :by_key(last_digit),
  )
  pipeline
}

fn Life.retired(self) -> Relay {
  if @relay is :relay { :forwarder } else { :relay }
}

// Returns the refusal for the first saved event that's on its way to or from a copy of this relay.
fn objection_to_retiring(checkpoint: Checkpoint<Probe>, relay: Relay) -> Refusal? {
  for snapshot in checkpoint.snapshots {
    for input, sender in snapshot.wiring.senders {
      if snapshot.overtaken[input].is_empty() { continue }
      if snapshot.name.starts_with(relay.name) {
        return Refusal { name: relay.name, reason: :retired_with_events }
      }

      if sender.starts_with(relay.name) {
        return Refusal { name: "collect", reason: :dropped_input(sender) }
      }
    }
  }

  none
}

// If the old relay can't be retired yet, the job goes on with it.
fn Life.run(self) {
  saved = Store.get().sealed.map(sealed => Checkpoint<Probe>.from_bytes(sealed))
  if saved is some(checkpoint) and objection_to_retiring(checkpoint, @retired()) is some(expected) {
    expect @run_from(saved) fails Refusal(refusal) and refusal == expected
    Life { ..self, relay: @retired() }.run_from(saved)
  } else {
    @run_from(saved)
  }
}

fn Life.run_from(self, saved: Checkpoint<Probe>?) {
  last_id = saved?.id else 0
  _ = barriers.run_from(
    @pipeline(),
    saved,
    Stop,
    @options(),
    (checkpoint, output) => {
      if @fate is :killed_before(nth) and checkpoint.id == last_id + nth { fail Killed {} }
      Store.add(checkpoint.id, output, checkpoint.to_bytes())
      if @fate is :killed_after(nth) and checkpoint.id == last_id + nth { fail Killed {} }
    },
    crash => crash.reason.starts_with("planned") and crash.checkpoint_id == Store.get().ids.size,
    [@retired().name],
  )
}

fn Life.live(self) {
  calls: List<Int> = if @crashing_call is some(call) { [call] } else { [] }
  with Stop = StopSwitch.new(), Crashes = CrashPlan { calls } {
    match @fate {
      :stopped(time) => {
        _ = tasks.all(
          () => @run(),
          () => {
            _ = tasks.sleep(time * 1ms)
            Stop.ask()
          },
        )

        // All that the sources have given is in the output.
        sources = last_stored().snapshots[..2]
        expect Store.get().output.size == sources.sum(source => source.position)
      }
      :killed(time) => tasks.limit_waits(time * 1ms, () => @run()) catch tasks.CancelReason(_) {}
      :killed_before(_) | :killed_after(_) | :spared => @run() catch Killed(_) {}
    }
  }
}

fn last_stored() -> Checkpoint<Probe> {
  Checkpoint<Probe>.from_bytes(Store.get().sealed else panic("a run has returned"))
}

test "however a job is stopped, killed and resumed, its stored output has each event once" (
  lives: Lives,
) {
  sim.set_max_delay(1ms)
  sim.allow_panics(lives.size + 1)
  simulate(only: [], () => {
    for life in lives { life.live() }
    Life { ..lives[0], fate: :spared }.live()
  })

  stored = Store.get()
  expect stored.ids == numbers(1, stored.ids.size + 1)
  expect stored.output.sorted() == numbers(0, count) + numbers(1000, 1000 + count)

  // One copy has had all of each key's events, and those that came by one channel are in order.
  states = last_stored().snapshots.last_items(2).filter_map(snapshot => snapshot.state)
  expect states.all(probe => probe.seen.filter(event => event >= 1000).is_sorted())
  for key in 0..10 {
    expect states.map(probe => probe.seen.count(event => event % 10 == key)).sorted() == [0, 6]
  }
}

test "a relay that's killed with a backlog can be retired only after a stop, and nothing is lost" {
  sim.set_max_delay(0ms)
  before = Life {
    fate: :killed_after(1),
    relay: :relay,
    crashing_call: none,
    are_sources_swapped: false,
    are_inputs_swapped: false,
    settings: Settings {
      interval: 1,
      alignment_limit: 0,
      channel_capacity: 4,
      batch_size: 1,
      max_threads: 4,
    },
    release_limit: none,
  }

  after = Life { ..before, fate: :spared, relay: :forwarder }
  before.live()
  with Stop = StopSwitch.new(), Crashes = CrashPlan {} {
    expect after.run_from(last_stored()) fails Refusal {
      name: "relay",
      reason: :retired_with_events,
    }
  }

  Life { ..before, fate: :stopped(0) }.live()
  expect Store.get().output.size < 2 * count

  after.live()
  expect last_stored().snapshots[2].name == "forwarder[0]"
  expect Store.get().output.sorted() == numbers(0, count) + numbers(1000, 1000 + count)
}
