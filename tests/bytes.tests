// Turns checkpoints into bytes and back, as a program and its next version would.

import bytes { Bytes }
import codec
import sim
import tasks

import barriers { BadBytes, Checkpoint, Emitter, Options, Pipeline, Refusal, Stage, StopSwitch }

import ./helpers { numbers }
import ./sources { Numbers }

locked port Stop = StopSwitch

// Keeps the output up to the first checkpoint that has overtaken events, and that one's bytes.
locked port Store = Stored { keep_until_overtaken, keep, add, get }

data Stored { output: List<Int> = [], sealed: List<u8> = [] }

fn Stored.keep_until_overtaken(edit self, checkpoint: Checkpoint<Echo>, output: [Int])
    fails TooDeep {
  if not @sealed.is_empty() { return }
  @add(output)
  if checkpoint.overtaken_count() > 0 { @sealed = checkpoint.to_bytes() }
}

fn Stored.keep(edit self, take sealed: List<u8>) { @sealed = sealed }

fn Stored.add(edit self, output: [Int]) { @output.extend(output) }

fn Stored.get(self) -> Stored { self }

with Stop = StopSwitch.new(), Store = Stored {}

data Echo is Bytes { pending: List<Int> = [] }

Echo is Stage {
  fn process(edit self, event: Int, edit _downstream: Emitter<Int>) {
    _ = tasks.sleep(200us)
    @pending.push(event)
  }

  fn take_output(edit self) -> List<Int> { @pending.take() }
}

fn echo_numbers(count: Int) -> Pipeline<Numbers, Echo> {
  var pipeline = Pipeline<Numbers, Echo>.new()
  source = pipeline.add_source("numbers", Numbers { count })
  pipeline.add_stage("echo", [source], Echo {})
  pipeline
}

fn first_overtaken_bytes() -> List<u8> {
  sim.set_max_delay(0ms)
  barriers.run(
    echo_numbers(5000),
    Options { batch_size: 16 },
    Store.keep_until_overtaken,
    _ => false,
  )
  Store.get().sealed
}

test "overtaken events are all put back in order, even beyond a smaller capacity and batch" {
  saved = Checkpoint<Echo>.from_bytes(first_overtaken_bytes())
  expect saved.overtaken_count() > 1000

  options = Options { batch_size: 1, channel_capacity: 8, max_threads: 1 }
  ending = barriers.run_from(
    echo_numbers(5000),
    saved,
    Stop,
    options,
    (checkpoint, output) => {
      // Once what was put back has drained, the new bounds apply.
      is_drained = checkpoint.snapshots[1].position >= saved.snapshots[0].position
      expect checkpoint.overtaken_count()
        <= if is_drained { 8 + 1 } else { saved.overtaken_count() }
      Store.add(output)
    },
    _ => false,
  )

  expect ending is :finished and Store.get().output == numbers(0, 5000)
}

test "a stage can't drop an input from which it has saved events" {
  var pipeline = Pipeline<Numbers, Echo>.new()
  _ = pipeline.add_source("numbers", Numbers { count: 5000 })
  others = pipeline.add_source("others", Numbers { count: 5000 })
  pipeline.add_stage("echo", [others], Echo {})

  saved = Checkpoint<Echo>.from_bytes(first_overtaken_bytes())
  expect barriers.run_from(
    pipeline,
    saved,
    Stop,
    Options {},
    (_, _) => panic("nothing is released"),
    _ => false,
  ) fails Refusal { name: "echo", reason: :dropped_input("numbers") }
}

test "bytes that are cut short, extended or changed in any one byte are refused" {
  var sealed = first_overtaken_bytes()
  for byte in 0..256 {
    expect Checkpoint<Echo>.from_bytes(sealed + [u8(byte)]) fails :damaged
  }

  for at in 0..sealed.size {
    expect Checkpoint<Echo>.from_bytes(sealed[..at]) fails :damaged
    for change in [u8(0x01), 0x80, 0xff] {
      sealed[at] ^= change
      expect Checkpoint<Echo>.from_bytes(sealed) fails :damaged
      sealed[at] ^= change
    }
  }
}

// A stage of any state and any events, whose output can't be written as bytes.
data Holder<State: Copy + Owned, Item: Copy + Owned> { state: State }

Holder<State: Bytes<For>, Item> is Bytes

type Unwritable { hidden: Int }

Holder<State, Item> is Stage {
  fn process(edit self, _event: Item, edit _downstream: Emitter<Item>) {}
  fn take_output(edit self) -> List<Unwritable> { [] }
}

// No two of its fields have the same value, unless they're of different types.
fn sample<State: Copy + Owned, Item: Copy + Owned>(
  take state: State,
  take events: List<Item>,
) -> Checkpoint<Holder<State, Item>> {
  source = barriers.Snapshot<Holder<State, Item>> {
    name: "orders",
    position: 300,
    state: none,
    is_live_source: true,
    overtaken: [[]],
    alignment: barriers.Alignment { time: 3us, did_overtake: false },
    pause: 4us,
    wiring: barriers.Wiring { stream: "orders" },
  }

  stage = barriers.Snapshot<Holder<State, Item>> {
    name: "count[0]",
    position: 298,
    state: Frozen.of(Holder<State, Item> { state }),
    is_live_source: false,
    is_stopped_source: true,
    overtaken: [if events.is_empty() { [] } else { [Frozen.of(events)] }],
    turn: 1,
    alignment: barriers.Alignment { time: 11ms, did_overtake: true },
    pause: 2ms,
    wiring: barriers.Wiring { stream: "count", copies: 2, is_keyed: true, senders: ["orders"] },
  }

  Checkpoint<Holder<State, Item>> { id: 7, snapshots: [Frozen.of(source), Frozen.of(stage)] }
}

test "a checkpoint is read back whole" (state: Map<Text, Int>, events: List<(Text, Int?)>) {
  checkpoint = sample(state, events)
  expect Checkpoint<Holder<Map<Text, Int>, (Text, Int?)>>.from_bytes(checkpoint.to_bytes())
    == checkpoint
}

const first_version: List<Text> = [
  "8d0000000000000082d85daf7d07a2081d24df303143dd8809a3bebf83d445dd01466f7264657273",
  "000004840a32247059ec85f4466f7264657273016000829aa2d8c60003192c010048636f756e745b",
  "305d010119d007840a32247059ec85f445636f756e740261466f726465727301829aa2d8c60119f8",
  "2a192a01819491e0819491616081949181c74a18c8819491616142292a839b8010",
]

test "bytes that the first version of this package made are still read, and still written" {
  sealed = codec.from_hex(first_version.join("")) else panic("it's hex")
  expect Checkpoint<Holder<Int, Int>>.from_bytes(sealed) == sample<Int, Int>(200, [41, 42])
  expect sample<Int, Int>(200, [41, 42]).to_bytes() == sealed
}

test "a state or an event that the new program can't read is refused, and named" {
  sealed = sample<Int, Int>(200, [41, 300]).to_bytes()
  expect Checkpoint<Holder<Text, Int>>.from_bytes(sealed) fails :unreadable_state("count[0]")
  expect Checkpoint<Holder<Int, u8>>.from_bytes(sealed) fails :unreadable_event("count[0]")
  expect "{BadBytes.unreadable_state("count[0]")}" == "can't read the saved state of count[0]"
}

test "with no events saved, their type may change" {
  sealed = sample<Int, Int>(200, []).to_bytes()
  expect Checkpoint<Holder<Int, Text>>.from_bytes(sealed) == sample<Int, Text>(200, [])
}

type WithReport is Bytes = report(Text) | count(Int)
type WithoutReport is Bytes = count(Int)

// Returns the bytes of the last checkpoint of a run that has these stages.
fn bytes_after(
  stages: [(Text, WithReport)],
  saved: Checkpoint<Holder<WithReport, Int>>?,
  retired: [Text],
) -> List<u8> {
  var pipeline = Pipeline<Numbers, Holder<WithReport, Int>>.new()
  source = pipeline.add_source("numbers", Numbers { count: 10 })
  for (name, state) in stages {
    pipeline.add_stage(name, [source], Holder<WithReport, Int> { state })
  }

  _ = barriers.run_from(
    pipeline,
    saved,
    Stop,
    Options {},
    (checkpoint, _) => Store.keep(checkpoint.to_bytes()),
    _ => false,
    retired,
  )
  Store.get().sealed
}

test "a retired stage's state has to be readable for one deploy, and not after that" {
  before = bytes_after([("report", :report("unread")), ("count", :count(7))], none, [])
  expect Checkpoint<Holder<WithoutReport, Int>>.from_bytes(before) fails :unreadable_state("report")

  saved = Checkpoint<Holder<WithReport, Int>>.from_bytes(before)
  after = bytes_after([("count", :count(0))], saved, ["report"])
  snapshots = Checkpoint<Holder<WithoutReport, Int>>.from_bytes(after).snapshots
  expect snapshots.map(snapshot => snapshot.state?.state) == [none, WithoutReport.count(7)]
}

data Minutes is Bytes { delay: u8 }
data Seconds { delay: Int }

Seconds is Bytes {
  version = 2
  fn upgrade(take old: Minutes) -> Seconds { Seconds { delay: Int(old.delay) * 60 } }
}

test "a state or an event of an earlier version is upgraded, and only once" {
  sealed = sample<Minutes, Minutes>(Minutes { delay: 1 }, [Minutes { delay: 2 }]).to_bytes()
  upgraded = Checkpoint<Holder<Seconds, Seconds>>.from_bytes(sealed)
  expect upgraded == sample<Seconds, Seconds>(Seconds { delay: 60 }, [Seconds { delay: 120 }])
  expect Checkpoint<Holder<Seconds, Seconds>>.from_bytes(upgraded.to_bytes()) == upgraded
  expect Checkpoint<Holder<Minutes, Minutes>>.from_bytes(
    upgraded.to_bytes()
  ) fails :unreadable_state(_)
}

type Chain is Bytes = end | link(Box<Chain>)

test "no bytes are made that nest too deeply to be read back" {
  var chain = Chain.end, refused_count = 0
  for _ in 0..300 {
    chain = :link(Box.of(chain))
    for checkpoint in [sample<Chain, Chain>(chain, []), sample<Chain, Chain>(:end, [chain])] {
      sealed = checkpoint.to_bytes() catch TooDeep(_) {
        refused_count += 1
        continue
      }

      expect Checkpoint<Holder<Chain, Chain>>.from_bytes(sealed) == checkpoint
    }
  }

  expect 0 < refused_count < 400
}
