import barriers { Options }

test "the last counts are those of a plain loop, with or without crashes" {
  barriers.run(
    late_orders(2000, pace: 100us, crash_odds: each(none, some(3))),
    Options { interval: 20ms },
    (checkpoint, output) => {
      if checkpoint.is_final() { expect by_zone(output) == count_plainly(2000) }
    },
    _ => true,
  )
}
