// Shows live counts of late orders for three seconds, while a stage keeps crashing.

import barriers { Options }

import ./orders { Zone, by_zone, count_plainly, late_orders }

const orders_per_feed = 30_000

fn print_row(label: Str, cells: [Text]) {
  Console.print(label.pad_end(14) + cells.map(cell => cell.pad_start(10)).join(""))
}

fn print_counts(label: Str, counts: [Int]) {
  print_row(label, counts.map(count => count.with_commas()))
}

fn main() {
  print_row("late orders", Zone.all.map(zone => Text(zone.name)))
  barriers.run(
    late_orders(orders_per_feed, pace: 100us, crash_odds: 8),
    Options { interval: 200ms },
    (checkpoint, output) => print_counts("checkpoint {checkpoint.id}", by_zone(output)),
    crash => {
      Console.print("  {crash}. Going back to checkpoint {crash.checkpoint_id}.")
      crash.streak <= 20
    },
  )

  print_counts("a plain count", count_plainly(orders_per_feed))
}
