#!/bin/sh
# Checks that 300 million orders, with the default options, give the counts of a plain loop. Only a
# stream as long and fast as this makes the channels grow.
set -eu

program=tmp/late_orders_test
stet build bench/late_orders.stet -o $program
expected=$($program plain)

check() {
  output=$($program "$1")
  echo "$output"
  echo "$output" | grep -q ", $2 crashes$"
  test "$(echo "$output" | tail -n 1)" = "$expected"
}

check calm 0
check crashing 5
