#!/bin/sh
# Runs each job of test/always_finishes.stet 2,000 times, which takes over a minute. Run it from the
# project's top.
set -eu

program=tmp/always_finishes
stet build test/always_finishes.stet -o $program
$program 2000
