#!/bin/sh
# Runs each job of test/much_output.stet with a billion orders, which takes about a minute. Run it
# from the project's top.
set -eu

program=tmp/much_output
stet build test/much_output.stet -o $program
$program 1000000000
