#!/bin/sh
# Kills demo/durable.stet ten times, and stops it once. What it has stored by the end has to be
# numbered with no gap or repeat, and count each order once.
set -eu

program=tmp/durable_test
stet build demo/durable.stet -o $program
folder=$(mktemp -d)
trap 'rm -rf "$folder"' EXIT
file=$folder/stored

# These add up to half of the 5 s that reading takes, so no run can finish first.
for time in 0.05 0.31 0.11 0.42 0.21 0.15 0.37 0.26 0.33 0.29; do
  status=0
  timeout -s KILL $time $program "$file" || status=$?
  test $status = 137
done

# Once a run has stored something, it's listening for the signal.
before=$(cksum "$file" 2>&1 || true)
timeout 60 $program "$file" > "$folder/output" &
while kill -0 $! && [ "$(cksum "$file" 2>&1)" = "$before" ]; do sleep 0.01; done
kill -TERM $!
wait $!
test "$(tail -n 1 "$folder/output")" = stopped

$program "$file" > "$folder/output"
tail -n 2 "$folder/output"
test "$(tail -n 1 "$folder/output")" = finished
sed '$d' "$folder/output" | awk '
  $1 != NR ":" || $2 < total { is_wrong = 1 }
  { total = $2 }
  END { exit is_wrong || total != 200000 }
'
