#!/bin/sh
# Sends README.md's example file with graded packets, as a new crew each time, and checks its cost.
set -e

"$PROGRAM" --listen "127.0.0.1:$PORT" --out surveys >server.log 2>&1 &
server=$!
trap 'kill $server 2>/dev/null || true' EXIT

seq 10000 >plot.csv

# expect_cost CREW MOST_SLICES_A_BLOCK OPTIONS...
expect_cost() {
  crew=$1 most=$2
  shift 2
  report=$("$BIN/radio" --to "127.0.0.1:$PORT" --wait 200ms --crew "$crew" --graded "$@" plot.csv)
  echo "$*: $report"
  slices=$(echo "$report" | sed 's/.*130 blocks in .* packets and \([0-9]*\) slices.*/\1/')
  [ "$slices" -le $((130 * most)) ]

  for _ in $(seq 100); do
    [ "$(grep -c 'delivered' server.log)" -lt "$crew" ] || break
    sleep 0.1
  done
  cmp plot.csv "surveys/crew-$crew"/plot.*.csv
}

expect_cost 1 16 --noise 0.05
expect_cost 2 24 --noise 0.1
expect_cost 3 15 --noise 0.01 --fades 0.1

kill $server
wait $server
