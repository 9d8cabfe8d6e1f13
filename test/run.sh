#!/bin/sh
# Runs the built server on real sockets, with the largest file and many noisy crews at once.
set -e

# A least start that isn't allowed stops the server before it listens.
for slices in 8 25 wet 16.5 -16 ''; do
  code=0
  timeout 20 "$PROGRAM" --listen "127.0.0.1:$PORT" --out surveys --least-start "$slices" \
    >refused.out 2>refused.log || code=$?
  [ "$code" -eq 2 ]
  grep -e --least-start refused.log
  [ ! -s refused.out ]
done

"$PROGRAM" --listen "127.0.0.1:$PORT" --out surveys >server.log 2>&1 &
server=$!
trap 'kill $server 2>/dev/null || true' EXIT

# A radio repeats its request until the server is up, so there's no need to wait for that.
upload() { "$BIN/radio" --to "127.0.0.1:$PORT" --wait 200ms "$@"; }

# The longest name and the most bytes that a file may have.
largest=$(printf '%0124d.csv' 0)
seq 1000000 | head -c 4194304 >"$largest"
seq 2000 >plot.csv

upload --crew 65535 --noise 0.001 "$largest" &
radios=$!
upload --crew 65534 --noise 0.001 --graded "$largest" &
radios="$radios $!"
for crew in $(seq 20); do
  upload --crew "$crew" --seed "$crew" --noise "0.0$((crew % 10))" plot.csv >/dev/null &
  radios="$radios $!"
done

# In this much noise a crew comes to start with all 24 slices, which make the largest datagram.
upload --crew 21 --noise 0.13 --graded --fades 0.1 plot.csv &
radios="$radios $!"
for radio in $radios; do wait "$radio"; done

for _ in $(seq 100); do
  [ "$(grep -c 'delivered' server.log)" -lt 23 ] || break
  sleep 0.1
done
cmp "$largest" surveys/crew-65535/*.csv
cmp "$largest" surveys/crew-65534/*.csv
for crew in $(seq 21); do cmp plot.csv "surveys/crew-$crew"/plot.*.csv; done

kill $server
wait $server
