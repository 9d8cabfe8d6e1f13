#!/bin/sh
# Runs the built server with links in its output folder, and with its data folder in use.
set -e

# start OUT
start() {
  "$PROGRAM" --listen "127.0.0.1:$PORT" --out "$1" >>server.log 2>&1 &
  server=$!
}

stop() {
  kill $server
  wait $server
}

# upload CREW
upload() { "$BIN/radio" --to "127.0.0.1:$PORT" --wait 200ms --crew "$1" a.csv; }

# Delivery follows the last reply, so this allows a command ten seconds to succeed.
soon() {
  for _ in $(seq 100); do
    if "$@"; then return; fi
    sleep 0.1
  done
  "$@"
}

# expect_delivered CREW
expect_delivered() { soon cmp -s a.csv "surveys/crew-$1/a.b16337a5c7b237a2.csv"; }

printf hi >a.csv
trap 'kill $server 2>/dev/null || true' EXIT

# A crew's folder can't be a link that leads outside, so its file waits.
mkdir surveys else
ln -s ../else surveys/crew-1
start surveys
upload 1
upload 2
expect_delivered 2
soon grep -q "couldn't deliver a file from crew 1" server.log
stop
[ -z "$(ls -A else)" ]

rm surveys/crew-1
start surveys
expect_delivered 1
stop

# The output folder itself may be a link.
ln -s surveys linked
start linked
upload 3
expect_delivered 3

# A second server on the same data stops before it listens, and the first goes on.
code=0
timeout 60 "$PROGRAM" --listen "127.0.0.1:$((PORT + 1))" --out surveys >second.log 2>&1 || code=$?
[ "$code" -eq 3 ]
if grep 'listening' second.log; then exit 1; fi
upload 4
expect_delivered 4
stop
