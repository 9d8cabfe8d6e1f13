#!/bin/sh
# Runs the built server with more waiting for blocked folders than it has memory for. Uploads have
# to go on, even after a kill, and every file has to arrive once the folders are mended.
# slow/backlog.sh has larger loads.
set -e

: "${MEMORY:=32M}"
: "${BLOCKED:=7}"     # the crews whose folders are blocked
: "${FILES:=72}"      # how many files each of them sends
: "${SIZE:=262144}"   # the size of each
: "${LARGE:=262144}"  # the size of the files that crew 8 sends before the kill, and after the mend
: "${RESTART:=yes}"   # whether to restart after the mend, which saves waiting for the next try

start() {
  STET_MEMORY=$MEMORY "$PROGRAM" --listen "127.0.0.1:$PORT" --out surveys >>server.log 2>&1 &
  server=$!
}

crash() {
  kill -9 $server
  wait $server || true
}

# upload CREW NAME SIZE
upload() {
  mkdir -p "sent/crew-$1"
  yes "crew $1, $2" | cat -n | head -c "$3" >"sent/crew-$1/$2.csv"
  "$BIN/radio" --to "127.0.0.1:$PORT" --wait 500ms --crew "$1" "sent/crew-$1/$2.csv" >/dev/null
}

file_count() { ls "$1" 2>/dev/null | wc -l; }

# expect_delivered CREW SECONDS
expect_delivered() {
  for _ in $(seq "$2"0); do
    [ "$(file_count "surveys/crew-$1")" -lt "$(file_count "sent/crew-$1")" ] || break
    sleep 0.1
  done
  for file in "sent/crew-$1"/*; do cmp "$file" "surveys/crew-$1/$(basename "$file" .csv)".*.csv; done
}

mkdir surveys
for crew in $BLOCKED; do echo "This is in the way of the crew's folder." >"surveys/crew-$crew"; done
start
trap 'kill $server 2>/dev/null || true' EXIT

radios=
for crew in $BLOCKED; do
  for radio in $(seq 6); do
    for number in $(seq "$radio" 6 "$FILES"); do upload "$crew" "plot-$number" "$SIZE"; done &
    radios="$radios $!"
  done
done
for radio in $radios; do wait "$radio"; done

upload 8 before-crash "$LARGE"
expect_delivered 8 10
crash
start
upload 8 after-crash "$SIZE"
expect_delivered 8 10

for crew in $BLOCKED; do rm "surveys/crew-$crew"; done
if [ "$RESTART" = yes ]; then
  crash
  start
fi
upload 8 after-mend "$LARGE"
for crew in $BLOCKED 8; do expect_delivered "$crew" 120; done

# A radio repeats a request that ran out of memory, so only the log shows that one did.
if grep -E 'task stopped|memory is full' server.log; then exit 1; fi

kill $server
wait $server
