#!/bin/sh
# Runs test/backlog.sh at full size, in 64 MB. Run it from the project's top.
set -e

stet build
stet build src/radio
export PROGRAM="$PWD/tmp/main" BIN="$PWD/tmp" PORT="${PORT:-7700}"
export MEMORY=64M LARGE=4194304 RESTART=no
backlog="$PWD/test/backlog.sh"
folder=$(mktemp -d)
trap 'rm -r "$folder"' EXIT

load() { (cd "$(mktemp -d "$folder/load.XXXXXX")" && env "$@" "$backlog"); }

load FILES=100 SIZE=1048576
echo "passed"
