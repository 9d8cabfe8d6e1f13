#!/bin/sh
# Runs test/backlog.sh in 64 MB, with each shape of backlog. Run it from the project's top.
set -e

stet build
stet build src/radio
export PROGRAM="$PWD/tmp/main" BIN="$PWD/tmp" PORT="${PORT:-7700}"
export MEMORY=64M LARGE=4194304 RESTART=no
backlog="$PWD/test/backlog.sh"
folder=$(mktemp -d)
trap 'rm -r "$folder"' EXIT

load() { (cd "$(mktemp -d "$folder/load.XXXXXX")" && env "$@" "$backlog"); }

load FILES=100 SIZE=1048576
load FILES=1 SIZE=4194304 BLOCKED="$(seq 10 29)"
load FILES=600 SIZE=30000 BLOCKED="$(seq 10 14)"
echo "passed"
