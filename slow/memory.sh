#!/bin/sh
# Fills the server with each shape of upload that its limits allow. Run it from the project's top.
set -e

stet build
stet build test/memory.stet -o tmp/memory
export PROGRAM="$PWD/tmp/main" PORT="${PORT:-7700}"
memory="$PWD/tmp/memory"
folder=$(mktemp -d)
trap 'rm -r "$folder"' EXIT

load() { (cd "$(mktemp -d "$folder/load.XXXXXX")" && "$memory" "$@"); }

load --files 100 --blocks 80
load --files 1 --blocks 11067
echo "passed"
