#!/bin/sh
# Runs test/fold.py with extensions of every leg of up to eight weeks, which takes about two minutes.
# Run `stet build` first.
set -eu

project=$(cd "$(dirname "$0")/.." && pwd)
folder=$(mktemp -d)
trap 'rm -rf "$folder"' EXIT
cd "$folder"
PROGRAM="$project/tmp/main" python3 "$project/test/fold.py" 8
