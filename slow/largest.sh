#!/bin/sh
# Runs all of test/largest.py, which takes over a minute. Run `stet build` first.
set -e
project=$(cd "$(dirname "$0")/.." && pwd)
scratch=$(mktemp -d)
trap 'rm -rf "$scratch"' EXIT
cd "$scratch"
export PORT="${PORT:-18080}"
PROGRAM="$project/tmp/main" URL="http://127.0.0.1:$PORT" python3 "$project/test/largest.py" --full
