#!/bin/sh
# Runs test/large.py with 300 dishes, which takes over a minute. Run `stet build` first.
set -eu
project=$(cd "$(dirname "$0")/.." && pwd)
scratch=$(mktemp -d)
trap 'rm -rf "$scratch"' EXIT

cd "$scratch"
PROGRAM="${PROGRAM:-$project/tmp/main}" python3 "$project/test/large.py" 100
