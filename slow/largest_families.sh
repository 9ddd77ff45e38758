#!/bin/sh
# Runs test/largest_families.py with the most games, which takes over a minute. Run `stet build`
# first.
set -e
project=$(cd "$(dirname "$0")/.." && pwd)
scratch=$(mktemp -d)
trap 'rm -rf "$scratch"' EXIT
cd "$scratch"
export PORT="${PORT:-8091}"
GAMES=200 PROGRAM="$project/tmp/main" URL="http://127.0.0.1:$PORT" "$project/test/largest_families.py"
