#!/bin/sh
# Runs test/largest_teams.py with every team full, which takes the gate over a minute. Run
# `stet build` first.
set -e
project=$(cd "$(dirname "$0")/.." && pwd)
scratch=$(mktemp -d)
trap 'rm -rf "$scratch"' EXIT
cd "$scratch"
export PORT="${PORT:-8091}"
FULL_TEAMS=12 PROGRAM="$project/tmp/main" URL="http://127.0.0.1:$PORT" "$project/test/largest_teams.py"
