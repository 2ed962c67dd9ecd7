#!/bin/sh
# Runs test/large_fleet.py at its full size, which can take over a minute, on an empty database.
set -e
cd "$(dirname "$0")/.."
stet build
data=$(mktemp -d)
trap 'rm -r "$data"' EXIT
export DATA="$data" DATABASE_URL= PORT="${PORT:-8470}" PROGRAM="$PWD/tmp/main"
kit/bin/with-database test/large_fleet.py 600
