#!/bin/sh
# Runs test/history.py at the sizes that README.md gives, which takes about ten minutes. Run
# `stet build` first.
top=$(cd "$(dirname "$0")/.." && pwd)
work=$(mktemp -d) && cd "$work" || exit 2
trap 'rm -rf "$work"' EXIT

unset DATABASE_URL  # Each needs an empty database of its own.
export PORT="${PORT:-18080}" PROGRAM="$top/tmp/main"
for size in 500000:0 100000:20 100000:40; do
  ALUMNI=${size%:*} PAST=${size#*:} DATA=past-${size#*:} "$top/kit/bin/with-database" "$top/test/history.py" || exit
done
