#!/bin/sh
# Runs test/size.py and test/moved.py with 100,000 alumni, which takes about two minutes. Run
# `stet build` first.
top=$(cd "$(dirname "$0")/.." && pwd)
work=$(mktemp -d) && cd "$work" || exit 2
trap 'rm -rf "$work"' EXIT

unset DATABASE_URL  # Each needs an empty database of its own.
export ALUMNI=100000 HELD=100000 PORT="${PORT:-18080}" PROGRAM="$top/tmp/main"
for script in size moved; do
  DATA=$script "$top/kit/bin/with-database" "$top/test/$script.py" || exit
done
