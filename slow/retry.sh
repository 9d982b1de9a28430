#!/bin/sh
# Runs retry.py on a database of its own, which takes about three minutes. Run `stet build` first.
top=$(cd "$(dirname "$0")/.." && pwd)
work=$(mktemp -d) && cd "$work" || exit 2
trap 'rm -rf "$work"' EXIT

unset DATABASE_URL
PORT="${PORT:-18080}" PROGRAM="$top/tmp/main" DATA=retry "$top/kit/bin/with-database" "$top/slow/retry.py"
