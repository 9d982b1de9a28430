#!/bin/sh
# Runs test/size.py with 100,000 alumni, which takes over a minute. Run `stet build` first.
top=$(cd "$(dirname "$0")/.." && pwd)
work=$(mktemp -d) && cd "$work" || exit 2
trap 'rm -rf "$work"' EXIT

unset DATABASE_URL DATA  # It needs an empty database of its own.
ALUMNI=100000 PORT=${PORT:-18080} PROGRAM=$top/tmp/main "$top/kit/bin/with-database" "$top/test/size.py"
