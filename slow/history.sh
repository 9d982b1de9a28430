#!/bin/sh
# Runs test/history.py at the sizes that README.md gives, which takes about ten minutes.
. "$(dirname "$0")/setup.sh"

run test/history.py ALUMNI=500000 PAST=0
run test/history.py ALUMNI=100000 PAST=20
run test/history.py ALUMNI=100000 PAST=40
