#!/bin/sh
# Runs test/size.py and test/moved.py with 100,000 alumni, which takes about two minutes.
. "$(dirname "$0")/setup.sh"

run test/size.py ALUMNI=100000
run test/moved.py HELD=100000
