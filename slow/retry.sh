#!/bin/sh
# Runs retry.py, which takes about three minutes.
. "$(dirname "$0")/setup.sh"

run slow/retry.py
