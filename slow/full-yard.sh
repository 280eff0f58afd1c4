#!/bin/sh
# Runs test/size_limits.py with every pile that the yard has room for. It takes about three minutes.
# Run it in an empty folder, with PROGRAM and PORT set.
set -e
PILES=99 "$(dirname "$0")/../test/size_limits.py"
