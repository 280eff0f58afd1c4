#!/bin/sh
# Runs test/memory.py with only deposits to fill the memory. It takes about three minutes.
# Run it in an empty folder, with PROGRAM and PORT set.
set -e
SHIPMENTS=0 "$(dirname "$0")/../test/memory.py"
