#!/bin/sh
# Runs test/year.py with the deepest cuts and the longest histories. It takes about a minute.
# Run it in an empty folder, with PROGRAM and PORT set.
set -e
LAYERS=250 ASSAYS=99 "$(dirname "$0")/../test/year.py"
