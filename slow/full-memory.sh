#!/bin/sh
# Runs test/memory.py with only deposits to fill the memory, and then with room for 32 connections.
# It takes about six minutes. Run it in an empty folder, with PROGRAM and PORT set.
set -e
SHIPMENTS=0 "$(dirname "$0")/../test/memory.py"
MEGABYTES=1024 SHIPMENTS=4000 "$(dirname "$0")/../test/memory.py"
