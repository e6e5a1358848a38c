#!/bin/sh
# A Stet script isn't optimized, and its times wouldn't be the ones that a user sees.
set -e
mkdir -p tmp
stet build bench/replay.stet -o tmp/replay
tmp/replay
