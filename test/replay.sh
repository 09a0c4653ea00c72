#!/bin/sh
# Fails if replaying by time is too slow. That needs an optimized build.
set -e
stet build speed/replay.stet -o tmp/replay_speed
tmp/replay_speed
