#!/bin/sh
# Fails if finding a window's snapshots is much slower in a long recording. That needs an optimized
# build.
set -e
stet build speed/search.stet -o tmp/search_speed
tmp/search_speed
