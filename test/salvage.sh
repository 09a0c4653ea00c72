#!/bin/sh
# Fails if saving or opening a damaged recording is too slow. That needs an optimized build.
set -e
stet build speed/salvage.stet -o tmp/salvage_speed
tmp/salvage_speed
