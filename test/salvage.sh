#!/bin/sh
# Fails if saving or opening a damaged recording is too slow. That also needs an optimized build.
set -e
stet build demo/salvage_speed.stet -o tmp/salvage_speed
tmp/salvage_speed
