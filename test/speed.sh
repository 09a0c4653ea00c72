#!/bin/sh
# Fails if decoding is too slow. A script in Stet isn't optimized, so this builds one that is.
set -e
stet build demo/speed.stet -o tmp/speed
tmp/speed
