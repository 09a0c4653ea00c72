#!/bin/sh
# Fails if decoding, or encoding with a limit, is too slow. A script in Stet isn't optimized, so
# this builds one that is.
set -e
stet build speed/decoding.stet -o tmp/decoding_speed
tmp/decoding_speed
