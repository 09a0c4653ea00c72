#!/bin/sh
# Fails if windows are too slow, on recordings a fifth as long as those of slow/windows.sh.
set -e
stet build speed/windows.stet -o tmp/window_speed
tmp/window_speed 5
