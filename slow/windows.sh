#!/bin/sh
# Fails if windows are too slow on long recordings. Run it from the package's folder.
set -e
stet build speed/windows.stet -o tmp/window_speed
tmp/window_speed 1
