#!/bin/sh
# Releases many programs that add the package. Run it from the package's folder.
exec sh test/release.sh all
