#!/bin/sh
# Run this in an empty folder with 13 GiB to spare, and the built program's full path in PROGRAM.
set -eu
SITES=1000 exec "$(dirname "$0")/../test/many_sites.sh"
