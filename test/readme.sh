#!/bin/sh
# Runs README.md's `sh` blocks, and checks that they print just what its `text` blocks show.
set -eu
readme="$(dirname "$0")/../README.md"

blocks() { awk -v start="\`\`\`$1" '/^```/ { inside = $0 == start; next } inside' "$readme"; }
runmerge() { "$PROGRAM" "$@"; }

blocks sh > example
blocks text > shown
test -s shown
. ./example > printed 2>&1
diff shown printed
