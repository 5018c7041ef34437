#!/bin/sh
# A seed always gives the same volume, and another seed gives another.
set -eu

"$PROGRAM" generate first --sites 3 --seed 7
"$PROGRAM" generate again --sites 3 --seed 7
"$PROGRAM" generate other --sites 3 --seed 8
cmp first again
if cmp -s first other; then exit 1; fi
"$PROGRAM" status first | grep -qx 'Sites: *3'
