#!/bin/sh
# Packs and updates sites whose folders are 3,000 deep. Each command takes a few seconds at most.
set -eu
trap 'rm -rf sites' EXIT

# Moves a site's contents 3,000 folders down, 500 at a time, since a path can't be that long.
# With a second argument, it leaves a file of that name in each folder.
bury() {
  levels=$(printf 'dddd/%.0s' $(seq 499))
  for _ in 1 2 3 4 5 6; do
    mkdir -p "above/$levels"
    if [ $# = 2 ]; then
      at=above
      while [ -d "$at" ]; do echo "$2" > "$at/$2"; at=$at/dddd; done
    fi
    mv "$1" "above/${levels}dddd"
    mv above "$1"
  done
}

mkdir -p sites/x.ie sites/y.ie empty
printf hi > sites/x.ie/f
bury sites/x.ie
bury sites/y.ie page
name="x.ie/$(printf 'dddd/%.0s' $(seq 3000))f"

timeout 30 "$PROGRAM" pack packed sites
"$PROGRAM" pack updated empty
timeout 30 "$PROGRAM" update updated sites > report
for volume in packed updated; do
  test "$("$PROGRAM" cat "$volume" "$name")" = hi
  "$PROGRAM" status "$volume" | grep -qx 'Files: *3,001'
done
