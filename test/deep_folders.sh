#!/bin/sh
# Packs and updates sites whose folders are 3,000 deep. Each command takes a second or two at most.
set -eu
trap 'rm -rf sites' EXIT

# Moves a site's contents 3,000 folders down, 500 at a time, since a path can't be that long.
bury() {
  levels=$(printf 'dddd/%.0s' $(seq 499))
  for _ in 1 2 3 4 5 6; do
    mkdir -p "above/$levels"
    mv "$1" "above/${levels}dddd"
    mv above "$1"
  done
}

mkdir -p sites/x.ie empty
printf hi > sites/x.ie/f
bury sites/x.ie
name="x.ie/$(printf 'dddd/%.0s' $(seq 3000))f"

timeout 30 "$PROGRAM" pack packed sites
"$PROGRAM" pack updated empty
timeout 30 "$PROGRAM" update updated sites > report
for volume in packed updated; do test "$("$PROGRAM" cat "$volume" "$name")" = hi; done
