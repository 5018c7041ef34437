#!/bin/sh
# Packs real files, merges them, and has sha256sum check the volume against the originals.
set -eu

for run in 4 5 8; do head -c $((run * 4096)) /dev/urandom > "run$run"; done
for site in a.ie b.ie c.ie; do
  mkdir -p "sites/$site/wp content"
  echo '<?php hello();' > "sites/$site/index.php"
  for run in 4 5 8; do
    { head -c 4096 /dev/urandom; cat "run$run"; head -c 100 /dev/urandom; } > "sites/$site/db$run"
  done
done
echo one > "sites/a.ie/wp content/$(printf 'line\nbreak\\')"
echo two > "sites/a.ie/$(printf 'caf\351')"
ln -s ../../run4 sites/b.ie/link
mkfifo sites/c.ie/pipe

"$PROGRAM" pack volume sites 2> warnings
test "$(grep -c "isn't a regular file" warnings)" = 2
ls -l volume | grep -q '^-rw-------'

# Four runs at once free the blocks once between them. Two sites each give up index.php and the runs
# of 5 and 8.
pids=
for n in 1 2 3 4; do
  "$PROGRAM" dedupe volume --min-run 5 > "report$n" &
  pids="$pids $!"
done
for pid in $pids; do wait "$pid"; done
test "$(cat report? | grep -c 'Free blocks:  0 -> 28$')" = 1
test "$(cat report? | grep -c 'Free blocks:  28 -> 28$')" = 3

"$PROGRAM" sums volume > sums
test "$(wc -l < sums)" -eq 14
(cd sites && sha256sum --check --strict --quiet ../sums)
"$PROGRAM" cat volume c.ie/db8 | cmp - sites/c.ie/db8
"$PROGRAM" cat volume "a.ie/$(printf 'caf\351')" | grep -qx two
