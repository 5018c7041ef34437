#!/bin/sh
# Merges and wipes 100 sites, in 1.3 GiB. slow/thousand_sites.sh runs this with ten times as many.
set -eu
sites=${SITES:-100}

trap 'rm -f volume' EXIT
"$PROGRAM" generate volume --sites "$sites"
"$PROGRAM" sums volume > before

# A site has about 500 blocks of its own, and 2 KiB of table holds 128 fingerprints.
"$PROGRAM" dedupe volume --dry-run > one_pass
"$PROGRAM" dedupe volume --memory "$((sites * 2))K" > several_passes
grep -q '^Scanned: *1 pass,' one_pass
grep -q '^Scanned: *[45] passes,' several_passes
test "$(sed '/^Scanned/,$d' one_pass)" = "$(sed '/^Scanned/,$d' several_passes)"

"$PROGRAM" sums volume | cmp - before

# The sites' savings are checked against the volume's own count, and against the blocks that no file
# lists any more.
saved=$(tr -d , < several_passes | awk '/^site/ { sum += $3 } END { print sum }')
blocks=$(tr -d , < several_passes | awk '/^Total/ { print $2 }')
free=$("$PROGRAM" status volume | tr -d , | awk '/^Free/ { print $2 }')
listed=$("$PROGRAM" list volume | cut -f 3 | tr , '\n' | sort -u |
  awk -F - '{ for (b = $1; b <= $NF; b++) if (!seen[b]++) count++ } END { print count }')
test "$saved" -eq "$free"
test "$saved" -eq $((blocks - listed))
test "$saved" -gt $((blocks * 3 / 4))

"$PROGRAM" dedupe volume | grep -q '^Total .* 0 B$'

# No generated block is all zeros, so a wipe counts every free one.
"$PROGRAM" remove volume --wipe --dry-run > dry_run
grep -Eq '^Wiped: +[0-9]{1,3}(,[0-9]{3})+ blocks$' dry_run
test "$(tr -d , < dry_run | awk '/^Wiped/ { print $2 }')" -eq "$free"

site=$(head -n 1 before | sed 's/.*  //; s,/.*,,')
grep -qF "$site" volume
"$PROGRAM" remove volume "$site" --wipe | tr -d , > wiped
test "$(awk '/^Wiped/ { print $2 }' wiped)" -eq "$(awk '/^Free/ { print $5 }' wiped)"
if grep -qF "$site" volume; then exit 1; fi
"$PROGRAM" remove volume --wipe --dry-run | grep -q '^Wiped: *0 blocks$'
grep -vF "  $site/" before > others
"$PROGRAM" sums volume | cmp - others
