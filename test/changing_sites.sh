#!/bin/sh
# Updates, removes and wipes real sites, and has sha256sum check the volume against their folders.
set -eu
trap 'rm -rf volume before sites huge' EXIT

check() {
  "$PROGRAM" sums volume > sums
  test "$(wc -l < sums)" -eq "$(find sites -type f -printf . | wc -c)"
  (cd sites && sha256sum --check --strict --quiet ../sums)
}

row() { tr -d , < report | awk -v name="$1" '$1 == name { $1 = $1; print }'; }

mkdir -p sites/a.ie sites/b.ie
head -c 3000000 /dev/urandom > sites/a.ie/db
printf x >> sites/a.ie/db
cp sites/a.ie/db sites/b.ie/db
head -c $((20000 * 4096)) /dev/urandom | (cd sites/b.ie && split -b 4096 -a 5 -d - part)
"$PROGRAM" pack volume sites
"$PROGRAM" dedupe volume > report

# Bytes decide. One copy changes its last byte but not its date, and the other only its date.
printf y | dd of=sites/a.ie/db bs=1 seek=3000000 conv=notrunc 2> report
touch -r sites/b.ie/db sites/a.ie/db
touch -d 2001-01-01 sites/b.ie/db
rm sites/b.ie/part*[13579]
"$PROGRAM" update volume sites > report
test "$(row a.ie)" = 'a.ie 0 1 0 0 733 0'
test "$(row b.ie)" = 'b.ie 0 0 10000 10001 0 10000'
check

# That left 10,000 free stretches of one block. Only the short files fit in them. Of three runs at
# once, one does the work.
odd=$(printf 'caf\351.ie')
mkdir sites/c.ie "sites/$odd"
head -c $((5000 * 5000)) /dev/urandom | (cd sites/c.ie && split -b 5000 -a 5 -d - long)
head -c $((9999 * 100)) /dev/urandom | (cd sites/c.ie && split -b 100 -a 5 -d - short)
echo one > "sites/$odd/$(printf 'line\nbreak')"
pids=
for n in 1 2 3; do
  "$PROGRAM" update volume sites > "report$n" &
  pids="$pids $!"
done
for pid in $pids; do wait "$pid"; done
test "$(cat report? | grep -c '^Free blocks:  10,000 -> 0$')" = 1
test "$(cat report? | grep -c '^Free blocks:  0 -> 0$')" = 2
check

# The order is pack's.
"$PROGRAM" pack before sites
"$PROGRAM" sums before | cmp - sums

# The volume is skipped under any name.
ln volume sites/a.ie/backup
"$PROGRAM" update volume sites > report 2> warnings
grep -qx "runmerge: skipped a.ie/backup: it's the volume itself" warnings
rm sites/a.ie/backup

# Sparse files that would take the volume to 16 TiB are refused before anything is written.
mkdir -p huge/d.ie
for n in $(seq 16); do truncate -s 1T "huge/d.ie/$n"; done
cp volume before
status=0
"$PROGRAM" update volume huge 2> warnings || status=$?
test "$status" = 1
grep -q '16 TiB' warnings
cmp volume before

"$PROGRAM" remove volume "$odd" b.ie > report
test "$(row b.ie)" = 'b.ie 0 0 10001 0 0 10733'
rm -r "sites/$odd" sites/b.ie
check

# A wipe erases a customer's old and new passwords, and the names of sites that left earlier.
mkdir sites/gone.ie
for age in old new; do
  echo "$age password" > "sites/gone.ie/$age.conf"
  "$PROGRAM" update volume sites > report
  rm "sites/gone.ie/$age.conf"
done
rmdir sites/gone.ie
grep -q 'old password' volume
"$PROGRAM" remove volume gone.ie --wipe > report
grep -qx 'Wiped: *10,734 blocks' report  # b.ie's and the odd site's, two of which were reused
if grep -qF -e password -e gone.ie -e old.conf -e part00 volume; then exit 1; fi
check
