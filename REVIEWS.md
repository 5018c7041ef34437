# Reviews

## 2027-01-07, at b5bfe81

Three bugs. None loses data or makes a file read wrongly. Times are on four cores.

### Bugs

**1. A merge takes minutes over files with long stretches of zeros.** Preallocated database and log
files are like this.

    mk() {  # a site whose file has a first block, $2 blocks of zeros, and a last block
      mkdir -p s/$1
      echo "start $1" > s/$1/db
      truncate -s $((($2 + 1) * 4096)) s/$1/db
      echo "end $1" >> s/$1/db
    }
    mk a.ie 8; mk b.ie 524291; mk c.ie 524291
    runmerge pack v s
    time runmerge dedupe v

- Right: a few seconds. The volume is 4 GiB, and without a.ie's one 36 KiB file it merges in 1.7 s.
- Seen: 3 min 17 s, with the right result. Other commands on the volume have to wait for it.
- Twice the zeros take four times as long: 1.9 s for two files of 200 MiB, and 7 s for two of 400 MiB.
  One file that has all three stretches is as slow.
- It needs no huge file or special size. With a.ie and 40 sites that each have a random 20,000 to
  30,000 blocks of zeros (3.8 GiB in all), a dry run took 122 s. A like set without a.ie took 1.8 s.

**2. One deeply nested folder holds up `pack` and `update` for minutes.** Any customer can make one,
on purpose or with a runaway script.

    python3 -c "import os; os.makedirs('d/x.ie'); os.chdir('d/x.ie')
    for _ in range(3000): os.mkdir('dddd'); os.chdir('dddd')
    open('f', 'w').write('hi')"
    time runmerge update v d    # or: runmerge pack w d

- Right: about a second, as there's one file of two bytes. `tar` reads the folder in 0.3 s.
- Seen: 2 min 39 s for `update`, and 2 min 37 s for `pack`. Both succeed. A `status` that was started
  during the update waited until it ended. Packing 800 levels takes 0.08 s, and 1,500 take 18 s.

**3. `update` succeeds though a file is replaced while it's copied.**

    mkdir -p n/c.ie; head -c 2G /dev/zero | tr '\0' x > n/c.ie/db; echo new > newdb
    runmerge update v n &    # v is any small volume
    while [ $(stat -c %s v) -lt 100000000 ]; do sleep 0.01; done
    mv newdb n/c.ie/db; wait $!

- Right: exit 1, with the volume as before. NOTES.md says that a file is being read "until it has
  been copied", and that a change is seen by "its being replaced".
- Seen: exit 0 and no warning. The file was replaced 7% of the way through. The volume has the old
  2 GiB file, and the folder has the new one of 4 bytes.
- Appending to the file at that moment does exit with 1, and so does replacing one before its copy starts.

### For the owner to decide

I tried each of these. NOTES.md allows them, but they could hurt.

- **A failed `remove --wipe` doesn't always say that the data is still there.** With a disk error at
  the third or fourth sync, or the fourth write, the site is gone from `list` and its password is
  still in the image. The message says nothing of the removal, or of how to finish the wipe. Running
  the command again says "the volume has no site a.ie", which could be taken for "already erased".
  So the open question in NOTES.md applies to some disk errors too, and not only to a kill or a power cut.
- **A newcomer may never share a run, because of its name.** m.ie and n.ie shared a 4 MiB run. I added
  a.ie with the same run, and a merge freed nothing. z.ie, added next, freed its 4 MiB. The volume
  then used 8 MiB, where the same four sites take 4 MiB if they're packed afresh and merged.
- **One damaged byte can cost many sites.** In a shared block, it changed the file of all four sites,
  and `sums` and `dedupe` gave no warning. In the catalog, it makes the whole volume unreadable.
- **An empty folder empties its site.** If a site's folder is there but wasn't mounted or filled,
  `update` removes all of its files and succeeds. Only the Removed column shows it.
- **Piping `list` into a loop that runs `remove` hangs,** if the list is too long for the pipe. Each
  waits for the other.

### Tried, with nothing wrong

- About 2,350 random histories of 14 updates, removals, wipes and merges, through the built program.
  A separate model read the image and checked the bytes, the placing of files, the counts of free
  blocks, extents and wiped blocks, leftover site names, dry runs and second merges.
- 32 odd names for sites and files, such as bytes that aren't UTF-8, line breaks, `--wipe` and 255
  letters, through `pack`, `update`, `sums`, `cat` and `remove --wipe`.
- Merges of 1 GiB of zeros, of repeating blocks, of database snapshots and of overlapping or growing
  files, at minimums of 1, 2, 8 and 256. The default 300 sites, merged and then wiped.
- A volume that's cut short, empty, a pipe, reached through a link, or replaced while a wipe waits
  for it. Closed standard streams. A killed update, and then a wipe. A disk error at each write, sync
  and cut of a wipe.

I didn't try a real power cut, a full disk or a volume near 16 TiB.

### What's called proved

The proofs about what's live go by the program's own record of the volume, and nothing proves that
the image agrees with it. In a scratch copy, I made a removal save the old header in place of the new
one. `stet prove` still passed, and `remove --wipe` reported success and destroyed the volume. The
committed code has no such slip, but README.md called "Nothing live is wiped" proved without that
limit.
