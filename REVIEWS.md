# Reviews

## 2027-01-07, at b5bfe81

Three bugs. None loses data or makes a file read wrongly. Times are on four cores.

### Bugs

**1. A merge takes minutes over files with long stretches of zeros.** Preallocated database and log
files are like this.

    mk() {  # a site whose file has a first block, $2 blocks of zeros, and a last block
      mkdir -p s/$1
      echo "start $1" > s/$1/db
      truncate -s $((($2 + 1) * 4096)) s/$1/db
      echo "end $1" >> s/$1/db
    }
    mk a.ie 8; mk b.ie 524291; mk c.ie 524291
    runmerge pack v s
    time runmerge dedupe v

- Right: a few seconds. The volume is 4 GiB, and without a.ie's one 36 KiB file it merges in 1.7 s.
- Seen: 3 min 17 s, with the right result. Other commands on the volume have to wait for it.
- Twice the zeros take four times as long: 1.9 s for two files of 200 MiB, and 7 s for two of 400 MiB.
  One file that has all three stretches is as slow.
- It needs no huge file or special size. With a.ie and 40 sites that each have a random 20,000 to
  30,000 blocks of zeros (3.8 GiB in all), a dry run took 122 s. A like set without a.ie took 1.8 s.

**2. One deeply nested folder holds up `pack` and `update` for minutes.** Any customer can make one,
on purpose or with a runaway script.

    python3 -c "import os; os.makedirs('d/x.ie'); os.chdir('d/x.ie')
    for _ in range(3000): os.mkdir('dddd'); os.chdir('dddd')
    open('f', 'w').write('hi')"
    time runmerge update v d    # or: runmerge pack w d

- Right: about a second, as there's one file of two bytes. `tar` reads the folder in 0.3 s.
- Seen: 2 min 39 s for `update`, and 2 min 37 s for `pack`. Both succeed. A `status` that was started
  during the update waited until it ended. Packing 800 levels takes 0.08 s, and 1,500 take 18 s.

**3. `update` succeeds though a file is replaced while it's copied.**

    mkdir -p n/c.ie; head -c 2G /dev/zero | tr '\0' x > n/c.ie/db; echo new > newdb
    runmerge update v n &    # v is any small volume
    while [ $(stat -c %s v) -lt 100000000 ]; do sleep 0.01; done
    mv newdb n/c.ie/db; wait $!

- Right: exit 1, with the volume as before. NOTES.md says that a file is being read "until it has
  been copied", and that a change is seen by "its being replaced".
- Seen: exit 0 and no warning. The file was replaced 7% of the way through. The volume has the old
  2 GiB file, and the folder has the new one of 4 bytes.
- Appending to the file at that moment does exit with 1, and so does replacing one before its copy starts.

### For the owner to decide

I tried each of these. NOTES.md allows them, but they could hurt.

- **A failed `remove --wipe` doesn't always say that the data is still there.** With a disk error at
  the third or fourth sync, or the fourth write, the site is gone from `list` and its password is
  still in the image. The message says nothing of the removal, or of how to finish the wipe. Running
  the command again says "the volume has no site a.ie", which could be taken for "already erased".
  So the open question in NOTES.md applies to some disk errors too, and not only to a kill or a power cut.
- **A newcomer may never share a run, because of its name.** m.ie and n.ie shared a 4 MiB run. I added
  a.ie with the same run, and a merge freed nothing. z.ie, added next, freed its 4 MiB. The volume
  then used 8 MiB, where the same four sites take 4 MiB if they're packed afresh and merged.
- **One damaged byte can cost many sites.** In a shared block, it changed the file of all four sites,
  and `sums` and `dedupe` gave no warning. In the catalog, it makes the whole volume unreadable.
- **An empty folder empties its site.** If a site's folder is there but wasn't mounted or filled,
  `update` removes all of its files and succeeds. Only the Removed column shows it.
- **Piping `list` into a loop that runs `remove` hangs,** if the list is too long for the pipe. Each
  waits for the other.

### Tried, with nothing wrong

- About 2,350 random histories of 14 updates, removals, wipes and merges, through the built program.
  A separate model read the image and checked the bytes, the placing of files, the counts of free
  blocks, extents and wiped blocks, leftover site names, dry runs and second merges.
- 32 odd names for sites and files, such as bytes that aren't UTF-8, line breaks, `--wipe` and 255
  letters, through `pack`, `update`, `sums`, `cat` and `remove --wipe`.
- Merges of 1 GiB of zeros, of repeating blocks, of database snapshots and of overlapping or growing
  files, at minimums of 1, 2, 8 and 256. The default 300 sites, merged and then wiped.
- A volume that's cut short, empty, a pipe, reached through a link, or replaced while a wipe waits
  for it. Closed standard streams. A killed update, and then a wipe. A disk error at each write, sync
  and cut of a wipe.

I didn't try a real power cut, a full disk or a volume near 16 TiB.

### What's called proved

The proofs about what's live go by the program's own record of the volume, and nothing proves that
the image agrees with it. In a scratch copy, I made a removal save the old header in place of the new
one. `stet prove` still passed, and `remove --wipe` reported success and destroyed the volume. The
committed code has no such slip, but README.md called "Nothing live is wiped" proved without that
limit.

## 2027-01-07, second review, at 134d08e

Two more bugs, and the first loses data without a warning. The code hasn't changed since the review
above, so its three bugs still stand.

### Bugs

**1. A folder that's renamed during `update` or `pack` is silently left out.** A customer can do this
at any time, and so can a deploy script. The large cache folder only makes the moment easy to hit.

    mkdir -p s/a.ie/album s/a.ie/cache; echo precious > s/a.ie/album/1.jpg
    (cd s/a.ie/cache; seq 200000 | xargs touch)
    runmerge pack v s
    runmerge update v s & sleep 0.1
    mv s/a.ie/album s/a.ie/album-2026; wait $!
    runmerge list v | grep jpg

- Right: the photo is on the volume under one name or the other, or the command exits with 1 and the
  volume is as before. By rule 10 a site "reads exactly as its folder did", and this folder always had
  the photo. `tar` warns and exits with 1 in the same race.
- Seen, six times of six: exit 0 and nothing on standard error. The photo is under neither name, and
  its block is freed. The report counts it as Removed, as if the customer had deleted it. It comes
  back only if another update is run while the folder still has it.
- `pack` in that race also exits with 0 and leaves the photo out, and it has no report to show that.
- A whole site can go. With 300 sites of 500 files, I renamed one site's folder 0.15 s into an update.
  In two tries of five it exited with 0, and the site had lost all 500 files. The others exited with 1.

**2. A worthwhile run is missed where it spans two shorter matches.** This only costs space.

    mkdir -p s/a.ie s/b.ie s/c.ie
    head -c 32K /dev/urandom > x; head -c 32K /dev/urandom > y
    (cat x; head -c 4K /dev/urandom; cat y) > s/a.ie/f
    cat x y > s/b.ie/f
    (tail -c 28K x; head -c 28K y) > s/c.ie/f
    runmerge pack v s; runmerge dedupe v

- Right: 30 blocks freed. All 14 of c.ie's blocks are one run of b.ie's file, the minimum is 8, and
  sharing them adds one extent. No other file uses them, no longer match holds them, and nothing is
  kept in 64 places. So none of the reasons that NOTES.md gives for missing a run applies.
- Seen: 16 blocks freed, and none of c.ie's. A second merge frees nothing more. If a.ie is named z.ie,
  the same files free 30.
- A larger example at `--min-run 256` missed 2 MiB. But it's rare: a search for missed runs found one
  such case in 2,500 small random volumes.

### For the owner to decide

I tried each of these, with a limit on file size or an injected error in place of a bad disk.

- **A full disk can stop an erasure.** `remove --wipe` may need room for a new catalog first. If the
  image can't grow, it exits with 1 and the site stays.
- **So can one unreadable free block.** A read error there fails `remove --wipe` before anything is
  removed or wiped, though the block was only going to be overwritten. The message is just "the system
  reported an error".
- **One customer can fail every site's update.** A sparse file of 200 GiB, which takes no room in
  their folder, is written out in full until there's no room. The message names only the volume.
- **A folder that's moved and linked back loses its files.** `update` says that it skipped the link,
  removes all that was under it from the volume, and succeeds.
- **"The disk is full" doesn't always mean that nothing changed,** as NOTES.md says that it does. At an
  update's last write or last two syncs, it exits with 1 and the volume reads as updated. These steps
  add nothing to the image, so it would take a file system that needs room to overwrite.

### Tried, with nothing wrong

- Five kinds of error, and a signal, at each open, listing, stat, read, write, sync, cut and lock of
  `update`, `dedupe`, `remove`, `remove --wipe`, `pack`, `sums` and `cat`. An existing volume always read
  as before or as after. `pack` can leave its file behind if an error comes just as it creates it.
- About 9,800 updates, merges, removals and wipes on one volume, four at a time, of which over a third
  were killed. After each, every site was one whole version of itself, or absent.
- Volumes that were made and merged by three earlier releases, and then wiped, updated and merged.
- 19 shapes of content at up to 1 GiB and four minimums, such as archives of other files, drifting
  databases and rotated files. No merge took over a second.
- 2,500 random volumes, at allowances down to 24 bytes, against a search of every possible run.
- 100,000 sites, with 60,000 removed and wiped in one command. `status`, `update`, `remove`, `list` and
  `sums` on a hand-made sparse volume of 8 TiB, nearly all free. About 30 odd command lines.

I didn't try a real power cut, a disk that's really full, or a merge or a wipe of much over 1 GiB.
