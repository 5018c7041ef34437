# runmerge

A hosting reseller keeps hundreds of websites that are nearly the same, and so stores the same bytes
many times over. runmerge finds those repeats, keeps one copy of each, and reports how much space each
site recovers. Every file reads the same afterward. It leaves a repeat alone if sharing it would break
a file into too many pieces for what it saves.

It works on a simulated *volume*, which is one image file that holds all the sites in blocks of 4 KiB.
You can pack real folders into a volume, merge it, and later update or remove its sites. Merging
frees blocks for new files to use, and doesn't make the image file smaller.

## Try it

Build the program, and move to an empty folder.

    stet build -o runmerge
    PATH="$PWD:$PATH"
    cd "$(mktemp -d)"

**Pack.** Make a folder for each of two sites, and pack them into a volume. They have the same script,
and databases that only differ at the end.

```sh
mkdir -p sites/bakery.ie sites/florist.ie
seq 20000 > sites/bakery.ie/app.js
seq 20000 > sites/florist.ie/app.js
(seq 50000 70000; echo scones) > sites/bakery.ie/shop.db
(seq 50000 70000; echo tulips) > sites/florist.ie/shop.db
runmerge pack hosting.img sites
```

**Merge.** This is the main job.

```sh
runmerge dedupe hosting.img
```

```text
Site        Blocks  Freed  Recovered
bakery.ie       57      0        0 B
florist.ie      57     56  224.0 KiB
Total          114     56  224.0 KiB

Free blocks:  0 -> 56
Extents:      4 -> 5
Repointed:    1 whole file, and runs in 1 more
Scanned:      1 pass, with a table of 2.7 KiB
```

The florist now shares the bakery's whole script, and a *run* of 29 blocks of its database. An *extent*
is a piece of a file whose blocks lie side by side. There's one more of those, since the florist's
database is now in two pieces. The files still read as the originals do.

```sh
runmerge sums hosting.img | (cd sites && sha256sum -c)
```

```text
bakery.ie/app.js: OK
bakery.ie/shop.db: OK
florist.ie/app.js: OK
florist.ie/shop.db: OK
```

**Update.** Add one file and change another, and then bring the volume up to date.

```sh
echo "Closed on Mondays" > sites/bakery.ie/news.txt
echo roses >> sites/florist.ie/shop.db
runmerge update hosting.img sites
```

```text
Site        Added  Changed  Removed  Kept  Written  Freed
bakery.ie       1        0        0     2        1      0
florist.ie      0        1        0     1       30      1
Total           1        1        0     3       31      1

Free blocks:  56 -> 26
Extents:      5 -> 5
All blocks:   114 -> 114
```

The first four columns count files, and the last two count blocks. An added or changed file is written
in full, and shares nothing until the next merge.

**Remove.** The florist leaves, and wants its data erased.

```sh
runmerge remove hosting.img florist.ie --wipe
```

```text
Site        Added  Changed  Removed  Kept  Written  Freed
florist.ie      0        0        2     0        0     30
Total           0        0        2     0        0     30

Free blocks:  26 -> 56
Extents:      5 -> 3
All blocks:   114 -> 114
Wiped:        56 blocks
```

The last line counts the free blocks that held anything but zeros.

## Commands

| Command | What it does |
|-|-|
| `pack VOLUME SITES` | It makes a volume from real files. Each folder in SITES is a site. |
| `generate VOLUME [--sites N] [--seed N]` | It makes up a volume. The default is 300 sites, in 3.8 GiB. |
| `dedupe VOLUME` | It merges the volume in place. |
| &emsp;`--min-run BLOCKS` | This is the *minimum*, the shortest run to share. The default is 8. Identical files are always shared. |
| &emsp;`--memory SIZE` | This is the *allowance*, the most that the table of blocks' fingerprints may take. The default is 64M. A smaller table may take more passes, and gets the same result. |
| `update VOLUME SITES` | It adds a site for each folder in SITES, or replaces that site's files. Unchanged files keep their blocks. |
| `remove VOLUME SITE...` | It removes sites. |
| &emsp;`--wipe` | It also zeros every free block, and erases old records of names. No site need be named. |
| `status VOLUME` | It counts the used and free blocks. |
| `list VOLUME` | It lists each file's size and blocks. |
| `sums VOLUME` | It prints each file's SHA-256, in the form that `sha256sum -c` reads. |
| `cat VOLUME SITE/PATH` | It prints a file. |

With `--dry-run`, `dedupe`, `update` and `remove` print the same report and change nothing. So a dry run
of `remove` shows what a site alone holds. A command exits with 1 if it fails, and with 2 for a wrong
command line. NOTES.md has the finer rules and limits.

**Update from a snapshot or a quiet copy of the sites,** and pack from one too. If files or folders move
meanwhile, each file that's there throughout is stored under one of its names. Where that's unsure, the
command fails, names a folder that changed, and leaves the volume as it was. So one busy site can fail
the update of them all, which is better than losing a file.

**A removed site is only sure to be erased once `remove --wipe` has succeeded.** Without `--wipe`, its
bytes and names stay in the image. If the command fails or is stopped after the sites are gone, finish
it with `remove VOLUME --wipe`. A wipe can't reach backups or snapshots of the image.

## Speed and memory

These were measured on four cores. The larger volume didn't fit in the system's cache.

| Volume | `--memory` | Passes | Time | Peak memory |
|-|-|-:|-:|-:|
| 300 sites, 3.8 GiB | 64M | 1 | 1.3 s | 64 MiB |
| 300 sites, 3.8 GiB | 512K | 6 | 2.4 s | 61 MiB |
| 2,000 sites, 25 GiB | 16M | 1 | 19 s | 342 MiB |

The allowance limits the fingerprint table, which needs 16 bytes for each different block in a pass.
The catalog, the block map and the plan come on top of it. They take about 1.5% of these volumes'
size, and about 6% of one whose files each have a single block.

Adding all 300 sites to an empty volume took 4.3 s and 64 MiB, where packing them took 3.3 to 4 s.
Changing every file on the merged volume took 4.5 s and 89 MiB, changing none 1.8 s, and changing one
site 0.06 s. An update opens each new file twice, so 300,000 tiny files took 6.5 s to pack's 5 s.
Either takes 0.5 s for a file that's 3,000 folders down, and about 7 s for one that's 12,000 down.

Forty files with about 100 MiB of zeros each took 2 s to merge. That grows in step with the zeros.

Wiping the 3.1 GiB that a merge frees among 300 sites took 2.7 s and 48 MiB, and a dry run 0.8 s. A
second wipe takes as long as the first, since it writes every free block again.

## What's proved, and what's only tested

In short, and within the limits below, the proofs show that a merge can't change what a file holds, that
an update or a removal spares the other sites, and that a wipe zeros every free block and no other. It's
only tested that a change survives a crash, that an update stores the right bytes, and that a merge
finds anything to share.

Each rule below is of one of three kinds.

- A **proved** rule holds for every input.
- A **checked** rule is checked by the program on every run. It's proved that the check is never
  skipped, and that whatever passes it keeps the rule. That it always passes is only tested. If it
  didn't, the command would stop, and the volume would read as before.
- A **tested** rule has only been tried on examples, many of them drawn at random.

A volume's *catalog* lists its sites and files, and holds the *map* of which blocks each file uses. A
*header* at the start of the image says which catalog is the current one. Two gaps apply to every proof.

- The proofs go by the program's own record of the current header and catalog, and so of which blocks
  are in use. That the image agrees with this record is only tested. That covers finding the catalog,
  making a new one current, and the order of writes and syncs that makes a change all or nothing.
- Printing the reports, and which exit code a failure gets, are only tested.

### Merging

These rules are **proved**.

- **Bytes decide.** The scan takes two blocks to be equal only if they hold the same bytes, whatever
  their fingerprints are. This supposes that the disk gives the same bytes each time that they're read.
- **Matches are fully extended.** A match is extended until it can't be made longer at either end,
  without leaving its files or overlapping itself.
- **The savings add up** to the rise in free blocks, and no site's is negative. The report is of the
  change from the old map to the saved one. If a real run succeeds and saves nothing, it reports no
  change.
- **The table fits.** A merge makes one fingerprint table, which fits in the allowance that was asked
  for. Adding a fingerprint takes no more memory, even when the table is full.
- **Saving spares what's there.** A merge never writes to a block or cuts one off. It leaves the current
  catalog whole, and the current header too until a new one has been synced. The new catalog decodes to
  the same files, with the new map.
- **A second merge changes nothing,** if it has the same minimum and is given the first one's scan.

These rules are **checked**.

- **Files read the same.** In a saved map, every part of every file points at a block that was in use,
  and that holds the same bytes as its old one.
- **Short matches are left alone.** A file is repointed whole only at a file of the same size, with the
  same bytes. Every other change is a run of the minimum or more, which lies in one file and matches
  another stretch of one file. Outside such runs, a file has its own blocks or an identical file's.
- **Runs pay for their extents.** Each run frees at least one block, and half the minimum for each
  extent that it adds, counting all copies of its file. What identical files and other runs save doesn't
  count toward that. The whole merge also frees half the minimum for each extent that it adds. The
  counts of extents and of free blocks are exact.

These are only **tested**.

- The scan finds every equal block at any allowance, even if fingerprints collide. Identical files are
  always shared, and short matches can't crowd out a run. NOTES.md lists how a run can still be missed.
- The right copy is kept, and the right runs are chosen. Generated volumes are compared with the rules
  and with a plain model.
- A real second merge, which scans again, changes nothing.
- A merge comes to an end. It plans a file of many pieces in a few rounds, and long stretches of
  repeating blocks in good time.
- The report gives each block to the right site, and rightly counts each file as whole or under runs.

### Updating and removing

These rules are **proved**.

- **Other sites are spared.** In the catalog that's saved, every site that wasn't given has the same
  files as before, on the same blocks.
- **Only the old or the new is saved.** Each catalog that gets a header decodes to the old sites and
  map, or to the new ones.

These rules are **checked**.

- **Nothing in use is overwritten.** Apart from saving a header, no write touches a block that's in use
  or the current catalog, and neither is ever cut off. A volume never loses blocks.
- **The totals add up.** The rise in free blocks equals Freed, less Written, plus the rise in all
  blocks. The report is of the change from the old catalog to the saved one. If a real run succeeds
  and saves nothing, the catalog had no change to save.

These are only **tested**.

- An updated site reads as its folder did, the right files are kept, the others are put in the right
  place, and a removed site is gone. The report counts the files rightly, and gives each block to the
  right site. Drawn updates, removals and merges are compared with a plain model.
- `update` and `pack` lose no file while files and folders are moved, they fail if one is replaced while
  it's read, and deep folders cost them few calls.
- An update reads no other site's blocks, and skips the volume itself. It leaves the volume as it was if
  a file is unreadable or changes, the disk fills or the volume would reach 16 TiB.

### Wiping

These rules are **proved**.

- **Nothing is missed.** A wipe that succeeds has written zeros over every free block, and over the gap
  before the current catalog. It has cut the image off where that catalog ends, and has then synced it.
- **Nothing in use is wiped.** A wipe doesn't overwrite or cut off a header, a block that's in use or
  the current catalog. This relies on the removal having reached the image first, which is only tested.
- **It wipes just when it's asked to.** `remove` wipes only with `--wipe`, and never in a dry run. A real
  run with `--wipe` can't succeed without wiping. The wipe comes after any saving, and goes by a catalog
  that has none of the named sites.
- **A failure says how to finish.** Once its command line has been accepted, a `remove --wipe` that exits
  with an error code has written its advice to standard error. A kill or a panic isn't covered.

These are only **tested**.

- A wipe leaves no old names, and outlasts a power cut.
- The advice is true, and following it erases the site.
- The count of wiped blocks agrees with the plain model's.

### Every command

It's **proved** that a dry run never opens the volume for writing, and that only `dedupe`, `update` and
`remove` write to a file, apart from making a new volume. Decoding a catalog never panics, whatever its
bytes are.

These are only **tested**.

- A merge, an update, a removal or a wipe survives a kill, a power cut or a failing disk at each step,
  and commands can run at once. A power cut may garble the write that's in progress. Those faults are
  simulated. No real power cut, really full disk or volume near 16 TiB has been tried.
- `pack` stores each file's bytes, never replaces a file and keeps the volume private. `cat` and `sums`
  read those bytes through the map.
- A header reads back as it was saved. Its spare stands in for a damaged one, which is then mended. A
  damaged catalog is refused.
- The built program works on real files, on the example above and on 100 sites (test/), and on 1,000
  sites (slow/).

To run it all but slow/, use `stet prove --thorough`, and then `stet test --thorough --scripts`.

## The code

All of it is in src/. main.stet reads the command line, and words the failures.

**Merging.** dedupe.stet is the place to start, and has the claims about a whole merge. It calls `survey`
(with `fingerprints`) to label equal blocks, and `plan` (with `versions`, `runs`, `windows` and
`matches`) to propose a new map. Then `audit` checks that map, `steps` (with `ledger`) checks how it was
reached, and `space` counts the saving.

**Updating and removing.** update.stet has both commands. `allocator` places the files, and `revision`
works out the new catalog and the report. `sources` lists and reads the sites' files, for `update` and
for `pack`. `wording` has what the reports share.

**The volume.** catalog.stet says what a volume holds. volume.stet describes the image file, and creates
and opens it. Its parts in volume/ are `header`, `reading`, `saving` and `wiping`. `sample` makes up a
volume, and `inspect` has the commands that only read one.

**The tests.** A module's own tests are in it or beside it. Those in commands/ run the whole program on
a simulated machine, with a file for each subject and their helpers in main.tests. model.tests is the
plain model of updating, removing and wiping, and examples.tests and stored.tests have more helpers.
