# runmerge

An offline deduplicator for a simulated volume of hosted websites. It fingerprints the volume's
4 KiB blocks, compares the bytes of those that match, and extends each match forward and backward
into a run. It keeps the least fragmented copy, repoints the others where the saving is worth the
extra extents, and reports what each site recovers. If the fingerprints don't fit in the memory
allowance, it makes several passes over slices of the hash range, and gets the same result.

## Try it

    stet build -o runmerge

    ./runmerge generate demo.img --sites 4
    ./runmerge sums demo.img > before.txt
    ./runmerge dedupe demo.img --memory 16K
    ./runmerge sums demo.img | cmp - before.txt

The report looks like this. The number of passes can vary, since each run seeds its own hash.

    Site      Blocks  Freed  Recovered
    site1.ie   3,550      0        0 B
    site2.ie   4,032  2,733   10.7 MiB
    site3.ie   4,001  2,890   11.3 MiB
    site4.ie   3,761  2,880   11.3 MiB
    Total     15,344  8,503   33.2 MiB

    Free blocks:  0 -> 8,503
    Extents:      2,287 -> 2,294
    Repointed:    1,280 whole files, and runs in 14 more
    Scanned:      7 passes, with a table of 16.0 KiB

| Command | What it does |
|-|-|
| `dedupe VOLUME` | Merges the volume in place |
| &emsp;`--min-run BLOCKS` | The shortest partial-file match to share. The default is 8. Identical files are always shared |
| &emsp;`--memory SIZE` | The most that the fingerprint table may take. The default is 64M |
| &emsp;`--dry-run` | Reports, but changes nothing |
| `generate VOLUME [--sites N] [--seed N]` | Makes up a volume. The default is 300 sites, in 3.8 GiB |
| `pack VOLUME SITES` | Makes a volume from real files. Each folder in SITES is a site |
| `status VOLUME` | Counts the used and free blocks |
| `list VOLUME` | Lists each file's size and blocks |
| `sums VOLUME` | Prints each file's SHA-256, in the form that `sha256sum -c` reads |
| `cat VOLUME SITE/PATH` | Prints a file |

It exits with 1 if a command fails, and with 2 for a wrong command line. NOTES.md has the finer rules.

## Speed and memory

These were measured on four cores. The larger volume didn't fit in the system's cache.

| Volume | `--memory` | Passes | Time | Peak memory |
|-|-|-:|-:|-:|
| 300 sites, 3.8 GiB | 64M | 1 | 0.8 s | 64 MiB |
| 300 sites, 3.8 GiB | 512K | 6 | 1.8 s | 48 MiB |
| 2,000 sites, 25 GiB | 16M | 1 | 17 s | 250 MiB |

The allowance limits the fingerprint table, which needs 16 bytes for each different block in a pass.
The catalog, the block map and the plan come on top of it, at about 1% of the volume's size.

## What's proved

The scan gives each block a *label*, which blocks with the same bytes have in common.

- **Files read the same.** A new block map is saved only after a check has passed, and the check
  passes only if every part of every file points at a block that was in use and has the same label
  as before. The check runs on every merge. That the planner passes it is only tested. A merge never
  writes to a block or cuts one off.
- **Bytes decide.** The function that labels a matching block gives it another block's label only if
  the two lots of bytes that it's given are equal. Reading the right bytes for it is only tested.
- **Runs.** A run has equal labels throughout, stays inside its files, and can't be made longer at
  either end. The search never repoints a run that's shorter than the minimum. That a file which is
  repointed whole has an identical twin is only tested.
- **Extents.** A new block map is saved only if twice the rise in free blocks is at least the minimum
  times the rise in extents. This is checked on every merge, for the volume as a whole. That the
  planner passes the check, and the counting of extents, are only tested.
- **The saving.** For a map that takes no free block, the sites' savings add up to the rise in free
  blocks, and none is negative. Which site gets each block, and the printing, are only tested.
- **Memory.** The table's slots always fit in the allowance that it was made with, and adding a
  fingerprint never allocates, even when the table is full.
- **A dry run** never opens the volume for writing.

## What's only tested

- Every match is found at any allowance, and blocks whose fingerprints collide stay apart.
- Which copy is kept, which runs are chosen, and that each pays for its extents in every copy of its
  file. Generated volumes are checked against the rules and against a plain model.
- Which repointed files the report counts as whole, and which under runs.
- A second merge with the same minimum changes nothing.
- A kill, a power cut or a failing disk at each step of a merge, and commands that run at once.
- A catalog reads back as it was saved, and a damaged one is refused.
- The built program, on real files and on 100 sites (test/), and on 1,000 (slow/).

## The code

src/dedupe.stet is the place to start. It calls `survey` (with `fingerprints`) to label equal
blocks, `plan` (with `versions`, `runs` and `matches`) to propose a new map, `audit` to check it, and
`space` to count the saving. src/volume.stet describes the image file.
