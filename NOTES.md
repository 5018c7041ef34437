# Notes

## Rules that must always hold
1. Every file reads the same after a merge as it did before.
2. Blocks are shared only after their bytes have compared equal. A fingerprint is never enough.
3. A partial-file match that's shorter than the minimum I chose is left alone.
4. Every report adds up to the rise in free blocks. In a merge, that's the sum of the sites' savings. In
   `update` and `remove`, it's Freed, less Written, plus the rise in all blocks.
5. The fingerprint table never takes more memory than I allowed, however large the volume is.
6. A crash, a power cut, a failure or a second run at the same time leaves the volume as it was, or with
   the whole merge, update or removal made, even while it grows. A dry run changes nothing.
7. No run is shared unless it frees a block, and at least half the minimum for each extent that it adds
   across the whole volume. Any merge as a whole, first or later, also frees half the minimum for each
   extent that it adds.
8. A second merge with the same minimum changes nothing.
9. After an update, each given site reads exactly as its folder did. If `update` or `pack` succeeds, no
   file that was in a site's folder the whole time is missing from the volume, even if it moved between
   folders or a folder was renamed.
10. Neither `update` nor `remove` changes the bytes or the blocks of any other site, even where it
    shared them with a changed or removed file.
11. Once `remove --wipe` has succeeded, every free block holds only zeros, and no old record of names
    is left. A power cut can't bring either back.
12. If `remove --wipe` ends with an error and a site that I named is gone, I'm told how to finish the wipe.

## Other rules
### Volumes
- A block is free if no file uses it. It keeps its bytes until an update writes over them or it's wiped.
- A volume holds less than 16 TiB. So do its files, added up as if they shared nothing.
- Blocks have no checksums, so damage to one silently changes every file that shares it. The catalog
  has no spare copy, so damage there makes the whole volume unreadable. A damaged header is mended by
  the next merge, update or removal.
- A volume from an earlier release has no spare header until its next merge, update or removal, even
  if that changes nothing. Until then, losing the newer header makes it read as it did before its
  last merge.
- Commands on one volume wait for a merge, an update or a removal, and each of those waits for them.
  So piping a long `list` into a loop that runs `remove` hangs.
- `pack` and `generate` never replace a file, and make a volume that only its owner can read.

### Reading the sites' folders, for `pack` and `update`
- Only the names and bytes of regular files inside a site's folder are kept. Links, special files and
  files outside any site are named on standard error and skipped, and the command succeeds. So is the
  volume that's being updated, under any name.
- The names are those that the folders had at one moment. If any folder changes while they're listed,
  the listing starts again. After three tries, the command fails and names it.
- A file that's added after the listing is left for the next update. If a listed file can no longer be
  found when it's to be read, or another has its name, the command fails and names it and its folder.
  If a folder above that one is gone, it names the outermost such folder instead.
- If a file changes while it's read, the command fails and names it. A change is seen by its size, its
  date or its being replaced. One that's only renamed or removed meanwhile is still stored. For
  `update`, a file that has to be written is being read from its first opening until it's copied. If
  a file shrinks under `pack`, the message may name only the volume, as a system error.
- So one busy site, such as one whose cache never stops changing, fails the command for every site.
- A folder's changes are seen by its names and its status-change time. A file that moves to and fro
  within one tick of the disk's clock could escape both.
- Folders may be nested to any depth, but twice the depth takes about four times as long.

### Merging
- A short file that matches part of a longer one is a partial-file match, so the minimum applies.
- Of identical files, the copy in the fewest extents is kept, then the one whose blocks the most
  files already share from end to end, and then the first. Files share from end to end if they list
  exactly the same blocks. So a newcomer does displace an established copy that's in more extents,
  even if that frees nothing.
- Of files that share a run, the one in the fewest extents is kept whole, then the one with the most
  identical copies, and then the first. A file can also share a run with an earlier part of itself.
- A file with identical copies is placed in that order by its kept copy. But a second merge would
  place it by its first copy, and must change nothing. So when the one order has no more to share, a
  merge goes on in the other.
- A run's extents count in every identical copy of its file, whether the copies were shared earlier
  or in this merge. So a run of the minimum or more can be left alone if its file has copies, or if
  the kept copy is scattered. One that frees exactly half the minimum for each added extent is shared.
- The report counts a file as whole only if this merge points it at an identical file whose blocks
  it didn't already share from end to end. Every other file whose blocks change counts under runs.
- Matches are made of whole, aligned blocks. A file's last block is padded with zeros, and counts
  toward the minimum. So a match of 28 KiB and one byte at the end of two files meets a minimum of 8.
- A worthwhile run may be missed if:
  - It lies inside a longer match with another file, and that match isn't worth sharing.
  - It would only pay if the preferred file were the one to be repointed.
  - Two different files already share its blocks, since neither frees them alone. So a merge at 8
    and then at 4 can free less than one at 4. And a newcomer whose name comes before those of two
    sites that share a run may keep its own copy of it.
  - It spans two shorter matches, in a file that has itself been repointed at them.
  - It's in a long stretch of repeating blocks. After a match of over 256 blocks, the place that it
    matched isn't tried again until the search has moved about as far. That can leave a few times the
    minimum unshared, which is the accepted price of a fast merge.
- A block is tried against the first 64 places where its bytes are kept, and so is each stretch of
  the minimum's length. So matches that are shorter than the minimum can't crowd out a run, but 64
  longer ones that weren't worth sharing can.
- A merge never takes a free block, so a higher minimum later on doesn't undo earlier sharing.
- A block that several sites had shared is recovered once, by the first of them by name. The site
  whose copy is kept recovers nothing for it.

### Updating and removing
- Sites, and the files of an updated site, are in `pack`'s order.
- A file with the same path and bytes as before is *kept*, with exactly its old blocks. Bytes decide,
  never dates or fingerprints. Every other file is *added* or *changed*. A file that the folder lacks
  is *removed*.
- So an empty folder, such as one that wasn't mounted, empties its site, and only the Removed column
  shows it. A folder that's moved away and linked back is skipped as a link, so its files are removed.
- Files are written in `list`'s order, each in one extent, at the start of the lowest-numbered stretch
  of free blocks that still holds it. If none does, it starts just after the highest block that's in
  use or newly written, and the volume grows by just what it needs. An empty file takes no block.
- Blocks that an update frees count as in use until it ends.
- An update holds no file whole in memory.
- `remove` can remove the last site. A name that's given twice counts once. If any name isn't on the
  volume, it names each of those, fails and removes nothing. With no name and no `--wipe`, the command
  line is wrong.
- The report has a row for each site that was given, in order of name. A freed block counts for the
  first site by name that used it.

### Wiping
- `remove --wipe` zeros every free block, whenever and however it was freed. It also zeros or cuts off
  all that follows the blocks, except the live catalog: old catalogs, and what a killed update left.
- A block that another site still uses isn't free, so it keeps its bytes, even if a departed customer
  had the same ones.
- Wiped doesn't count old catalogs. Every wipe writes all the free blocks, even if it reports 0, since
  after a failed sync a block can read as zeros while the disk still has its old bytes.
- A wipe can't reach what the disk or its file system keeps of bytes that were overwritten or cut off.

### When a command fails or is stopped
- A `pack` or a `generate` that fails removes its file, unless the error comes just as it's created.
  One that's killed leaves a file that the other commands refuse.
- An update that fails leaves the volume reading as before, and gives back the room that it added to
  the image file. The exception is any error in its last steps, which save the header, even a full
  disk. Then the volume may read as updated. There, and after a kill, the image keeps the added room
  for later changes to use or give back.
- A sparse file is written out in full, so one site's can fill the disk and fail every site's update.
  The message then names only the volume.
- A merge, an update or a removal that was stopped while it saved may read as finished, and still be
  undone by a power cut, until the next one has made sure of it.
- A change is saved before its report is printed. If the report can't be printed, the command fails,
  but the change stands and the report can't be had again.
- If a wipe fails after the removal has been saved, no report is printed, and the sites stay removed.
  Only `remove --wipe` finishes a wipe, and no other command does.
- Every failure of `remove --wipe`, even for an unknown name or in a dry run, says that a site's data
  may still be in the image, and how to finish the job. It says that the sites are removed only if the
  removal was saved.
- A full disk can stop `remove --wipe` before anything is removed or erased, since a new catalog may
  need room. So can one free block that can't be read, which is only reported as a system error.
