# Notes

## Open questions
SPEC.md is a short brief. Each of these was decided without the owner.
- **What is a simulated volume?** Here it's one image file of 4 KiB blocks, with a catalog that says
  which blocks each file of each site uses. A block is free if no file uses it.
- **Is a short file that matches part of a longer one a partial-file match?** Here it is. Only two
  files with the same size and the same bytes are a whole-file match, which needs no minimum.
- **What does the memory allowance cover?** Here it's the fingerprint table alone, as SPEC.md words
  it. The catalog and the block map are in memory too, and grow with the volume.
- **Which site recovers a block that several sites had shared?** Here it's the first by name, so
  that each block is counted once. The site whose copy is kept recovers nothing for it.
- **Which of two files with identical copies is "first"?** Here each is placed by its kept copy. But
  a second merge would place it by its first copy, and must change nothing. So when the one order
  has no more to share, a merge goes on in the other.
- **Must every worthwhile run be shared?** SPEC.md only says when one may be. Here these are missed,
  and finding them would take a slower search:
  - A run that lies inside a longer match with another file, if that match isn't worth sharing.
  - A run that would only pay if the preferred file were the one to be repointed.
  - A run whose blocks two different files already share, since neither frees them alone. So a
    merge at 8 and then at 4 can free less than one at 4.
- **Does a file's last, partial block count toward the minimum?** Here it does, so a match of 28 KiB
  and one byte at the end of two files meets a minimum of 8. It does free eight blocks.
- **What if the report can't be printed?** Here the merge is saved first, so it stands, and the
  command exits with 1. The savings by site can't be had again. Printing first could instead report
  a saving that's never made.

## Rules that must always hold
1. Every file reads the same after a merge as it did before.
2. Blocks are shared only after their bytes have compared equal. A fingerprint is never enough.
3. A partial-file match that's shorter than the minimum I chose is left alone.
4. The savings reported for the sites add up to the rise in free blocks.
5. The fingerprint table never takes more memory than I allowed, however large the volume is.
6. A crash, a power cut or a second run at the same time leaves the volume as it was, or fully
   merged. A dry run changes nothing.
7. No run is shared unless it frees a block, and at least half the minimum for each extent that it
   adds across the whole volume.
8. In any merge, first or later, twice the rise in free blocks is at least the minimum times the
   rise in extents.
9. A second merge with the same minimum changes nothing.

## Other rules
- Of identical files, the copy in the fewest extents is kept, and then the first.
- Of files that share a run, the one in the fewest extents is kept whole, then the one with the most
  identical copies, and then the first. A file can also share a run with an earlier part of itself.
- A run's extents count in every identical copy of its file, whether the copies were shared earlier
  or in this merge. What sharing those copies frees doesn't count toward the run. So a run of the
  minimum or more can be left alone if its file has copies, or if the kept copy is scattered. One
  that frees exactly half the minimum for each added extent is shared.
- The report counts a file as whole only if this merge points it at an identical file whose blocks
  it didn't already share from end to end. Every other file whose blocks change counts under runs.
- Matches are made of whole, aligned blocks. A file's last block is padded with zeros.
- A block is tried against the first 64 places where its bytes are kept, and so is each stretch of
  the minimum's length. So matches that are shorter than the minimum can't crowd out a run, but 64
  longer ones that weren't worth sharing can.
- A merge never takes a free block, so a higher minimum later on doesn't undo earlier sharing.
- Freed blocks keep their bytes, and their room in the image file.
- Blocks have no checksums, and the catalog has no spare copy. The header has one, so damage to
  either is passed over, and mended by the next merge.
- A volume from an earlier release has no spare header until it's next merged, even if that shares
  nothing. Until then, losing the newer header makes it read as it did before its last merge.
- A merge that was stopped while it saved may read as finished, and still be undone by a power cut,
  until the next merge has made sure of it.
- Commands on one volume wait for a merge, and a merge waits for them.
- `pack` and `generate` never replace a file, and make a volume that only its owner can read. One
  that fails removes its file. One that's killed leaves a file that the other commands refuse.
- `pack` keeps only the names and bytes of regular files inside a site's folder. It names links,
  special files and files outside any site on standard error, skips them and succeeds.
- A volume holds less than 16 TiB.
