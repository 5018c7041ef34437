# Notes

## Open questions
SPEC.md is a short brief. Each of these was decided without the owner.
- **What is a simulated volume?** Here it's one image file of 4 KiB blocks, with a catalog that says
  which blocks each file of each site uses. A block is free if no file uses it.
- **Is a short file that matches part of a longer one a partial-file match?** Here it is. Only two
  files with the same size and the same bytes are a whole-file match, which needs no minimum.
- **What does the memory allowance cover?** Here it's the fingerprint table alone, as SPEC.md words
  it. The catalog and the block map are in memory too, and grow with the volume.
- **Which site recovers a block that several sites had shared?** Here it's the first by name, so
  that each block is counted once. The site whose copy is kept recovers nothing for it.

## Rules that must always hold
1. Every file reads the same after a merge as it did before.
2. Blocks are shared only after their bytes have compared equal. A fingerprint is never enough.
3. A partial-file match that's shorter than the minimum I chose is left alone.
4. The savings reported for the sites add up to the rise in free blocks.
5. The fingerprint table never takes more memory than I allowed, however large the volume is.
6. A crash, a power cut or a second run at the same time leaves the volume as it was, or fully
   merged. A dry run changes nothing.
