// Groups the files that are identical from end to end, and chooses which copy of each to keep.
import ./catalog { Block, PlacedFile, Span, block_size, file_extent_count }

// The keeper is a copy in the fewest extents, so pointing the other copies at it never fragments
// them further. Of those it's the one with the most sharers, so that a newcomer doesn't displace an
// established copy, and then the first.
pub data Version { keeper: Span, others: List<Span> }

pub fn Version.copy_count(self) -> Size { @others.size + 1 }

pub fn Version.copies(self) -> List<Span> { [@keeper] + @others }

// Every file that has blocks is in one version, even if it has no other copy.
pub fn group(files: [PlacedFile], map: [Block], labels: [Block]) -> List<Version> {
  var versions = List<Version>(), by_contents = Map<List<u32>, Size>(), key = List<u32>()
  sharers = count_sharers(files, map, labels.size)
  for file in files {
    if file.span.size() == 0 { continue }

    // The zeros that pad a last block look like contents, so the size is part of the key.
    key.clear()
    key.push(u32(file.size % block_size))
    for block in file.span.of(map) { key.push(labels[block]) }

    if by_contents.get(key) is some(known) {
      versions[known].add(file.span, map, sharers)
    } else {
      by_contents[key] = versions.size
      versions.push(Version { keeper: file.span, others: [] })
    }
  }

  versions
}

// Counts the files that have exactly each list of blocks. A file that's the only one to start with
// its first block is left out, so a volume that shares nothing needs no entries.
fn count_sharers(files: [PlacedFile], map: [Block], block_count: Size) -> Map<List<Block>, Int> {
  var starting_at = List.filled(block_count, u32(0)), sharers = Map<List<Block>, Int>()
  for file in files {
    if file.span.of(map).first() is some(first) { starting_at[first] += 1 }
  }

  for file in files {
    blocks = file.span.of(map)
    if blocks.first() is some(first) and starting_at[first] > 1 { sharers.increment(blocks) }
  }

  sharers
}

fn Version.add(edit self, file: Span, map: [Block], sharers: Map<List<Block>, Int>) {
  is_better = rank(file.of(map), sharers) < rank(@keeper.of(map), sharers)
  @others.push(if is_better { replace(edit @keeper, file) } else { file })
}

fn rank(blocks: [Block], sharers: Map<List<Block>, Int>) -> (Size, Int) {
  (file_extent_count(blocks), -(sharers.get(blocks) else 1))
}

// Points the other copies at the keeper's blocks.
pub fn Version.share(self, edit map: [Block]) {
  for other in @others { map.copy_items(@keeper.start, other.start, other.size()) }
}
