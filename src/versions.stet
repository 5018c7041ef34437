// Groups the files that are identical from end to end, and chooses which copy of each to keep.
import ./catalog { Block, PlacedFile, Span, block_size, count_extents }

// The keeper is the copy in the fewest extents, or the first of those. So pointing the other copies
// at it never fragments them further.
pub data Version { keeper: Span, others: List<Span> }

pub fn Version.copy_count(self) -> Size { @others.size + 1 }

pub fn Version.copies(self) -> List<Span> { [@keeper] + @others }

// Every file that has blocks is in one version, even if it has no other copy.
pub fn group(files: [PlacedFile], map: [Block], labels: [Block]) -> List<Version> {
  var versions = List<Version>(), by_contents = Map<List<u32>, Size>(), key = List<u32>()
  for file in files {
    if file.span.size() == 0 { continue }

    // The zeros that pad a last block look like contents, so the size is part of the key.
    key.clear()
    key.push(u32(file.size % block_size))
    for block in file.span.of(map) { key.push(labels[block]) }

    if by_contents.get(key) is some(known) {
      versions[known].add(file.span, map)
    } else {
      by_contents[key] = versions.size
      versions.push(Version { keeper: file.span, others: [] })
    }
  }

  versions
}

fn Version.add(edit self, file: Span, map: [Block]) {
  is_better = count_extents(file.of(map)) < count_extents(@keeper.of(map))
  @others.push(if is_better { replace(edit @keeper, file) } else { file })
}

// Points the other copies at the keeper's blocks.
pub fn Version.share(self, edit map: [Block]) {
  for other in @others { map.copy_items(@keeper.start, other.start, other.size()) }
}
