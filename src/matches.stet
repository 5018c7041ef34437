// Grows one matching block into a run, and decides whether the run is worth sharing.
import ./catalog { Block, Span, file_extent_count, follows, max_blocks }
import ./versions { Version }

// The shortest partial-file match to share, in blocks.
pub type MinRun = Int where 1 <= it <= max_blocks

// A position, and the file that it's in.
pub data Place { at: Size, file: Span } where file.start <= at < file.end

// The `size` positions from `target` hold the same bytes as those from `source`.
pub data Run { target: Size, source: Size, size: Size }

pub fn Run.end(self) -> Size { @target + @size }

// Extends a match forward and then backward, as far as the blocks are equal. A run stays inside
// both files, and within one file it stops before it would overlap its own source.
pub fn extend(target: Place, source: Place, map: [Block], labels: [Block]) -> Run {
  claim every at in result.target..result.end() {
    holds_same(at, at - target.at + source.at, map, labels)
  }

  claim result.target - result.source == target.at - source.at
  claim result.target <= target.at <= result.end()
  claim target.file.start <= result.target and result.end() <= target.file.end
  claim source.file.start <= result.source and result.source + result.size <= source.file.end
  claim result.size <= (target.at - source.at).abs()

  // It can't be made longer at either end.
  claim result.end() == target.file.end
    or result.source + result.size == source.file.end
    or result.size == (target.at - source.at).abs()
    or labels[map[result.end()]] != labels[map[result.source + result.size]]
  claim result.target == target.file.start
    or result.source == source.file.start
    or result.size == (target.at - source.at).abs()
    or labels[map[result.target - 1]] != labels[map[result.source - 1]]

  apart = (target.at - source.at).abs()
  most_ahead = min(apart, min(target.file.end - target.at, source.file.end - source.at))
  var ahead = 0
  while ahead < most_ahead and labels[map[target.at + ahead]] == labels[map[source.at + ahead]] {
    invariant every at in target.at..target.at + ahead {
      holds_same(at, at - target.at + source.at, map, labels)
    }

    ahead += 1
  }

  most_behind =
    min(apart - ahead, min(target.at - target.file.start, source.at - source.file.start))
  var behind = 0
  while behind < most_behind
      and labels[map[target.at - behind - 1]] == labels[map[source.at - behind - 1]] {
    invariant every at in target.at - behind..target.at {
      holds_same(at, at - target.at + source.at, map, labels)
    }

    behind += 1
  }

  Run { target: target.at - behind, source: source.at - behind, size: behind + ahead }
}

pub spec fn holds_same(a: Int, b: Int, map: [Block], labels: [Block]) -> Bool {
  0 <= a < map.size
    and 0 <= b < map.size
    and map[a] < labels.size
    and map[b] < labels.size
    and labels[map[a]] == labels[map[b]]
}

// The run is in this version's keeper. Every copy ends up on the keeper's blocks, so the run frees
// them once, but splits each copy. `users` says how many positions in keepers point at each block.
// A block that others use too isn't freed.
pub fn Run.is_worth_sharing(
  self,
  version: Version,
  map: [Block],
  users: [u32],
  min_run: MinRun,
) -> Bool {
  if @size < min_run { return false }
  own = map[@target..@end()]
  kept = map[@source..@source + @size]
  added_to_each = @extents_with(kept, version.keeper, map) - @extents_with(own, version.keeper, map)
  justifies(own.count(block => users[block] == 1), added_to_each * version.copy_count(), min_run)
}

// The shortest run that's allowed, in the middle of a file, frees `min_run` blocks for two more
// extents. No run may be a worse bargain than that, as it can be if the kept copy is scattered or
// the file has copies.
fn justifies(freed_blocks: Size, added_extents: Int, min_run: MinRun) -> Bool {
  freed_blocks > 0 and 2 * freed_blocks >= added_extents * min_run
}

// Counts the extents that the run would have on these blocks, and the breaks at its two ends.
fn Run.extents_with(self, blocks: [Block], file: Span, map: [Block]) -> Size {
  breaks_before = @target > file.start and not follows(map[@target - 1], blocks[0])
  breaks_after = @end() < file.end and not follows(blocks[@size - 1], map[@end()])
  file_extent_count(blocks) + Int(breaks_before) + Int(breaks_after)
}
