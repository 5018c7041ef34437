// Checks a plan's map as a whole. The planner is clever, so nothing is saved until these plain
// checks agree, along with those in steps.stet.
import ./catalog { Block, PlacedFile, volume_extent_count, extent_total, no_block }
import ./matches { MinRun }
import ./space

// Whether every position would read the same bytes, from a block that's already in use.
pub fn is_safe(before: [Block], after: [Block], labels: [Block]) -> Bool {
  claim if result { after.size == before.size }
  claim if result {
    every at in 0..after.size {
      labels[after[at]] == labels[before[at]]
        and labels[after[at]] != no_block
        and before.has(after[at])
    }
  }

  if after.size != before.size { return false }
  was_used = space.usage(before, labels.size)
  for at, block in after {
    if block >= labels.size or not was_used[block] { return false }
    if labels[block] == no_block or labels[block] != labels[before[at]] { return false }
  }

  true
}

// Whether the whole volume would gain half the minimum in free blocks for each extent that it
// gains.
pub fn pays_for_extents(
  files: [PlacedFile],
  before: [Block],
  after: [Block],
  block_count: Size,
  min_run: MinRun,
) -> Bool {
  claim result
    == (2 * (space.count_free(after, block_count) - space.count_free(before, block_count))
      >= (extent_total(files, after) - extent_total(files, before)) * min_run)

  freed = space.count_free(after, block_count) - space.count_free(before, block_count)
  added = volume_extent_count(files, after) - volume_extent_count(files, before)
  2 * freed >= i128(added) * min_run
}

test "only a move to an equal block that's in use is safe" {
  labels: List<Block> = [0, 1, 0, 0]
  expect is_safe([0, 1, 2], [0, 1, 2], labels) and is_safe([0, 1, 2], [2, 1, 2], labels)
  expect not is_safe([0, 1, 2], [0, 1, each(1, 3, 4)], labels)
  expect not is_safe([0, 1, 2], [0, 1], labels)
}

test "blocks that the survey missed aren't taken to be equal" {
  expect not is_safe([0, 1], [0, 0], [no_block, no_block])
}
