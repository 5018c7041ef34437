// Which blocks are free. A block is free if the map doesn't name it, so nothing can fall out of
// step.
import ./catalog { Block, Extent }

// Says of each block whether a file uses it.
pub fn usage(map: [Block], block_count: Size) -> List<Bool> {
  claim result.size == block_count
  claim every block in map { block < block_count and result[block] }
  claim every block in 0..block_count {
    if result[block] {
      any used in map { used == block }
    }
  }

  var is_used = List.filled(block_count, false)
  for block in map { is_used[block] = true }
  is_used
}

pub fn count_free(map: [Block], block_count: Size) -> Size {
  claim result == free_total(map, block_count)

  usage(map, block_count).count(is_used => not is_used)
}

pub fn free_blocks(map: [Block], block_count: Size) -> List<Block> {
  claim every block in result { block < block_count and is_free(map, block) }
  claim every block in 0..block_count {
    if is_free(map, block) { result.has(block) }
  }

  var free = List<Block>()
  for block, is_used in usage(map, block_count) {
    if not is_used { free.push(Block(block)) }
  }

  free
}

pub fn free_extents(map: [Block], block_count: Size) -> List<Extent> {
  claim every extent in result {
    extent.count > 0
      and extent.first + extent.count <= block_count
      and every block in map { not extent.has(block) }
  }

  claim every block in 0..block_count {
    map.has(block) or any extent in result { extent.has(block) }
  }

  found = catalog.extents(free_blocks(map, block_count))
  prove every block: Int {
    catalog.blocks_in(found).has(block) == any extent in found { extent.has(block) }
  } by {
    catalog.extents_hold(found, block)
  }

  found
}

pub spec fn free_total(map: [Block], block_count: Int) -> Int {
  range_list(0, block_count).count(block => is_free(map, block))
}

pub spec fn is_free(map: [Block], block: Int) -> Bool {
  every used in map { used != block }
}

// Returns the blocks that each site recovers when the map changes. `sites` says how many positions
// each has. A block that several sites let go of counts for the first.
pub fn savings(sites: [Size], before: [Block], after: [Block], block_count: Size) -> List<Int> {
  require sites.sum() == before.size
  claim result.size == sites.size and every freed in result { freed >= 0 }

  // As long as no free block is taken, the savings add up to the rise in free blocks.
  claim if every block in after { before.has(block) } {
    result.sum() == count_free(after, block_count) - count_free(before, block_count)
  }

  var is_used = usage(before, block_count), saved = List<Int>(), start = 0
  stays_used = usage(after, block_count)
  spec was_used = is_used
  for site, size in sites {
    invariant start == sites[..site].sum()
    invariant saved.sum() == count_unused(is_used) - count_unused(was_used)

    var freed = 0
    for at in start..start + size {
      invariant saved.sum() + freed == count_unused(is_used) - count_unused(was_used)
      invariant is_released(before[..at], was_used, stays_used, is_used)

      block = before[at]
      if is_used[block] and not stays_used[block] {
        is_used[block] = false
        freed += 1
      }
    }

    saved.push(freed)
    start += size
  }

  prove if every block in after { before.has(block) } { is_used == stays_used }
  saved
}

spec fn count_unused(blocks: [Bool]) -> Int { blocks.count(is_used => not is_used) }

// Whether `now` is `was`, less the blocks in `done` that don't stay in use.
spec fn is_released(done: [Block], was: [Bool], stays: [Bool], now: [Bool]) -> Bool {
  now.size == was.size
    and stays.size == was.size
    and every block in 0..now.size {
      (if now[block] { was[block] }) and (if was[block] and stays[block] { now[block] })
    }
    and every block in done {
      block < now.size and (if now[block] { stays[block] })
    }
}

expect usage([3, 0, 3], 5) == [true, false, false, true, false]
expect count_free([3, 0, 3], 5) == 3
expect free_blocks([3, 0, 3], 5) == [1, 2, 4]

test "a block is recovered once, and only when nobody uses it" {
  sites: List<Size> = [2, 2, 2]
  expect savings(sites, [0, 1, 2, 3, 2, 4], [0, 1, 0, 1, 0, 1], 5) == [0, 2, 1]
  expect savings(sites, [0, 1, 2, 3, 2, 4], [0, 1, 0, 1, 2, 4], 5) == [0, 1, 0]
}
