// Which blocks are free. A block is free if the map doesn't name it, so nothing can fall out of
// step.
import ./catalog { Block, Span }

// Says of each block whether a file uses it.
pub fn usage(map: [Block], block_count: Size) -> List<Bool> {
  var is_used = List.filled(block_count, false)
  for block in map { is_used[block] = true }
  is_used
}

pub fn count_free(map: [Block], block_count: Size) -> Size {
  usage(map, block_count).count(is_used => not is_used)
}

// Returns the blocks that each site recovers when the map changes. `sites` has their positions. A
// block that several sites let go of counts for the first.
pub fn savings(sites: [Span], before: [Block], after: [Block], block_count: Size) -> List<Int> {
  var is_used = usage(before, block_count), saved = List<Int>()
  stays_used = usage(after, block_count)
  for site in sites {
    var freed = 0
    for at in site.start..site.end {
      block = before[at]
      if is_used[block] and not stays_used[block] {
        is_used[block] = false
        freed += 1
      }
    }

    saved.push(freed)
  }

  saved
}

expect usage([3, 0, 3], 5) == [true, false, false, true, false]
expect count_free([3, 0, 3], 5) == 3

test "a block is recovered once, and only when nobody uses it" {
  sites = [Span { start: 0, end: 2 }, Span { start: 2, end: 4 }, Span { start: 4, end: 6 }]
  expect savings(sites, [0, 1, 2, 3, 2, 4], [0, 1, 0, 1, 0, 1], 5) == [0, 2, 1]
  expect savings(sites, [0, 1, 2, 3, 2, 4], [0, 1, 0, 1, 2, 4], 5) == [0, 1, 0]
}
