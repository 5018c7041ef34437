// Which blocks are free. A block is free if the map doesn't name it, so nothing can fall out of
// step.
import ./catalog { Block }

// Says of each block whether a file uses it.
pub fn usage(map: [Block], block_count: Size) -> List<Bool> {
  var is_used = List.filled(block_count, false)
  for block in map { is_used[block] = true }
  is_used
}

pub fn count_free(map: [Block], block_count: Size) -> Size {
  usage(map, block_count).count(is_used => not is_used)
}

expect usage([3, 0, 3], 5) == [true, false, false, true, false]
expect count_free([3, 0, 3], 5) == 3
