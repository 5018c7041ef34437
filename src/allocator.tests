import random

test "a file takes the first stretch that still holds it, or else goes after the highest block" {
  // The free blocks are 0, 2-4, 6-7 and 9-10.
  var room = Allocator.new([1, 5, 8], 11)
  for (count, first, block_count) in [
    (2, 2, 11),
    (2, 6, 11),
    (1, 0, 11),
    (3, 9, 12),
    (1, 4, 12),
    (1, 12, 13),
  ] {
    expect room.place(count) == Extent { first: Block(first), count: u32(count) }
    expect room.block_count == block_count
  }
}

test "a volume can grow to one block short of 16 TiB" {
  var room = Allocator.new([1], 3)
  expect room.place(max_blocks - 1) is none and room.block_count == 3
  expect room.place(max_blocks - 2)?.first == 2 and room.block_count == max_blocks
  expect room.place(1)?.first == 0
  expect room.place(1) is none
}

// NOTES.md's rule for where a file is written, followed a block at a time.
fn place_plainly(edit is_used: List<Bool>, count: Size) -> Size {
  var first = (is_used.find_last_where(used => used) else -1) + 1
  for start in reverse 0..=is_used.size - count {
    if not is_used[start..start + count].has(true) { first = start }
  }

  is_used.grow_to(first + count, false)
  for block in first..first + count { is_used[block] = true }
  first
}

test "files are placed as a search of every block would place them" (seed: u32) {
  var rng = random.new(seed)
  fullness = rng.float()
  var is_used = List.filled_by(rng.below(120), _ => rng.chance(fullness))
  map = List.filled_by(is_used.size, block => Block(block)).filter(block => is_used[block])
  var room = Allocator.new(map, is_used.size)
  for _ in 0..40 {
    count = rng.between(1, 6)
    expect room.place(count)?.first == Block(place_plainly(edit is_used, count))
    expect room.block_count == is_used.size
  }
}

test "half a million stretches that are too short don't slow the search" {
  stretches = 500_000
  var room = Allocator.new(List.filled_by(stretches, n => Block(2 * n + 1)), 2 * stretches)
  for n in 0..stretches { expect room.place(2)?.first == Block(2 * (stretches + n)) }
  for n in 0..stretches { expect room.place(1)?.first == Block(2 * n) }
}
