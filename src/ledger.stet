// A map that keeps exact counts of its free blocks and its extents as it's changed. Counting them
// afresh after each run would take a pass over the whole volume.
import ./catalog { Block, PlacedFile, extent_total, follows, starts_extent, starts_file }
import ./space { free_total }

pub type Ledger {
  pub readonly map: List<Block>,
  pub readonly free: Int,
  pub readonly extents: Int,
  pub readonly files: ProofOnly<List<PlacedFile>>,
  users: List<u32>,      // by block, the number of positions that point at it
  is_first: List<Bool>,  // by position, whether a file starts there
}
  claim @free == free_total(@map, @users.size) and @extents == extent_total(@files, @map)
  claim every block, count in @users { count == @map.count(used => used == block) }
  claim @is_first.size == @map.size
    and every at, is_first in @is_first { is_first == starts_file(@files, at) }
  claim every method {
    @files == old @files and @block_count() == (old self).block_count()
  }

pub spec fn Ledger.block_count(self) -> Int { @users.size }

pub fn Ledger.new(files: [PlacedFile], take map: List<Block>, block_count: Size) -> Ledger {
  claim result.map == map and result.files == files and result.block_count() == block_count

  var users = List.filled(block_count, u32(0))
  for block in map { users[block] += 1 }

  Ledger {
    free: space.count_free(map, block_count),
    extents: catalog.volume_extent_count(files, map),
    files: proof_only(files),
    users,
    is_first: catalog.first_positions(files, map.size),
    map,
  }
}

// Points the positions from `start` at these blocks.
pub fn Ledger.paste(edit self, start: Size, blocks: [Block]) {
  require start + blocks.size <= @map.size
  claim @map == (old @map)[..start] + blocks + (old @map)[start + blocks.size..]

  for offset, block in blocks { @point(start + offset, block) }
}

fn Ledger.point(edit self, at: Size, block: Block) {
  require at < @map.size
  claim @map == (old @map).with_item_at(at, block)

  was = @map[at]
  if was == block { return }
  spec before = @map
  @extents -= extents_around(@map, @is_first, at)
  @map[at] = block
  @extents += extents_around(@map, @is_first, at)

  @users[was] -= 1
  @free += Int(@users[was] == 0) - Int(@users[block] == 0)
  @users[block] += 1
  proof extents_change_nearby(@files, before, at, block)
  proof free_changes_by_two_blocks(before, at, block, @users.size)
}

// Counts the extents that start at this position or the next. No others depend on its block.
fn extents_around(map: [Block], is_first: [Bool], at: Size) -> Int {
  starts_here = at == 0 or is_first[at] or not follows(map[at - 1], map[at])
  starts_next = at + 1 < map.size and (is_first[at + 1] or not follows(map[at], map[at + 1]))
  Int(starts_here) + Int(starts_next)
}

spec fn starts_around(files: [PlacedFile], map: [Block], at: Int) -> Int {
  Int(starts_extent(files, map, at)) + Int(at + 1 < map.size and starts_extent(files, map, at + 1))
}

proof fn extents_change_nearby(files: [PlacedFile], map: [Block], at: Size, block: Block) {
  require at < map.size
  claim extent_total(files, map.with_item_at(at, block))
      - starts_around(files, map.with_item_at(at, block), at)
    == extent_total(files, map) - starts_around(files, map, at)

  after = map.with_item_at(at, block)
  counts_differ_at_two(
    map.size,
    at,
    at + 1,
    each => starts_extent(files, map, each),
    each => starts_extent(files, after, each),
  )
}

proof fn free_changes_by_two_blocks(map: [Block], at: Size, block: Block, block_count: Int) {
  require at < map.size, map[at] != block, map[at] < block_count, block < block_count
  claim free_total(map.with_item_at(at, block), block_count) - free_total(map, block_count)
    == Int(not map.with_item_at(at, block).has(map[at])) - Int(not map.has(block))

  after = map.with_item_at(at, block)
  counts_differ_at_two(
    block_count,
    map[at],
    block,
    each => space.is_free(map, each),
    each => space.is_free(after, each),
  )
}

proof fn counts_differ_at_two(size: Int, a: Int, b: Int, f: fn(Int) -> Bool, g: fn(Int) -> Bool) {
  require a != b, every n in 0..size { n == a or n == b or f(n) == g(n) }
  claim range_list(0, size).count(f) - Int(0 <= a < size and f(a)) - Int(0 <= b < size and f(b))
    == range_list(0, size).count(g) - Int(0 <= a < size and g(a)) - Int(0 <= b < size and g(b))
  decreases size

  if size > 0 { counts_differ_at_two(size - 1, a, b, f, g) }
}
