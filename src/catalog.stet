// What a volume holds: its sites, their files, and the map that says where each file's blocks are.
//
// The files are laid end to end, in order, each rounded up to whole blocks. A *position* counts
// blocks along that line, and the map gives the volume's block for each position. Merging only ever
// changes the map.
import bytes { Bytes }

pub const block_size = 4096

// Blocks and positions are numbered in 32 bits, which leaves one number over to mean "none".
pub const max_blocks = 0xffff_ffff
pub const no_block: Block = 0xffff_ffff

pub type Block = u32
pub type FileSize = Int where 0 <= it <= max_blocks * block_size

pub data File { path: Text, size: FileSize }
pub data Site { name: Text, files: List<File> }
pub data Catalog { sites: List<Site>, map: List<Block>, block_count: Size }

// A site, and its part of the map.
pub data StoredSite { site: Site, blocks: List<Block> } where blocks.size == site.block_count()

// The positions of one file.
pub data Span { start: Size, end: Size } where start <= end

pub data PlacedFile { size: FileSize, span: Span }

// Blocks that lie side by side on the volume, and so can be read in one go.
pub data Extent { first: Block, count: u32 }

pub fn Span.size(self) -> Size { @end - @start }

pub fn Span.of(self, map: [Block]) -> [Block] { map[@start..@end] }

pub fn File.block_count(self) -> Size { @size.ceil_div(block_size) }

pub fn Site.block_count(self) -> Size { @files.sum(file => file.block_count()) }

pub fn Catalog.each_file<E>(self, visit: fn(Site, File, Span) fails E) fails E {
  var start = 0
  for site in @sites {
    for file in site.files {
      end = start + file.block_count()
      visit(site, file, Span { start, end })
      start = end
    }
  }
}

pub fn Catalog.split(self) -> List<StoredSite> {
  claim @is_made_of(result)

  var stored = List<StoredSite>(), start = 0
  for n, site in @sites {
    invariant stored.size == n and start == position_total(@sites[..n])
    invariant every k, done in stored { done.site == @sites[k] and done.blocks == @blocks_of(k) }

    end = start + site.block_count()
    stored.push(StoredSite { site, blocks: copy @map[start..end] })
    start = end
  }

  stored
}

// Returns none if there are more blocks or positions than a volume can number.
pub fn join(stored: [StoredSite], block_count: Size) -> Catalog? {
  require every each in stored { each.blocks.all(block => block < block_count) }
  claim if result is some(joined) {
    joined.is_sound() and joined.is_made_of(stored) and joined.block_count == block_count
  }

  var joined = Catalog { sites: [], map: [], block_count }
  for n, each in stored {
    invariant joined.map.size == position_total(joined.sites) and joined.is_made_of(stored[..n])
    invariant joined.block_count == block_count
      and every block in joined.map { block < block_count }

    joined.sites.push(each.site)
    joined.map.extend(each.blocks)
  }

  if joined.map.size > max_blocks or block_count > max_blocks { return none }
  joined
}

pub spec fn Catalog.is_made_of(self, stored: [StoredSite]) -> Bool {
  stored.size == @sites.size
    and every n, each in stored { each.site == @sites[n] and each.blocks == @blocks_of(n) }
}

// The part of the map that belongs to the nth site.
pub spec fn Catalog.blocks_of(self, n: Int) -> [Block] {
  if not 0 <= n < @sites.size { return [] }
  (start, end) = (position_total(@sites[..n]), position_total(@sites[..n + 1]))
  if 0 <= start <= end <= @map.size { @map[start..end] } else { [] }
}

// Every site's files, in order, without their names.
pub fn lay_out(sites: [Site]) -> List<PlacedFile> {
  claim result.map(file => file.size) == sites.flat_map(site => site.file_sizes())
  claim is_end_to_end(result)

  var placed = List<PlacedFile>(), start = 0
  sizes = sites.flat_map(site => site.file_sizes())
  placed.reserve(sizes.size)
  for n, size in sizes {
    invariant placed.map(file => file.size) == sizes[..n]
    invariant is_end_to_end(placed) and start == start_of(placed, n)

    end = start + size.ceil_div(block_size)
    placed.push(PlacedFile { size, span: Span { start, end } })
    start = end
  }

  placed
}

fn Site.file_sizes(self) -> List<FileSize> { @files.map(file => file.size) }

// Whether each file starts where the last one ends, and has just enough blocks for its bytes.
pub spec fn is_end_to_end(files: [PlacedFile]) -> Bool {
  every n, file in files {
    file.span.start == start_of(files, n)
      and 0 <= file.span.size() * block_size - file.size < block_size
  }
}

pub spec fn start_of(files: [PlacedFile], n: Int) -> Int {
  if 0 < n <= files.size { files[n - 1].span.end } else { 0 }
}

// Returns the number of the file that has this position.
pub fn file_at(files: [PlacedFile], at: Size) -> Size {
  files.partition_point(file => file.span.end <= at)
}

// The number of separate reads that it takes to read every file, which measures fragmentation.
pub fn volume_extent_count(files: [PlacedFile], map: [Block]) -> Size {
  claim result == extent_total(files, map)

  is_first = first_positions(files, map.size)
  var count = 0
  for at in 0..map.size {
    count += Int(at == 0 or is_first[at] or not follows(map[at - 1], map[at]))
  }

  count
}

pub spec fn extent_total(files: [PlacedFile], map: [Block]) -> Int {
  range_list(0, map.size).count(at => starts_extent(files, map, at))
}

// An extent starts with each file, and wherever a block isn't the one after the last.
pub spec fn starts_extent(files: [PlacedFile], map: [Block], at: Int) -> Bool {
  not 0 < at < map.size or starts_file(files, at) or map[at] != map[at - 1] + 1
}

pub spec fn starts_file(files: [PlacedFile], at: Int) -> Bool {
  any file in files { file.span.start == at }
}

// Says of each position whether a file starts there.
pub fn first_positions(files: [PlacedFile], position_count: Size) -> List<Bool> {
  claim result.size == position_count
  claim every at, is_first in result { is_first == starts_file(files, at) }

  var is_first = List.filled(position_count, false)
  for file in files {
    // An empty file at the very end has no position.
    if file.span.start < position_count { is_first[file.span.start] = true }
  }

  is_first
}

pub fn extents(blocks: [Block]) -> List<Extent> {
  claim blocks_in(result) == blocks and every extent in result { extent.count > 0 }

  var found = List<Extent>(), start = 0
  for end in 1..=blocks.size {
    invariant start < end and blocks_in(found) == blocks[..start]
    invariant every at in start..min(end, blocks.size) { blocks[at] == blocks[start] + at - start }

    if end < blocks.size and follows(blocks[end - 1], blocks[end]) { continue }
    found.push(Extent { first: blocks[start], count: u32(end - start) })
    start = end
  }

  found
}

pub spec fn blocks_in(listed: [Extent]) -> [Int] {
  claim result.size == listed.sum(extent => Int(extent.count))
  claim every extent in listed {
    extent.count == 0 or result.has(extent.first + extent.count - 1)
  }

  last = listed.last() else return []
  blocks_in(listed[..listed.size - 1]) + range_list(last.first, last.first + last.count)
}

pub spec fn Extent.has(self, block: Int) -> Bool { @first <= block < @first + @count }

pub proof fn extents_hold(listed: [Extent], block: Int) {
  claim blocks_in(listed).has(block) == any extent in listed { extent.has(block) }

  last = listed.last() else return
  extents_hold(listed[..listed.size - 1], block)
  prove if last.has(block) {
    range_list(last.first, last.first + last.count)[block - last.first] == block
  }
}

// Counts the extents of one file, or of a stretch of one.
pub fn file_extent_count(blocks: [Block]) -> Size {
  claim result == extent_total([], blocks)

  var count = min(blocks.size, 1)
  for at in 1..blocks.size { count += Int(not follows(blocks[at - 1], blocks[at])) }
  count
}

pub fn follows(previous: Block, next: Block) -> Bool { Int(previous) + 1 == Int(next) }

// A catalog as it's saved, with its map shortened to extents.
data Saved { sites: List<Site>, extents: List<Extent> }
Saved is Bytes { is_saved = true }

pub fn Catalog.encode(self) -> List<u8> {
  claim if @is_sound() {
    if decode(result, @block_count) returns read_back { read_back == self }
  }

  bytes.encode(Saved { sites: @sites, extents: extents(@map) })
}

// Whether the map has a block of the volume for each position, and no more.
pub spec fn Catalog.is_sound(self) -> Bool { fits(@sites, @map, @block_count) }

spec fn position_total(sites: [Site]) -> Int {
  sites.sum(site => site.files.sum(file => file.size.ceil_div(block_size)))
}

spec fn fits(sites: [Site], map: [Int], block_count: Int) -> Bool {
  map.size == position_total(sites)
    and map.size <= max_blocks
    and block_count <= max_blocks
    and every block in map { block < block_count }
}

// Returns none if there are more than a volume can number.
fn count_positions(sites: [Site]) -> Size? {
  claim never panics
  claim result == if position_total(sites) <= max_blocks { position_total(sites) } else { none }

  var positions: Size = 0
  for n, site in sites {
    invariant positions == position_total(sites[..n]) and positions <= max_blocks

    more = site.files.sum(file => i128(file.block_count()))
    if more > max_blocks - positions { return none }
    positions += Int(more)
  }

  positions
}

// Returns none unless the catalog is sound.
pub fn decode(encoded: [u8], block_count: Size) -> Catalog? {
  claim never panics
  claim if result is some(decoded) { decoded.is_sound() and decoded.block_count == block_count }
  claim if bytes.try_decode<Saved>(encoded) is some(saved) {
    if fits(saved.sites, blocks_in(saved.extents), block_count)
        and every extent in saved.extents { extent.count > 0 } {
      result is some(decoded)
        and decoded.sites == saved.sites
        and decoded.map == blocks_in(saved.extents)
    }
  }

  Saved { sites, extents: saved_extents } = try bytes.try_decode<Saved>(encoded)
  positions = try count_positions(sites)
  if block_count > max_blocks { return none }
  if saved_extents.sum(extent => i128(extent.count)) != positions { return none }

  var map = List<Block>()
  map.reserve(positions)
  for n, extent in saved_extents {
    invariant map == blocks_in(saved_extents[..n])

    end = Int(extent.first) + Int(extent.count)
    if end > block_count { return none }
    for block in Int(extent.first)..end { map.push(u32(block)) }
  }

  Catalog { sites, map, block_count }
}
