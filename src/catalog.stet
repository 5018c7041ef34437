// What a volume holds: its sites, their files, and the map that says where each file's blocks are.
//
// The files are laid end to end, in order, each rounded up to whole blocks. A *position* counts
// blocks along that line, and the map gives the volume's block for each position. Merging only ever
// changes the map.
import bytes { Bytes }

pub const block_size = 4096

// Blocks and positions are numbered in 32 bits, which leaves one number over to mean "none".
pub const max_blocks = 0xffff_ffff
pub const no_block: Block = 0xffff_ffff

pub type Block = u32
pub type FileSize = Int where 0 <= it <= max_blocks * block_size

pub data File { path: Text, size: FileSize }
pub data Site { name: Text, files: List<File> }
pub data Catalog { sites: List<Site>, map: List<Block>, block_count: Size }

// The positions of one file.
pub data Span { start: Size, end: Size } where start <= end

pub data PlacedFile { size: FileSize, span: Span }

// Blocks that lie side by side on the volume, and so can be read in one go.
pub data Extent { first: Block, count: u32 }

pub fn Span.size(self) -> Size { @end - @start }

pub fn Span.of(self, map: [Block]) -> [Block] { map[@start..@end] }

pub fn File.block_count(self) -> Size { @size.ceil_div(block_size) }

pub fn Site.block_count(self) -> Size { @files.sum(file => file.block_count()) }

pub fn Catalog.each_file<E>(self, visit: fn(Site, File, Span) fails E) fails E {
  var start = 0
  for site in @sites {
    for file in site.files {
      end = start + file.block_count()
      visit(site, file, Span { start, end })
      start = end
    }
  }
}

// Every site's files, in order, without their names.
pub fn lay_out(sites: [Site]) -> List<PlacedFile> {
  claim result.map(file => file.size) == sites.flat_map(site => site.file_sizes())
  claim is_end_to_end(result)

  var placed = List<PlacedFile>(), start = 0
  sizes = sites.flat_map(site => site.file_sizes())
  placed.reserve(sizes.size)
  for n, size in sizes {
    invariant placed.map(file => file.size) == sizes[..n]
    invariant is_end_to_end(placed) and start == start_of(placed, n)

    end = start + size.ceil_div(block_size)
    placed.push(PlacedFile { size, span: Span { start, end } })
    start = end
  }

  placed
}

fn Site.file_sizes(self) -> List<FileSize> { @files.map(file => file.size) }

// Whether each file starts where the last one ends, and has just enough blocks for its bytes.
pub spec fn is_end_to_end(files: [PlacedFile]) -> Bool {
  every n, file in files {
    file.span.start == start_of(files, n)
      and 0 <= file.span.size() * block_size - file.size < block_size
  }
}

pub spec fn start_of(files: [PlacedFile], n: Int) -> Int {
  if 0 < n <= files.size { files[n - 1].span.end } else { 0 }
}

// The number of separate reads that it takes to read every file, which measures fragmentation.
pub fn extent_count(files: [PlacedFile], map: [Block]) -> Size {
  claim result == extent_total(files, map)

  is_first = first_positions(files, map.size)
  var count = 0
  for at in 0..map.size {
    invariant count == range_list(0, at).count(each => starts_extent(files, map, each))

    count += Int(at == 0 or is_first[at] or not follows(map[at - 1], map[at]))
  }

  count
}

pub spec fn extent_total(files: [PlacedFile], map: [Block]) -> Int {
  range_list(0, map.size).count(at => starts_extent(files, map, at))
}

// An extent starts with each file, and wherever a block isn't the one after the last.
pub spec fn starts_extent(files: [PlacedFile], map: [Block], at: Int) -> Bool {
  not 0 < at < map.size or starts_file(files, at) or map[at] != map[at - 1] + 1
}

pub spec fn starts_file(files: [PlacedFile], at: Int) -> Bool {
  any file in files { file.span.start == at }
}

// Says of each position whether a file starts there.
pub fn first_positions(files: [PlacedFile], position_count: Size) -> List<Bool> {
  claim result.size == position_count
  claim every at, is_first in result { is_first == starts_file(files, at) }

  var is_first = List.filled(position_count, false)
  for file in files {
    // An empty file at the very end has no position.
    if file.span.start < position_count { is_first[file.span.start] = true }
  }

  is_first
}

pub fn extents(blocks: [Block]) -> List<Extent> {
  var found = List<Extent>(), start = 0
  for end in 1..=blocks.size {
    if end < blocks.size and follows(blocks[end - 1], blocks[end]) { continue }
    found.push(Extent { first: blocks[start], count: u32(end - start) })
    start = end
  }

  found
}

pub fn count_extents(blocks: [Block]) -> Size {
  claim result == extent_total([], blocks)

  var count = min(blocks.size, 1)
  for at in 1..blocks.size {
    invariant count
      == range_list(0, min(at, blocks.size)).count(each => starts_extent([], blocks, each))

    count += Int(not follows(blocks[at - 1], blocks[at]))
  }

  count
}

pub fn follows(previous: Block, next: Block) -> Bool { Int(previous) + 1 == Int(next) }

// A catalog as it's saved, with its map shortened to extents.
data Saved { sites: List<Site>, extents: List<Extent> }
Saved is Bytes { is_saved = true }

pub fn Catalog.encode(self) -> List<u8> {
  bytes.encode(Saved { sites: @sites, extents: extents(@map) })
}

// Returns none unless the map has a block of the volume for each position, and no more.
pub fn decode(encoded: [u8], block_count: Size) -> Catalog? {
  Saved { sites, extents: saved_extents } = try bytes.try_decode<Saved>(encoded)
  positions = sites.sum(site => site.block_count())
  if positions > max_blocks or block_count > max_blocks { return none }
  if saved_extents.sum(extent => Int(extent.count)) != positions { return none }

  var map = List<Block>()
  map.reserve(positions)
  for extent in saved_extents {
    end = Int(extent.first) + Int(extent.count)
    if end > block_count { return none }
    for block in Int(extent.first)..end { map.push(u32(block)) }
  }

  Catalog { sites, map, block_count }
}
