// Saves a change, all or nothing.
//
// A merge calls `save_map`, which writes a new catalog beside the live one and then puts a new
// header over the spare, so it takes effect all at once. Last, it makes a new spare.
//
// An update or a removal calls `save_sites`, which does the same, after it has written any new
// files to free blocks. If the volume grows over the live catalog, a copy of that is first made
// live further on.
part of volume

// Replaces just the map, durably. It writes no block.
pub fn Volume.save_map(edit self, map: [Block]) {
  proved require map.size == @catalog.map.size
    and every block in map { block < @catalog.block_count }

  // What it writes reads back as the same files with this map.
  claim if succeeds { publish returned _ }
  claim before publish(_, written, encoded) {
    if catalog.decode(encoded, written.block_count) returns read_back {
      read_back == Catalog { ..old @catalog, map }
    }
  }

  // It neither overwrites a block nor cuts one off.
  claim before io.File.write_at(_, at, bytes) {
    at + bytes.size <= first_block_at or at >= offset_of(old @header.block_count)
  }

  claim before io.File.resize(_, size) { size >= offset_of(old @header.block_count) }

  // It leaves the live catalog whole, for a crash to fall back on, and the live header too until a
  // new one has been synced.
  claim before io.File.write_at(_, at, bytes) {
    (old @header).is_clear_of(at, at + bytes.size)
      or (save_header returned _ and at + bytes.size <= first_block_at)
  }

  claim before io.File.resize(_, size) { size >= old @header.catalog_at + old @header.catalog_size }
  claim never uses files except [io.File.write_at, io.File.resize, io.File.sync]

  @catalog.map = copy map
  encoded = @catalog.encode()
  catalog_at = @header.place_for_catalog(@header.block_count, encoded.size)
  header = @header.successor(@header.block_count, catalog_at, encoded)
  cut_off_leftovers(@image, @header)
  publish(@image, header, encoded)
  @header = header
}

// Replaces the whole catalog, durably. `fill` passes on the bytes of each block that `next` adds to
// those in use, in pieces of whole blocks, each with the number of its first.
//
// The image gets all of its new blocks before any header changes. So a full disk can have that
// back, and no header is ever saved beyond space whose sync might yet fail.
pub fn Volume.save_sites<E>(
  edit self,
  take next: Catalog,
  fill: fn(fn(Block, [u8]) fails io.Error) fails E | io.Error,
) {
  proved require next.is_sound() and next.block_count >= @catalog.block_count

  claim if succeeds { @catalog == old next }

  // It only writes where nothing is live, and never cuts off a block or the live catalog.
  claim never uses files except [Volume.write_unused, make_live, io.File.resize, fill]
  claim before io.File.resize(_, size) {
    size >= old @header.catalog_end() and make_live never called
  } except [fill]

  // Each header that it makes is for a catalog that reads back as the old one or the new one.
  claim before Header.successor(_, block_count, _, encoded) {
    if catalog.decode(encoded, block_count) returns read_back {
      read_back == old @catalog or read_back == old next
    }
  } except [fill]

  encoded = next.encode()
  catalog_at = @header.place_for_catalog(u32(next.block_count), encoded.size)
  var new_blocks = NewBlocks { is_used: space.usage(@catalog.map, next.block_count) }
  var moved: Header? = none
  cut_off_leftovers(@image, @header)
  {
    fill((first, bytes) => @write_free_blocks(first, bytes, edit new_blocks))
    @write_unused(catalog_at, encoded)
    if not new_blocks.held.is_empty() { moved = @copy_catalog(catalog_at + encoded.size) }
  } catch e {
    cut_off_leftovers(@image, @header) catch _ {}  // The first failure is the one to report.
    fail e
  }

  if moved is some(header) {
    make_live(@image, header)
    @header = header
    for write in new_blocks.held { @write_unused(write.at, write.bytes) }
  }

  header = @header.successor(u32(next.block_count), catalog_at, encoded)
  make_live(@image, header)
  (@header, @catalog) = (header, next)
}

// The blocks of a change that's being written. `is_used` is by the live catalog.
type NewBlocks { is_used: List<Bool>, held: List<HeldWrite> = [] }
  claim every write in @held {
    is_on_free_blocks(@is_used, write.at, write.at + write.bytes.size)
  }

// Bytes that can't be written until the live catalog is out of their way.
data HeldWrite { at: Offset, bytes: List<u8> }

spec fn is_on_free_blocks(is_used: [Bool], start: Int, end: Int) -> Bool {
  first_block_at <= start
    and end <= first_block_at + is_used.size * block_size
    and every block, is_taken in is_used { not is_taken or misses_block(block, start, end) }
}

spec fn misses_block(block: Int, start: Int, end: Int) -> Bool {
  end <= first_block_at + block * block_size or start >= first_block_at + (block + 1) * block_size
}

// Holds back the part that would land on the live catalog, which is never more than its size.
fn Volume.write_free_blocks(self, first: Block, bytes: [u8], edit new_blocks: NewBlocks) {
  require bytes.size % block_size == 0
  proved require every block in @catalog.map {
    block < new_blocks.is_used.size and new_blocks.is_used[block]
  }

  claim new_blocks.is_used == old new_blocks.is_used

  if new_blocks.is_used[first..first + bytes.size / block_size].has(true) {
    panic("the update would overwrite a block that's in use, so nothing was saved")
  }

  at = offset_of(first)
  start = (@header.catalog_at - at).clamp(0, bytes.size)
  end = (@header.catalog_end().round_up(block_size) - at).clamp(0, bytes.size)
  if start > 0 { @write_unused(at, bytes[..start]) }
  if start < end {
    new_blocks.held.push(HeldWrite { at: at + start, bytes: copy bytes[start..end] })
  }

  if end < bytes.size { @write_unused(at + end, bytes[end..]) }
}

fn Volume.write_unused(self, at: Offset, bytes: [u8]) {
  proved require @header.is_clear_of(at, at + bytes.size) and at >= first_block_at
  proved require every block in @catalog.map { misses_block(block, at, at + bytes.size) }

  @image.write_at(at, bytes)
}

// Writes the live catalog again beyond this offset, and returns the header that would switch to it.
fn Volume.copy_catalog(self, beyond: Int) -> Header {
  claim if succeeds {
    result.block_count == @header.block_count and result.catalog_at >= beyond
  }

  encoded = @catalog.encode()
  at = max(beyond, @header.catalog_end()).round_up(block_size)
  @write_unused(at, encoded)
  @header.successor(@header.block_count, at, encoded)
}

// A new catalog goes between its blocks and the live one if it fits there, and otherwise after
// both. It starts on a block's edge, so that a torn write can't reach the live one.
fn Header.place_for_catalog(self, block_count: u32, size: Size) -> Offset {
  claim result >= offset_of(block_count)
  claim result + size <= @catalog_at or result >= @catalog_at + @catalog_size

  blocks_end = offset_of(block_count)
  if blocks_end + size <= @catalog_at { return blocks_end }
  max(blocks_end, @catalog_end()).round_up(block_size)
}

// Space that was added before a failed sync can stay unsaved even if it's written again.
fn cut_off_leftovers(image: io.File, live: Header) { image.resize(live.catalog_end()) }

// Writes a catalog and then the header that points to it, so that a crash can't leave a header
// without its catalog.
fn publish(image: io.File, header: Header, encoded_catalog: [u8]) {
  claim before save_header(_, _, _) { io.File.sync returned _ }

  image.write_at(header.catalog_at, encoded_catalog)
  make_live(image, header)
}

// All that the header points to has been written, but perhaps not synced.
fn make_live(image: io.File, header: Header) {
  image.sync()
  save_header(image, header, header.offset())
  save_header(image, header, header.spare_offset())
}

fn save_header(image: io.File, header: Header, at: Offset) {
  claim if succeeds { io.File.sync returned _ }
  claim before io.File.sync(_) { io.File.write_at returned _ }

  image.write_at(at, header.encode())
  image.sync()
}
