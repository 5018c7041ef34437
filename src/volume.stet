// The image file that simulates a volume:
//
//   4 KiB     header 0
//   4 KiB     header 1
//   n x 4 KiB the blocks
//   the rest  the catalog, wherever the header says
//
// The sound header with the higher generation is the live one. Generations take turns with the two
// slots, and the other slot holds a spare copy. A merge writes a new catalog beside the live one
// and then puts a new header over the spare, so it takes effect all at once. Last, it makes a new
// spare. It never writes to a block.
//
// An update does the same, after it has written its files to free blocks. If the volume grows over
// the live catalog, a copy of that is first made live further on.
//
// A power cut may garble whatever is being written, so a slot is only written while the other has a
// header to fall back on.
part volume/header, volume/reading, volume/wiping

import crc
import file_changes
import io
import system
import ./catalog { Block, Catalog, block_size, max_blocks }
import ./space

const first_block_at = 2 * block_size

// The most blocks that are read in one call, so that they're still in the cache when they're used.
pub const blocks_per_read = 64

pub table Fault | message: Str {
  not_a_volume  | "it isn't a volume, or was never finished"
  bad_header    | "its header is damaged"
  bad_catalog   | "its catalog is damaged"
  truncated     | "it has been cut short"
  too_large     | "a volume holds less than 16 TiB"
}

type Offset = Int where 0 <= it <= 1 << 56

fn offset_of(block: u32) -> Offset { first_block_at + Int(block) * block_size }

fn save_header(image: io.File, header: Header, at: Offset) {
  claim if succeeds { io.File.sync returned _ }
  claim before io.File.sync(_) { io.File.write_at returned _ }

  image.write_at(at, header.encode())
  image.sync()
}

// Writes a catalog and then the header that points to it, so that a crash can't leave a header
// without its catalog.
fn publish(image: io.File, header: Header, encoded_catalog: [u8]) {
  claim before save_header(_, _, _) { io.File.sync returned _ }

  image.write_at(header.catalog_at, encoded_catalog)
  make_live(image, header)
}

// All that the header points to has been written, but perhaps not synced.
fn make_live(image: io.File, header: Header) {
  image.sync()
  save_header(image, header, header.offset())
  save_header(image, header, header.spare_offset())
}

// Makes a volume, and fails if the name is taken. `fill` passes on the blocks' bytes, in order, and
// returns the catalog.
pub fn create<E>(path: Path, fill: fn(fn([u8]) fails io.Error) -> Catalog fails E | io.Error) {
  system.private_file_modes()  // It holds every customer's passwords.
  image = io.create_new(path, replacing: none)
  {
    image.lock()
    write_new(image, fill)
    io.sync_parent(path)
  } catch e {
    io.remove(path)
    fail e
  }
}

fn write_new<E>(image: io.File, fill: fn(fn([u8]) fails io.Error) -> Catalog fails E | io.Error) {
  var made = Catalog { sites: [], map: [], block_count: 0 }
  file_changes.write_from(image, 0, (edit writer) => {
    writer.add([u8(0); first_block_at])
    made = fill(bytes => writer.add(bytes))
  })

  encoded = made.encode()
  block_count = u32(made.block_count)
  header = Header.new(0, block_count, offset_of(block_count), encoded)
  publish(image, header, encoded)
}

// An open volume, which is locked until it's dropped.
pub type Volume { image: io.File, header: Header, pub readonly catalog: Catalog }
  claim @catalog.is_sound() and @catalog.block_count == @header.block_count

pub fn open_to_read(path: Path) -> Volume {
  image = io.open(path)
  image.lock(shared: true)
  load(image)
}

pub fn open_to_edit(path: Path) -> Volume {
  claim before io.File.write_at(_, at, bytes) { at + bytes.size <= first_block_at }
  claim never uses files except [
    files.read,
    io.open_to_write,
    io.File.lock,
    io.File.write_at,
    io.File.sync,
  ]

  image = io.open_to_write(path, create: false)
  image.lock()
  opened = load(image)
  mend_headers(opened.image, opened.header)
  opened
}

// A run that was killed, or whose sync failed, may have left a header that reads back but isn't on
// the disk. It has to be there before this run relies on it, and a sync alone doesn't retry it.
fn mend_headers(image: io.File, live: Header) {
  // The spare isn't touched until the live header is on the disk. So that's only in doubt if the
  // spare's slot still has an older one.
  is_in_doubt = read_header(image, live.spare_offset()) is some(spare) and spare != live
  if is_in_doubt or read_header(image, live.offset()) != live {
    save_header(image, live, live.offset())
  }

  save_header(image, live, live.spare_offset())
}

fn load(take image: io.File) -> Volume {
  var headers = List<Header>()
  for at in [0, block_size] {
    if read_header(image, at) is some(sound) { headers.push(sound) }
  }

  header = headers.max_by(sound => sound.generation) else fail Fault.not_a_volume
  if header.catalog_end() > image.size() { fail Fault.truncated }
  encoded = image.read_exact(header.catalog_at, header.catalog_size) else fail Fault.truncated
  if crc.crc32c(0, encoded) != header.catalog_checksum { fail Fault.bad_catalog }
  decoded = catalog.decode(encoded, header.block_count) else fail Fault.bad_catalog
  Volume { image, header, catalog: decoded }
}

pub fn Volume.stat(self) -> io.Stat { @image.stat() }

// Replaces just the map, durably. It writes no block.
pub fn Volume.save_map(edit self, map: [Block]) {
  proved require map.size == @catalog.map.size
    and every block in map { block < @catalog.block_count }

  // What it writes reads back as the same files with this map.
  claim if succeeds { publish returned _ }
  claim before publish(_, written, encoded) {
    if catalog.decode(encoded, written.block_count) returns read_back {
      read_back == Catalog { ..old @catalog, map }
    }
  }

  // It neither overwrites a block nor cuts one off.
  claim before io.File.write_at(_, at, bytes) {
    at + bytes.size <= first_block_at or at >= offset_of(old @header.block_count)
  }

  claim before io.File.resize(_, size) { size >= offset_of(old @header.block_count) }

  // It leaves the live catalog whole, for a crash to fall back on, and the live header too until a
  // new one has been synced.
  claim before io.File.write_at(_, at, bytes) {
    (old @header).is_clear_of(at, at + bytes.size)
      or (save_header returned _ and at + bytes.size <= first_block_at)
  }

  claim before io.File.resize(_, size) { size >= old @header.catalog_at + old @header.catalog_size }
  claim never uses files except [io.File.write_at, io.File.resize, io.File.sync]

  @catalog.map = copy map
  encoded = @catalog.encode()
  catalog_at = @header.place_for_catalog(@header.block_count, encoded.size)
  header = @header.successor(@header.block_count, catalog_at, encoded)
  cut_off_leftovers(@image, @header)
  publish(@image, header, encoded)
  @header = header
}

// Bytes that can't be written until the live catalog is out of their way.
data HeldWrite { at: Offset, bytes: List<u8> }

// The blocks of a change that's being written. `is_used` is by the live catalog.
type NewBlocks { is_used: List<Bool>, held: List<HeldWrite> = [] }
  claim every write in @held {
    is_on_free_blocks(@is_used, write.at, write.at + write.bytes.size)
  }

spec fn is_on_free_blocks(is_used: [Bool], start: Int, end: Int) -> Bool {
  first_block_at <= start
    and end <= first_block_at + is_used.size * block_size
    and every block, is_taken in is_used { not is_taken or misses_block(block, start, end) }
}

spec fn misses_block(block: Int, start: Int, end: Int) -> Bool {
  end <= first_block_at + block * block_size or start >= first_block_at + (block + 1) * block_size
}

// Replaces the whole catalog, durably. `fill` passes on the bytes of each block that `next` adds to
// those in use, in pieces of whole blocks, each with the number of its first.
//
// The image gets all of its new blocks before any header changes. So a full disk can have that
// back, and no header is ever saved beyond space whose sync might yet fail.
pub fn Volume.save_sites<E>(
  edit self,
  take next: Catalog,
  fill: fn(fn(Block, [u8]) fails io.Error) fails E | io.Error,
) {
  proved require next.is_sound() and next.block_count >= @catalog.block_count

  claim if succeeds { @catalog == old next }

  // It only writes where nothing is live, and never cuts off a block or the live catalog.
  claim never uses files except [Volume.write_unused, make_live, io.File.resize, fill]
  claim before io.File.resize(_, size) {
    size >= old @header.catalog_end() and make_live never called
  } except [fill]

  // Each header that it makes is for a catalog that reads back as the old one or the new one.
  claim before Header.successor(_, block_count, _, encoded) {
    if catalog.decode(encoded, block_count) returns read_back {
      read_back == old @catalog or read_back == old next
    }
  } except [fill]

  encoded = next.encode()
  catalog_at = @header.place_for_catalog(u32(next.block_count), encoded.size)
  var new_blocks = NewBlocks { is_used: space.usage(@catalog.map, next.block_count) }
  var moved: Header? = none
  cut_off_leftovers(@image, @header)
  {
    fill((first, bytes) => @write_free_blocks(first, bytes, edit new_blocks))
    @write_unused(catalog_at, encoded)
    if not new_blocks.held.is_empty() { moved = @copy_catalog(catalog_at + encoded.size) }
  } catch e {
    cut_off_leftovers(@image, @header) catch _ {}  // The first failure is the one to report.
    fail e
  }

  if moved is some(header) {
    make_live(@image, header)
    @header = header
    for write in new_blocks.held { @write_unused(write.at, write.bytes) }
  }

  header = @header.successor(u32(next.block_count), catalog_at, encoded)
  make_live(@image, header)
  (@header, @catalog) = (header, next)
}

fn Volume.write_unused(self, at: Offset, bytes: [u8]) {
  proved require @header.is_clear_of(at, at + bytes.size) and at >= first_block_at
  proved require every block in @catalog.map { misses_block(block, at, at + bytes.size) }

  @image.write_at(at, bytes)
}

// Holds back the part that would land on the live catalog, which is never more than its size.
fn Volume.write_free_blocks(self, first: Block, bytes: [u8], edit new_blocks: NewBlocks) {
  require bytes.size % block_size == 0
  proved require every block in @catalog.map {
    block < new_blocks.is_used.size and new_blocks.is_used[block]
  }

  claim new_blocks.is_used == old new_blocks.is_used

  if new_blocks.is_used[first..first + bytes.size / block_size].has(true) {
    panic("the update would overwrite a block that's in use, so nothing was saved")
  }

  at = offset_of(first)
  start = (@header.catalog_at - at).clamp(0, bytes.size)
  end = (@header.catalog_end().round_up(block_size) - at).clamp(0, bytes.size)
  if start > 0 { @write_unused(at, bytes[..start]) }
  if start < end {
    new_blocks.held.push(HeldWrite { at: at + start, bytes: copy bytes[start..end] })
  }

  if end < bytes.size { @write_unused(at + end, bytes[end..]) }
}

// Writes the live catalog again beyond this offset, and returns the header that would switch to it.
fn Volume.copy_catalog(self, beyond: Int) -> Header {
  claim if succeeds {
    result.block_count == @header.block_count and result.catalog_at >= beyond
  }

  encoded = @catalog.encode()
  at = max(beyond, @header.catalog_end()).round_up(block_size)
  @write_unused(at, encoded)
  @header.successor(@header.block_count, at, encoded)
}

// Space that was added before a failed sync can stay unsaved even if it's written again.
fn cut_off_leftovers(image: io.File, live: Header) { image.resize(live.catalog_end()) }

// A new catalog goes between its blocks and the live one if it fits there, and otherwise after
// both. It starts on a block's edge, so that a torn write can't reach the live one.
fn Header.place_for_catalog(self, block_count: u32, size: Size) -> Offset {
  claim result >= offset_of(block_count)
  claim result + size <= @catalog_at or result >= @catalog_at + @catalog_size

  blocks_end = offset_of(block_count)
  if blocks_end + size <= @catalog_at { return blocks_end }
  max(blocks_end, @catalog_end()).round_up(block_size)
}
