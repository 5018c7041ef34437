// The image file that simulates a volume:
//
//   4 KiB     header 0
//   4 KiB     header 1
//   n x 4 KiB the blocks
//   the rest  the catalog, wherever the header says
//
// The sound header with the higher generation is the live one. Generations take turns with the two
// slots, and the other slot holds a spare copy. A power cut may garble whatever is being written,
// so a slot is only written while the other has a header to fall back on.
//
// This file creates and opens a volume. Its parts do the rest.
part volume/header, volume/reading, volume/saving, volume/wiping

import crc
import file_changes
import io
import system
import ./catalog { Block, Catalog, block_size, max_blocks }
import ./space

const first_block_at = 2 * block_size

// The most blocks that are read in one call, so that they're still in the cache when they're used.
pub const blocks_per_read = 64

pub table Fault | message: Str {
  not_a_volume  | "it isn't a volume, or was never finished"
  bad_header    | "its header is damaged"
  bad_catalog   | "its catalog is damaged"
  truncated     | "it has been cut short"
  too_large     | "a volume holds less than 16 TiB"
}

type Offset = Int where 0 <= it <= 1 << 56

fn offset_of(block: u32) -> Offset { first_block_at + Int(block) * block_size }

// An open volume, which is locked until it's dropped.
pub type Volume { image: io.File, header: Header, pub readonly catalog: Catalog }
  claim @catalog.is_sound() and @catalog.block_count == @header.block_count

pub fn Volume.stat(self) -> io.Stat { @image.stat() }

// Makes a volume, and fails if the name is taken. `fill` passes on the blocks' bytes, in order, and
// returns the catalog.
pub fn create<E>(path: Path, fill: fn(fn([u8]) fails io.Error) -> Catalog fails E | io.Error) {
  system.private_file_modes()  // It holds every customer's passwords.
  image = io.create_new(path, replacing: none)
  {
    image.lock()
    write_new(image, fill)
    io.sync_parent(path)
  } catch e {
    io.remove(path)
    fail e
  }
}

fn write_new<E>(image: io.File, fill: fn(fn([u8]) fails io.Error) -> Catalog fails E | io.Error) {
  var made = Catalog { sites: [], map: [], block_count: 0 }
  file_changes.write_from(image, 0, (edit writer) => {
    writer.add([u8(0); first_block_at])
    made = fill(bytes => writer.add(bytes))
  })

  encoded = made.encode()
  block_count = u32(made.block_count)
  header = Header.new(0, block_count, offset_of(block_count), encoded)
  publish(image, header, encoded)
}

pub fn open_to_read(path: Path) -> Volume {
  image = io.open(path)
  image.lock(shared: true)
  load(image)
}

pub fn open_to_edit(path: Path) -> Volume {
  claim before io.File.write_at(_, at, bytes) { at + bytes.size <= first_block_at }
  claim never uses files except [
    files.read,
    io.open_to_write,
    io.File.lock,
    io.File.write_at,
    io.File.sync,
  ]

  image = io.open_to_write(path, create: false)
  image.lock()
  opened = load(image)
  mend_headers(opened.image, opened.header)
  opened
}

// A run that was killed, or whose sync failed, may have left a header that reads back but isn't on
// the disk. It has to be there before this run relies on it, and a sync alone doesn't retry it.
fn mend_headers(image: io.File, live: Header) {
  // The spare isn't touched until the live header is on the disk. So that's only in doubt if the
  // spare's slot still has an older one.
  is_in_doubt = read_header(image, live.spare_offset()) is some(spare) and spare != live
  if is_in_doubt or read_header(image, live.offset()) != live {
    save_header(image, live, live.offset())
  }

  save_header(image, live, live.spare_offset())
}

fn load(take image: io.File) -> Volume {
  var headers = List<Header>()
  for at in [0, block_size] {
    if read_header(image, at) is some(sound) { headers.push(sound) }
  }

  header = headers.max_by(sound => sound.generation) else fail Fault.not_a_volume
  if header.catalog_end() > image.size() { fail Fault.truncated }
  encoded = image.read_exact(header.catalog_at, header.catalog_size) else fail Fault.truncated
  if crc.crc32c(0, encoded) != header.catalog_checksum { fail Fault.bad_catalog }
  decoded = catalog.decode(encoded, header.block_count) else fail Fault.bad_catalog
  Volume { image, header, catalog: decoded }
}
