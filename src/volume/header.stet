// A header's format, and where its two copies and its catalog lie.
part of volume

const magic = "RUNMRG01"
const header_size = 44

// On disk these are little-endian, between the magic and a CRC-32C of all that comes before it.
data Header {
  generation: Offset,
  block_count: u32,
  catalog_at: Offset,
  catalog_size: Offset,
  catalog_checksum: u32,
} where catalog_at >= offset_of(block_count)

// The header for a catalog with these bytes.
fn Header.new(generation: Offset, block_count: u32, catalog_at: Offset, encoded: [u8]) -> Header {
  require catalog_at >= offset_of(block_count)

  Header {
    generation,
    block_count,
    catalog_at,
    catalog_size: encoded.size,
    catalog_checksum: crc.crc32c(0, encoded),
  }
}

fn Header.successor(self, block_count: u32, catalog_at: Offset, encoded: [u8]) -> Header {
  require catalog_at >= offset_of(block_count)

  generation = Offset.of(@generation + 1) else fail Fault.bad_header
  Header.new(generation, block_count, catalog_at, encoded)
}

fn Header.catalog_end(self) -> Int { @catalog_at + @catalog_size }

fn Header.offset(self) -> Offset { @generation % 2 * block_size }

fn Header.spare_offset(self) -> Offset { block_size - @offset() }

spec fn Header.is_clear_of(self, start: Int, end: Int) -> Bool {
  (end <= @offset() or start >= @offset() + block_size)
    and (end <= @catalog_at or start >= @catalog_at + @catalog_size)
}

fn Header.encode(self) -> List<u8> {
  var encoded = copy magic.bytes
  encoded.put_le64(u64(@generation))
  encoded.put_le32(@block_count)
  encoded.put_le64(u64(@catalog_at))
  encoded.put_le64(u64(@catalog_size))
  encoded.put_le32(@catalog_checksum)
  encoded.put_le32(crc.crc32c(0, encoded))
  encoded
}

fn decode_header(encoded: [u8]) -> Header? {
  if not encoded.starts_with(magic) { return none }
  if try encoded.le32(40) != crc.crc32c(0, encoded[..40]) { return none }
  block_count = try encoded.le32(16)
  catalog_at = try Offset.of(try encoded.le64(20))
  if catalog_at < offset_of(block_count) { return none }
  Header {
    generation: try Offset.of(try encoded.le64(8)),
    block_count,
    catalog_at,
    catalog_size: try Offset.of(try encoded.le64(28)),
    catalog_checksum: try encoded.le32(36),
  }
}

fn read_header(image: io.File, at: Offset) -> Header? {
  decode_header(try image.read_exact(at, header_size))
}
