// Reads blocks and files, and proves that what's read is what the image holds.
part of volume

// Passes on the bytes of a file, a piece at a time.
pub fn Volume.read_file<E>(
  self,
  file: catalog.File,
  span: catalog.Span,
  add: fn([u8]) fails E | io.Error | Fault,
) {
  var left: Int = file.size
  for piece in span.of(@catalog.map).chunks(blocks_per_read) {
    bytes = @read_blocks(piece)
    add(bytes.first_items(left))
    left -= bytes.size
  }
}

pub fn Volume.read_blocks(self, blocks: [Block]) -> List<u8> {
  claim never uses files except [files.read]
  claim every contents: List<u8> {
    if succeeds and @holds(contents) { is_copy_of(result, blocks, contents) }
  }

  var bytes = List<u8>()
  listed = catalog.extents(blocks)
  if listed.size > 1 { bytes.reserve(blocks.size * block_size) }
  for n, extent in listed {
    invariant every contents: List<u8> {
      if @holds(contents) { is_copy_of(bytes, catalog.blocks_in(listed[..n]), contents) }
    }

    size = Int(extent.count) * block_size
    more = @image.read_exact(offset_of(extent.first), size) else fail Fault.truncated
    spec side_by_side = range_list(extent.first, extent.first + extent.count)
    prove every contents: List<u8> {
      if @holds(contents) { is_copy_of(more, side_by_side, contents) }
    }

    prove every contents: List<u8> {
      if @holds(contents) {
        is_copy_of(bytes + more, catalog.blocks_in(listed[..n]) + side_by_side, contents)
      }
    } by {
      copies_join(bytes, catalog.blocks_in(listed[..n]), more, side_by_side, contents)
    }

    // There's usually one extent, which then isn't copied.
    if listed.size == 1 { bytes = more } else { bytes.append(more) }
  }

  bytes
}

// Whether every read of the image so far has agreed with `contents`. No proof can know that the
// disk gives the same bytes each time, so the claims about bytes all suppose it.
pub spec fn Volume.holds(self, contents: [u8]) -> Bool { io.holds(@image.name, contents) }

// A block's bytes, in an image with these contents. It has none if the image ends first.
pub spec fn bytes_of(contents: [u8], block: Int) -> [u8] {
  nth_block_of(contents, first_block_at / block_size + block)
}

pub spec fn nth_block_of(bytes: [u8], n: Int) -> [u8] {
  if 0 <= n and (n + 1) * block_size <= bytes.size {
    bytes[n * block_size..(n + 1) * block_size]
  } else {
    []
  }
}

// Whether `bytes` is these blocks' bytes, one after another.
pub spec fn is_copy_of(bytes: [u8], blocks: [Int], contents: [u8]) -> Bool {
  bytes.size == blocks.size * block_size
    and every n, block in blocks { nth_block_of(bytes, n) == bytes_of(contents, block) }
}

proof fn copies_join(a: [u8], a_blocks: [Int], b: [u8], b_blocks: [Int], contents: [u8]) {
  require is_copy_of(a, a_blocks, contents), is_copy_of(b, b_blocks, contents)
  claim is_copy_of(a + b, a_blocks + b_blocks, contents)
}
