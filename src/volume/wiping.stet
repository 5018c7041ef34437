// Erases what removed sites have left in the image.
//
// A wipe changes no header. It zeros the free blocks and the gap before the live catalog, and cuts
// off what follows that.
part of volume

const zeros = [u8(0); blocks_per_read * block_size]

// Durably erases all but the headers, the blocks that are in use and the live catalog.
//
// It skips nothing that reads as zeros, since an earlier wipe whose sync failed may have left zeros
// that read back but aren't on the disk.
pub fn Volume.wipe(self) {
  // It only writes where nothing is live, and never cuts off a block or the live catalog.
  claim never uses files except [Volume.write_unused, io.File.resize, io.File.sync]
  claim before io.File.resize(_, size) { size == @header.catalog_end() }

  // Every other byte after the headers is zeroed or cut off, and then synced.
  claim before io.File.write_at(_, _, bytes) {
    every byte in bytes { byte == 0 }
  }

  claim if succeeds {
    every offset in first_block_at..@header.catalog_at {
      was_written(offset) or @catalog.map.has((offset - first_block_at) / block_size)
    }
  }

  claim if succeeds { io.File.resize returned _ }
  claim if succeeds {
    after io.File.write_at(_, _, _) returned _ { io.File.sync returned _ }
  }

  claim if succeeds {
    after io.File.resize(_, _) returned _ { io.File.sync returned _ }
  }

  free = space.free_extents(@catalog.map, @catalog.block_count)
  for n, extent in free {
    invariant every done in free[..n] {
      every offset in offset_of(done.first)
          ..first_block_at + (done.first + done.count) * block_size {
        was_written(offset)
      }
    }

    @write_zeros(offset_of(extent.first), offset_of(extent.first + extent.count))
  }

  @write_zeros(offset_of(@header.block_count), @header.catalog_at)
  cut_off_leftovers(@image, @header)
  @image.sync()
}

fn Volume.write_zeros(self, start: Offset, end: Offset) {
  proved require @header.is_clear_of(start, end) and start >= first_block_at
  proved require every block in @catalog.map { misses_block(block, start, end) }
  claim before io.File.write_at(_, _, bytes) {
    every byte in bytes { byte == 0 }
  }

  claim if succeeds {
    every offset in start..end { was_written(offset) }
  }

  for at in start..end by zeros.size { @write_unused(at, zeros.first_items(end - at)) }
}

spec fn was_written(offset: Int) -> Bool {
  any io.File.write_at(_, at, bytes) returned _ { at <= offset < at + bytes.size }
}

// Counts those of these blocks that hold anything but zeros.
pub fn Volume.count_nonzero(self, blocks: [Block]) -> Size {
  var count = 0
  for piece in blocks.chunks(blocks_per_read) {
    for bytes in @read_blocks(piece).chunks(block_size) {
      if bytes != zeros[..block_size] { count += 1 }
    }
  }

  count
}
