import system { FakeDisk }
import ./catalog { Catalog, File, Site }

with Fs, Disk, FileInfo, FileControl = FakeDisk.new()

// Makes a volume with one file.
fn volume_with(blocks: [List<u8>], map: [Block]) -> Volume {
  volume.create("v", add => {
    for bytes in blocks { add(bytes) }
    site = Site { name: "a.ie", files: [File { path: "f", size: map.size * block_size }] }
    Catalog { sites: [site], map: copy map, block_count: blocks.size }
  })

  volume.open_to_read("v")
}

// Its blocks are zeros, apart from one byte each at `offset`.
fn volume_of(marks: [u8], map: [Block], offset: Size = 0) -> Volume {
  var blocks = List.filled(marks.size, List.filled(block_size, u8(0)))
  for n, mark in marks { blocks[n][offset] = mark }
  volume_with(blocks, map)
}

fn in_order(count: Size) -> List<Block> { List.filled_by(count, block => Block(block)) }

type Mark = u8 where it < 12
type SmallAllowance = Int where 24 <= it <= 200

test "each block's label is the first block with its bytes" (
  some_marks: List<Mark>,
  allowance: SmallAllowance,
  key: [u8; 16],
) {
  marks = some_marks.map(mark => u8(mark))
  found = survey(volume_of(marks, in_order(marks.size)), allowance, key)
  expect found.labels == marks.map(mark => Block(marks.find(mark) else panic("it's in the list")))
  expect found.table_bytes <= allowance
}

test "a free block is neither labeled nor used as a label" {
  found = survey(volume_of([7, 7, 8, 7], [3, 1, 1]), 1000, [0; 16])
  expect found.labels == [no_block, 1, no_block, 1] and found.passes == 1
}

test "blocks that differ in one byte stay apart, even if every fingerprint is the same" {
  opened = volume_of([1, 2, 1, 3], in_order(4), each(0, 2048, block_size - 1))
  expect survey_with(opened, 24, _ => 42).labels == [0, 1, 0, 3]
}

// Otherwise a second merge, with another key, would share what the first had left.
test "copies of a block whose fingerprint collides are still found" {
  opened = volume_of([1, 2, 3, 2, 1, 3], in_order(6))
  expect survey_with(opened, 24, _ => 42).labels == [0, 1, 2, 1, 0, 2]
}

test "with a poor fingerprint, a label is still the first block with its bytes" (
  some_marks: List<Mark>,
  allowance: SmallAllowance,
) {
  marks = some_marks.map(mark => u8(mark))
  opened = volume_of(marks, in_order(marks.size))
  for block, label in survey_with(opened, allowance, bytes => u64(bytes[0] % 4) << 62).labels {
    expect marks.find(marks[block]) == Int(label)
  }
}

// Each of these blocks differs from zeros in two words. For half of all seeds, XXH64 lets the
// second cancel the first.
test "a customer can't prepare blocks whose fingerprints collide" (key: [u8; 16]) {
  var blocks = List.filled(64, List.filled(block_size, u8(0)))
  for n in 0..blocks.size {
    blocks[n].store_le64(64 * n, 0x168d_4baf_0000_0000)
    blocks[n].store_le64(64 * n + 32, 1 << 63)
  }

  expect survey(volume_with(blocks, in_order(64)), 2000, key).collisions.size == 0
}
