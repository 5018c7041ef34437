// The tests of creating and opening a volume, after the helpers that those in volume/ use too.
import file_details
import system { FakeDisk }
import ./allocator { Allocator }

with Fs, Disk, FileInfo, FileControl = FakeDisk.new()

type FileBlocks = Int where 0 <= it <= 9
type NameBlocks = Int where 0 <= it <= 2

// Gives the sample's file new bytes. A long name makes the catalog take several blocks.
data Rewrite { blocks: FileBlocks, name_blocks: NameBlocks = 0, letter: u8 = 1 }

// No two of the blocks are alike.
fn Rewrite.bytes(self) -> List<u8> {
  List.filled_by(@blocks, n => List.filled(block_size, @letter +% u8(n))).flatten()
}

// The sample's blocks all differ, so its file's bytes show which map it has.
fn sample_block(block: Block) -> List<u8> { List.filled(block_size, u8(200 + block)) }

// Makes the volume `v`, with one file of four blocks.
fn create_sample() {
  create("v", add => {
    for block in 0..4 { add(sample_block(Block(block))) }
    file = catalog.File { path: "f", size: 4 * block_size }
    sites = [catalog.Site { name: "a.ie", files: [file] }]
    Catalog { sites: copy sites, map: [0, 1, 2, 3], block_count: 4 }
  })
}

// Does to the image what a merge does.
fn merge(map: [Block]) {
  var opened = open_to_edit("v")
  if opened.catalog.map != map { opened.save_map(map) }
}

// Does to the image what an update does.
fn rewrite(how: Rewrite) {
  var opened = open_to_edit("v")
  var room = Allocator.new(opened.catalog.map, opened.catalog.block_count)
  first = room.place(how.blocks)?.first else panic("it's small")
  path = "f".repeat(how.name_blocks * block_size + 1)
  file = catalog.File { path, size: how.blocks * block_size }
  next = Catalog {
    sites: [catalog.Site { name: "a.ie", files: [file] }],
    map: List.filled_by(how.blocks, n => Block(first + n)),
    block_count: room.block_count,
  }

  opened.save_sites(next, write => write(first, how.bytes()))
}

fn wipe() { open_to_edit("v").wipe() }

fn stored_bytes() -> List<u8> {
  opened = open_to_read("v")
  opened.read_blocks(opened.catalog.map)
}

type SampleBlock = u32 where it < 4

// A merge is only for a sample that hasn't been rewritten.
type Action = merge([SampleBlock; 4]) | rewrite(Rewrite) | wipe

fn Action.run(self) {
  match self {
    :merge(map) => merge(map.map(block => Block(block)))
    :rewrite(how) => rewrite(how)
    :wipe => wipe()
  }
}

// The bytes that it gives the file, or none if it leaves them alone.
fn Action.new_bytes(self) -> List<u8>? {
  match self {
    :merge(map) => map.flat_map(block => sample_block(block))
    :rewrite(how) => how.bytes()
    :wipe => none
  }
}

type ChangeCount = Int where 0 <= it < 24

// What goes wrong, after this many writes, syncs and other changes.
type Mishap = nothing | power_cut(ChangeCount) | disk_error(ChangeCount)

data Attempt { action: Action, mishap: Mishap }

// After each attempt, the file has to have the last bytes that were saved, or some that were tried
// since. Returns those that it may have at the end.
fn make_attempts(attempts: [Attempt], seed: Int) -> List<List<u8>> {
  Disk.garbles_torn_writes = true
  var allowed: List<List<u8>> = [stored_bytes()]
  for n, attempt in attempts {
    if attempt.mishap is :power_cut(changes) { Disk.power_loss_after = changes }
    if attempt.mishap is :disk_error(changes) { Disk.failing_changes = [changes] }
    tried = attempt.action.new_bytes()
    if tried is some(bytes) { allowed.push(bytes) }
    {
      attempt.action.run()
      if tried is some(bytes) { allowed = [bytes] }
    } catch io.Error(_) {
      expect attempt.mishap is not :nothing
    }

    Disk.failing_changes = []
    if attempt.mishap is :power_cut(_) { Disk.restart(seed + n) }
    expect allowed.has(stored_bytes())
  }

  allowed
}

// Whoever opens the file while they may can go on reading it, whatever its mode becomes.
test "only its owner can open a new volume, from the moment that it has a name" {
  Disk.snapshot_at = each(1..=5)
  create_sample()
  with Fs, Disk, FileInfo, FileControl = Disk.at_snapshot() {
    expect file_details.metadata("v", follow: false)?.mode == 0o600
  }
}

test "a power cut that garbles the write in progress doesn't destroy a new volume" {
  create_sample()
  Disk.garbles_torn_writes = true
  Disk.power_loss_after = 1
  expect open_to_edit("v") fails io.Error { .. }
  Disk.restart(each(0..50))
  expect open_to_read("v").catalog.map == [0, 1, 2, 3]
}

test "damage to either header loses nothing, and the next merge mends it" {
  create_sample()
  maps: List<List<Block>> = [[0, 1, 2, 3], [0, 1, 0, 1], [0, 0, 0, 0]]
  merges = each(0..3)
  for map in maps[1..=merges] { merge(map) }

  whole = copy Fs.files["v"]
  at = each(0, block_size)
  Fs.files["v"][at + 9] ^= 1
  expect open_to_read("v").catalog.map == maps[merges]
  merge(maps[merges])
  expect Fs.files["v"] == whole
}

// Earlier releases kept no spare. Its slot was empty, or had the header before the live one.
test "a volume with no spare header is read, and gets one" {
  create_sample()
  var earlier = List.filled(header_size, u8(0)), map: List<Block> = [0, 1, 2, 3]
  if each(false, true) {
    (earlier, map) = (copy Fs.files["v"][..header_size], [0, 1, 0, 1])
    merge(map)
  }

  whole = copy Fs.files["v"]
  at = open_to_read("v").header.spare_offset()
  Fs.files["v"][at..at + header_size].copy_from(earlier)
  expect open_to_read("v").catalog.map == map
  merge(map)
  expect Fs.files["v"] == whole
}
