import file_details
import system { FakeDisk }
import ./allocator { Allocator }

with Fs, Disk, FileInfo, FileControl = FakeDisk.new()

type FileBlocks = Int where 0 <= it <= 9
type NameBlocks = Int where 0 <= it <= 2

// Gives the sample's file new bytes. A long name makes the catalog take several blocks.
data Rewrite { blocks: FileBlocks, name_blocks: NameBlocks = 0, letter: u8 = 1 }

// No two of the blocks are alike.
fn Rewrite.bytes(self) -> List<u8> {
  List.filled_by(@blocks, n => List.filled(block_size, @letter +% u8(n))).flatten()
}

// The sample's blocks all differ, so its file's bytes show which map it has.
fn sample_block(block: Block) -> List<u8> { List.filled(block_size, u8(200 + block)) }

// Makes the volume `v`, with one file of four blocks.
fn create_sample() {
  create("v", add => {
    for block in 0..4 { add(sample_block(Block(block))) }
    file = catalog.File { path: "f", size: 4 * block_size }
    sites = [catalog.Site { name: "a.ie", files: [file] }]
    Catalog { sites: copy sites, map: [0, 1, 2, 3], block_count: 4 }
  })
}

// Does to the image what a merge does.
fn merge(map: [Block]) {
  var opened = open_to_edit("v")
  if opened.catalog.map != map { opened.save_map(map) }
}

// Does to the image what an update does.
fn rewrite(how: Rewrite) {
  var opened = open_to_edit("v")
  var room = Allocator.new(opened.catalog.map, opened.catalog.block_count)
  first = room.place(how.blocks)?.first else panic("it's small")
  path = "f".repeat(how.name_blocks * block_size + 1)
  file = catalog.File { path, size: how.blocks * block_size }
  next = Catalog {
    sites: [catalog.Site { name: "a.ie", files: [file] }],
    map: List.filled_by(how.blocks, n => Block(first + n)),
    block_count: room.block_count,
  }

  opened.save_sites(next, write => write(first, how.bytes()))
}

fn wipe() { open_to_edit("v").wipe() }

fn stored_bytes() -> List<u8> {
  opened = open_to_read("v")
  opened.read_blocks(opened.catalog.map)
}

type SampleBlock = u32 where it < 4

// A merge is only for a sample that hasn't been rewritten.
type Action = merge([SampleBlock; 4]) | rewrite(Rewrite) | wipe

fn Action.run(self) {
  match self {
    :merge(map) => merge(map.map(block => Block(block)))
    :rewrite(how) => rewrite(how)
    :wipe => wipe()
  }
}

// The bytes that it gives the file, or none if it leaves them alone.
fn Action.new_bytes(self) -> List<u8>? {
  match self {
    :merge(map) => map.flat_map(block => sample_block(block))
    :rewrite(how) => how.bytes()
    :wipe => none
  }
}

type ChangeCount = Int where 0 <= it < 24

// What goes wrong, after this many writes, syncs and other changes.
type Mishap = nothing | power_cut(ChangeCount) | disk_error(ChangeCount)

data Attempt { action: Action, mishap: Mishap }

// After each attempt, the file has to have the last bytes that were saved, or some that were tried
// since. Returns those that it may have at the end.
fn make_attempts(attempts: [Attempt], seed: Int) -> List<List<u8>> {
  Disk.garbles_torn_writes = true
  var allowed: List<List<u8>> = [stored_bytes()]
  for n, attempt in attempts {
    if attempt.mishap is :power_cut(changes) { Disk.power_loss_after = changes }
    if attempt.mishap is :disk_error(changes) { Disk.failing_changes = [changes] }
    tried = attempt.action.new_bytes()
    if tried is some(bytes) { allowed.push(bytes) }
    {
      attempt.action.run()
      if tried is some(bytes) { allowed = [bytes] }
    } catch io.Error(_) {
      expect attempt.mishap is not :nothing
    }

    Disk.failing_changes = []
    if attempt.mishap is :power_cut(_) { Disk.restart(seed + n) }
    expect allowed.has(stored_bytes())
  }

  allowed
}

// Whoever opens the file while they may can go on reading it, whatever its mode becomes.
test "only its owner can open a new volume, from the moment that it has a name" {
  Disk.snapshot_at = each(1..=5)
  create_sample()
  with Fs, Disk, FileInfo, FileControl = Disk.at_snapshot() {
    expect file_details.metadata("v", follow: false)?.mode == 0o600
  }
}

test "a power cut that garbles the write in progress doesn't destroy a new volume" {
  create_sample()
  Disk.garbles_torn_writes = true
  Disk.power_loss_after = 1
  expect open_to_edit("v") fails io.Error { .. }
  Disk.restart(each(0..50))
  expect open_to_read("v").catalog.map == [0, 1, 2, 3]
}

// Neither the attempts nor a power cut after them may lose the file.
fn expect_nothing_lost(attempts: [Attempt], seed: Int) {
  allowed = make_attempts(attempts, seed)
  Disk.restart(seed)
  expect allowed.has(stored_bytes())
}

// A merge makes fewer changes than an update, so a later mishap would miss it.
type EarlyMishap = Mishap where it is :nothing | :power_cut(0..12) | :disk_error(0..12)

test "through any mishaps, the map is the last one that was saved, or one that was tried since" (
  drawn: [([SampleBlock; 4], EarlyMishap); 4],
  seed: u16,
) {
  create_sample()
  expect_nothing_lost(drawn.map(((map, mishap)) => Attempt { action: :merge(map), mishap }), seed)
}

// The error hits the sync of the new header, or of its spare.
test "a power cut is survived by the merge that follows a disk error" {
  set_time_limit(120s)
  create_sample()
  failed = Attempt { action: :merge([0, 1, 0, 1]), mishap: :disk_error(each(6, 8)) }
  cut = Attempt { action: :merge([0, 0, 0, 0]), mishap: :power_cut(each(0..12)) }
  expect_nothing_lost([failed, cut], each(0..100))
}

test "a power cut is survived while a merge mends a damaged header" {
  create_sample()
  at = each(0, block_size)
  Fs.files["v"][at + 9] ^= 1
  cut = Attempt { action: :merge([0, 0, 0, 0]), mishap: :power_cut(each(0..6)) }
  expect_nothing_lost([cut], each(0..30))
}

test "damage to either header loses nothing, and the next merge mends it" {
  create_sample()
  maps: List<List<Block>> = [[0, 1, 2, 3], [0, 1, 0, 1], [0, 0, 0, 0]]
  merges = each(0..3)
  for map in maps[1..=merges] { merge(map) }

  whole = copy Fs.files["v"]
  at = each(0, block_size)
  Fs.files["v"][at + 9] ^= 1
  expect open_to_read("v").catalog.map == maps[merges]
  merge(maps[merges])
  expect Fs.files["v"] == whole
}

// Earlier releases kept no spare. Its slot was empty, or had the header before the live one.
test "a volume with no spare header is read, and gets one" {
  create_sample()
  var earlier = List.filled(header_size, u8(0)), map: List<Block> = [0, 1, 2, 3]
  if each(false, true) {
    (earlier, map) = (copy Fs.files["v"][..header_size], [0, 1, 0, 1])
    merge(map)
  }

  whole = copy Fs.files["v"]
  at = open_to_read("v").header.spare_offset()
  Fs.files["v"][at..at + header_size].copy_from(earlier)
  expect open_to_read("v").catalog.map == map
  merge(map)
  expect Fs.files["v"] == whole
}

test "a merge refuses a forged header whose generation can't go higher" {
  create_sample()
  forged = Header { ..open_to_read("v").header, generation: 1 << 56 }.encode()
  Fs.files["v"][..header_size].copy_from(forged)
  expect merge([0, 0, 0, 0]) fails Fault(_)
  expect open_to_read("v").catalog.map == [0, 1, 2, 3]
}

test "whatever a header says, a merge either refuses the volume or saves its map" (drawn: Header) {
  create_sample()
  real = open_to_read("v").header
  forged = each(drawn, Header { ..real, generation: drawn.generation }).encode()
  for at in [0, block_size] { Fs.files["v"][at..at + header_size].copy_from(forged) }
  merge([0, 0, 0, 0]) catch Fault(_) { return }
  expect open_to_read("v").catalog.map == [0, 0, 0, 0]
}

test "a volume grows over its catalog, and reuses its free blocks" {
  create_sample()
  for (blocks, block_count) in [(1, 5), (6, 11), (5, 11), (9, 14), (0, 14)] {
    how = Rewrite { blocks, name_blocks: each(0..=2) }
    rewrite(how)
    expect stored_bytes() == how.bytes() and open_to_read("v").catalog.block_count == block_count
  }
}

// This disk counts its room in bytes, so the rest of the old catalog's last block needs some too.
// That's only written once the catalog has moved, and then the image keeps the space.
test "a full disk leaves the volume as it was, and gets back what its growth took" {
  create_sample()
  was = copy Fs.files["v"]
  room = each(0..=40) * 1024
  Fs.free_bytes = room
  how = Rewrite { blocks: 6, name_blocks: 2 }
  rewrite(how) catch io.Error(e) {
    expect e.reason is :full and room <= 32 * 1024
    expect open_to_read("v").catalog.map == [0, 1, 2, 3]
    expect (Fs.files["v"] == was and Fs.free_bytes == room) == (room <= 28 * 1024)
    return
  }

  expect stored_bytes() == how.bytes()
}

test "through any mishaps, a file has the last bytes that were saved, or some tried since" (
  drawn: [(Rewrite, Mishap); 4],
  seed: u16,
) {
  create_sample()
  expect_nothing_lost(drawn.map(((how, mishap)) => Attempt { action: :rewrite(how), mishap }), seed)
}

// New space whose sync failed stays unsaved even if it's written again, unless it's cut off first.
test "what's saved after a disk error in a growing volume survives a power cut" {
  set_time_limit(120s)
  create_sample()
  growth = Rewrite { blocks: 8, letter: 20 }
  failed = Attempt { action: :rewrite(growth), mishap: :disk_error(each(0..24)) }
  mishap = each(Mishap.nothing, Mishap.power_cut(each(0..24)))
  then = Attempt { action: :rewrite(Rewrite { blocks: each(0, 8) }), mishap }
  expect_nothing_lost([failed, then], each(0..3))
}
