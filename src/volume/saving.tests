import system { FakeDisk }

with Fs, Disk, FileInfo, FileControl = FakeDisk.new()

// Neither the attempts nor a power cut after them may lose the file.
fn expect_nothing_lost(attempts: [Attempt], seed: Int) {
  allowed = make_attempts(attempts, seed)
  Disk.restart(seed)
  expect allowed.has(stored_bytes())
}

// A merge makes fewer changes than an update, so a later mishap would miss it.
type EarlyMishap = Mishap where it is :nothing | :power_cut(0..12) | :disk_error(0..12)

test "through any mishaps, the map is the last one that was saved, or one that was tried since" (
  drawn: [([SampleBlock; 4], EarlyMishap); 4],
  seed: u16,
) {
  create_sample()
  expect_nothing_lost(drawn.map(((map, mishap)) => Attempt { action: :merge(map), mishap }), seed)
}

// The error hits the sync of the new header, or of its spare.
test "a power cut is survived by the merge that follows a disk error" {
  set_time_limit(120s)
  create_sample()
  failed = Attempt { action: :merge([0, 1, 0, 1]), mishap: :disk_error(each(6, 8)) }
  cut = Attempt { action: :merge([0, 0, 0, 0]), mishap: :power_cut(each(0..12)) }
  expect_nothing_lost([failed, cut], each(0..100))
}

test "a power cut is survived while a merge mends a damaged header" {
  create_sample()
  at = each(0, block_size)
  Fs.files["v"][at + 9] ^= 1
  cut = Attempt { action: :merge([0, 0, 0, 0]), mishap: :power_cut(each(0..6)) }
  expect_nothing_lost([cut], each(0..30))
}

test "a merge refuses a forged header whose generation can't go higher" {
  create_sample()
  forged = Header { ..open_to_read("v").header, generation: 1 << 56 }.encode()
  Fs.files["v"][..header_size].copy_from(forged)
  expect merge([0, 0, 0, 0]) fails Fault(_)
  expect open_to_read("v").catalog.map == [0, 1, 2, 3]
}

test "whatever a header says, a merge either refuses the volume or saves its map" (drawn: Header) {
  create_sample()
  real = open_to_read("v").header
  forged = each(drawn, Header { ..real, generation: drawn.generation }).encode()
  for at in [0, block_size] { Fs.files["v"][at..at + header_size].copy_from(forged) }
  merge([0, 0, 0, 0]) catch Fault(_) { return }
  expect open_to_read("v").catalog.map == [0, 0, 0, 0]
}

test "a volume grows over its catalog, and reuses its free blocks" {
  create_sample()
  for (blocks, block_count) in [(1, 5), (6, 11), (5, 11), (9, 14), (0, 14)] {
    how = Rewrite { blocks, name_blocks: each(0..=2) }
    rewrite(how)
    expect stored_bytes() == how.bytes() and open_to_read("v").catalog.block_count == block_count
  }
}

// This disk counts its room in bytes, so the rest of the old catalog's last block needs some too.
// That's only written once the catalog has moved, and then the image keeps the space.
test "a full disk leaves the volume as it was, and gets back what its growth took" {
  create_sample()
  was = copy Fs.files["v"]
  room = each(0..=40) * 1024
  Fs.free_bytes = room
  how = Rewrite { blocks: 6, name_blocks: 2 }
  rewrite(how) catch io.Error(e) {
    expect e.reason is :full and room <= 32 * 1024
    expect open_to_read("v").catalog.map == [0, 1, 2, 3]
    expect (Fs.files["v"] == was and Fs.free_bytes == room) == (room <= 28 * 1024)
    return
  }

  expect stored_bytes() == how.bytes()
}

test "through any mishaps, a file has the last bytes that were saved, or some tried since" (
  drawn: [(Rewrite, Mishap); 4],
  seed: u16,
) {
  create_sample()
  expect_nothing_lost(drawn.map(((how, mishap)) => Attempt { action: :rewrite(how), mishap }), seed)
}

// New space whose sync failed stays unsaved even if it's written again, unless it's cut off first.
test "what's saved after a disk error in a growing volume survives a power cut" {
  set_time_limit(120s)
  create_sample()
  growth = Rewrite { blocks: 8, letter: 20 }
  failed = Attempt { action: :rewrite(growth), mishap: :disk_error(each(0..24)) }
  mishap = each(Mishap.nothing, Mishap.power_cut(each(0..24)))
  then = Attempt { action: :rewrite(Rewrite { blocks: each(0, 8) }), mishap }
  expect_nothing_lost([failed, then], each(0..3))
}
