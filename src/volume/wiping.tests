import system { FakeDisk }

with Fs, Disk, FileInfo, FileControl = FakeDisk.new()

// Whether the image is just its headers, the blocks that are in use and the live catalog, with
// zeros between them.
fn is_wiped() -> Bool {
  opened = open_to_read("v")
  var image = copy Fs.files["v"]
  for block in opened.catalog.map { image[offset_of(block)..][..block_size].fill(0) }
  image[first_block_at..]
    == List.filled(opened.header.catalog_at - first_block_at, u8(0)) + opened.catalog.encode()
}

// The first two rewrites leave an old catalog before the live one, and the third leaves one after.
test "a wipe leaves only the file and the live catalog" {
  create_sample()
  rewrites = [
    Rewrite { blocks: 9, name_blocks: 2 },
    Rewrite { blocks: 2, name_blocks: 2 },
    Rewrite { blocks: 1 },
  ]

  for how in rewrites[..each(1..=3)] { rewrite(how) }
  (bytes, before) = (stored_bytes(), copy open_to_read("v").catalog)
  wipe()
  expect is_wiped() and stored_bytes() == bytes and open_to_read("v").catalog == before
}

test "a wipe counts and zeros every byte of a stretch that takes several writes" {
  block_count = each(1, 63, 64, 65, 129)
  create("v", add => {
    for n in 0..block_count {
      var bytes = [u8(0); block_size]
      bytes[[0, block_size - 1, 77][n % 3]] = u8(n % 3 < 2)
      add(bytes)
    }

    Catalog { sites: [], map: [], block_count }
  })

  all = space.free_blocks([], block_count)
  expect open_to_read("v").count_nonzero(all) == block_count - block_count / 3
  wipe()
  expect is_wiped() and open_to_read("v").count_nonzero(all) == 0
}

// None of the attempts may lose the file, and a wipe that follows them has to outlast a power cut.
fn expect_wipe_lasts(attempts: [Attempt], seed: Int) {
  Disk.truncate_always_writes = false
  _ = make_attempts(attempts, seed)
  bytes = stored_bytes()
  wipe()
  Disk.restart(seed)
  expect is_wiped() and stored_bytes() == bytes
}

test "whatever went wrong before, a wipe that succeeds outlasts a power cut" (
  drawn: [(Rewrite?, Mishap); 4],
  seed: u16,
) {
  create_sample()
  attempts = drawn.map(((how, mishap)) => {
    Attempt { action: if how is some(given) { :rewrite(given) } else { :wipe }, mishap }
  })

  expect_wipe_lasts(attempts, seed)
}

// The zeros and the cut of a wipe whose sync failed still read back.
test "a wipe outlasts a power cut even if it follows a wipe or a rewrite that failed" {
  set_time_limit(120s)
  create_sample()
  rewrite(Rewrite { blocks: 9, name_blocks: 2 })
  rewrite(Rewrite { blocks: 2, name_blocks: 2 })
  if each(false, true) { rewrite(Rewrite { blocks: 1 }) }
  action = each(Action.wipe, Action.rewrite(Rewrite { blocks: 0 }))
  expect_wipe_lasts([Attempt { action, mishap: :disk_error(each(0..14)) }], each(0..3))
}

test "a power cut at any step of a wipe spares the file, and another wipe finishes the job" {
  set_time_limit(120s)
  create_sample()
  rewrite(Rewrite { blocks: 9, name_blocks: 2 })
  rewrite(Rewrite { blocks: 2, name_blocks: 2 })
  if each(false, true) { rewrite(Rewrite { blocks: 1 }) }
  expect_wipe_lasts([Attempt { action: :wipe, mishap: :power_cut(each(0..9)) }], each(0..10))
}
