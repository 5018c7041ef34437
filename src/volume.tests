import file_details
import system { FakeDisk }

with Fs, Disk, FileInfo, FileControl = FakeDisk.new()

fn sample_header() -> Header {
  Header { generation: 7, block_count: 3, catalog_at: 20480, catalog_size: 9, catalog_checksum: 5 }
}

test "a header reads back as it was written" (header: Header) {
  expect header.encode().size == header_size
  expect decode_header(header.encode()) == header
}

test "a header that's cut short, or has any bit flipped, is refused" {
  for at in 0..header_size {
    expect decode_header(sample_header().encode()[..at]) is none
    for bit in 0..8 {
      var encoded = sample_header().encode()
      encoded[at] ^= u8(1) << bit
      expect decode_header(encoded) is none
    }
  }
}

// Makes the volume `v`, with one file of four blocks.
fn create_sample() {
  create("v", add => {
    add([u8(0); 4 * block_size])
    file = catalog.File { path: "f", size: 4 * block_size }
    sites = [catalog.Site { name: "a.ie", files: [file] }]
    Catalog { sites: copy sites, map: [0, 1, 2, 3], block_count: 4 }
  })
}

// Whoever opens the file while they may can go on reading it, whatever its mode becomes.
test "only its owner can open a new volume, from the moment that it has a name" {
  Disk.snapshot_at = each(1..=5)
  create_sample()
  with Fs, Disk, FileInfo, FileControl = Disk.at_snapshot() {
    expect file_details.metadata("v", follow: false)?.mode == 0o600
  }
}

test "a power cut that garbles the write in progress doesn't destroy a new volume" {
  create_sample()
  Disk.garbles_torn_writes = true
  Disk.power_loss_after = 1
  expect open_to_edit("v") fails io.Error { .. }
  Disk.restart(each(0..50))
  expect open_to_read("v").catalog.map == [0, 1, 2, 3]
}
