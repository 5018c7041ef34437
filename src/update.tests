import system { FakeDisk }

with Fs, Disk, FileInfo, FileControl = FakeDisk.new()

test "updating one site reads no other site's blocks" {
  for site in ["a.ie", "b.ie", "c.ie"] {
    Fs.files["sites/{site}/f"] = List.filled(block_size, u8(1))
  }

  pack.pack("sites", "v")
  Fs.files["new/b.ie/f"] = List.filled(block_size, u8(1))
  earlier = Disk.read_at.calls.size
  _ = update("v", "new", false)

  // The three blocks follow the two headers. Every other read starts before them or after them.
  starts = Disk.read_at.calls[earlier..].map(call => call.args.at / block_size - 2)
  expect starts.filter(block => 0 <= block < 3) == [1]
}
