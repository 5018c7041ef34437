import system { FakeDisk }
import ./catalog { block_size }
import ./dedupe
import ./pack
import ./stored { StoredFile }

with Fs, Disk, FileInfo, FileControl = FakeDisk.new()

test "updating one site reads no other site's blocks" {
  for site in ["a.ie", "b.ie", "c.ie"] {
    Fs.files["sites/{site}/f"] = List.filled(block_size, u8(1))
  }

  pack.pack("sites", "v")
  Fs.files["new/b.ie/f"] = List.filled(block_size, u8(1))
  earlier = Disk.read_at.calls.size
  _ = update("v", "new")

  // The three blocks follow the two headers. Every other read starts before them or after them.
  starts = Disk.read_at.calls[earlier..].map(call => call.args.at / block_size - 2)
  expect starts.filter(block => 0 <= block < 3) == [1]
}

// The customer gone.ie has had two passwords, and shares a file with stay.ie.
fn pack_two_customers() {
  for site in ["gone.ie", "stay.ie"] { Fs.files["sites/{site}/lib"] = copy "shared".bytes }
  Fs.files["sites/gone.ie/diary"] = copy "old secret".bytes
  pack.pack("sites", "v")
  Fs.files["sites/gone.ie/diary"] = copy "new secret".bytes
  _ = update("v", "sites")
  _ = dedupe.dedupe("v", 8, 4096, false)
}

test "a stopped wipe harms no site that's listed, and one that succeeds outlasts a power cut" {
  set_time_limit(120s)
  pack_two_customers()
  before = stored.files()
  (changes, is_power_cut, seed) = (each(0..=20), each(false, true), each(0..6))
  Disk.garbles_torn_writes = true
  if is_power_cut { Disk.power_loss_after = changes } else { Disk.failing_changes = [changes] }
  var is_done = true
  _ = remove("v", Removal { names: ["gone.ie"], should_wipe: true }) catch io.Error(_)
      | UnfinishedWipe(_) {
    is_done = false
  }

  if changes == 20 { expect is_done }  // So no change was left out.

  Disk.failing_changes = []
  if is_power_cut { Disk.restart(seed) }
  if not is_done {
    names: List<Text> = if stored.files() == before { ["gone.ie"] } else { [] }
    _ = remove("v", Removal { names, should_wipe: true })
  }

  Disk.restart(seed)
  expect stored.files() == [StoredFile { name: "stay.ie/lib", text: "shared" }]
  for gone in ["secret", "gone.ie", "diary"] { expect not Fs.files["v"].contains(gone) }
}
