import random
import system { FakeDisk }
import ./update

with Fs, Disk, FileInfo, FileControl = FakeDisk.new()

// Makes a chain of folders, with files and short branches off it. The names are long, so that the
// paths soon outgrow what the system takes in one call. Returns the files' names.
fn make_deep_site(depth: Size, seed: Int) -> List<Text> {
  var rng = random.new(seed), names = List<Text>(), path = "a.ie"
  top = io.Folder.open_or_create("sites")
  top.make_folders(path)
  var folder = top.subfolder(path)
  for level in 0..depth {
    for name in ["a", "b/f", "z"] {
      if level < depth - 1 and rng.chance(0.7) { continue }
      if name == "b/f" { folder.make_folders("b", durable: false) }
      folder.save(name, "{level}", durable: false)
      names.push("{path}/{name}")
    }

    next = ["d", "é"][rng.below(2)].repeat(rng.between(60, 120))
    folder.make_folders(next, durable: false)
    folder = folder.subfolder(next)
    path.add("/{next}")
  }

  names.sorted()
}

fn stored_names() -> List<Text> {
  var names = List<Text>()
  volume.open_to_read("v").catalog
    .each_file((site, file, _) => names.push("{site.name}/{file.path}"))
  names
}

fn count_lookups() -> Int {
  Disk.open.calls.size
    + Disk.open_above.calls.size
    + Fs.stat_path.calls.size
    + FileInfo.stat.calls.size
}

test "the calls for each file and folder stay few, however deep it lies" {
  (depth, seed) = (each(10, 100), each(0..3))
  io.make_folders("sites")
  is_update = each(false, true)
  if is_update { pack("sites", "v") }
  names = make_deep_site(depth, seed)
  earlier = count_lookups()
  if is_update { _ = update.update("v", "sites", false) } else { pack("sites", "v") }
  expect count_lookups() - earlier <= 20 * (depth + names.size)
  expect stored_names() == names
}
