import file_details
import random { Rng }
import system { At, FakeDisk }
import unix
import ./pack { pack }
import ./stored
import ./update

with Fs, Disk, FileInfo, FileControl = FakeDisk.new()

// Makes a chain of folders, with files and short branches off it. The names are long, so that the
// paths soon outgrow what the system takes in one call. Returns the files' names.
fn make_deep_site(depth: Size, seed: Int) -> List<Text> {
  var rng = random.new(seed), names = List<Text>(), path = "a.ie"
  top = io.Folder.open_or_create("sites")
  top.make_folders(path)
  var folder = top.subfolder(path)
  for level in 0..depth {
    for name in ["a", "b/f", "z"] {
      if level < depth - 1 and rng.chance(0.7) { continue }
      if name == "b/f" { folder.make_folders("b", durable: false) }
      folder.save(name, "{level}", durable: false)
      names.push("{path}/{name}")
    }

    next = ["d", "é"][rng.below(2)].repeat(rng.between(60, 120))
    folder.make_folders(next, durable: false)
    folder = folder.subfolder(next)
    path.add("/{next}")
  }

  names.sorted()
}

fn count_lookups() -> Int {
  Disk.open.calls.size
    + Disk.open_above.calls.size
    + Fs.stat_path.calls.size
    + FileInfo.stat.calls.size
}

test "the calls for each file and folder stay few, however deep it lies" {
  (depth, seed) = (each(10, 100), each(0..3))
  io.make_folders("sites")
  is_update = each(false, true)
  if is_update { pack("sites", "v") }
  names = make_deep_site(depth, seed)
  earlier = count_lookups()
  if is_update { _ = update.update("v", "sites") } else { pack("sites", "v") }
  expect count_lookups() - earlier <= 20 * (depth + names.size)
  expect stored.names() == names
}

// These have the same size and date, so only their bytes tell them apart.
const moving_files: List<Text> = ["a/a/a", "a/a/f", "a/b/a", "a/b/f", "b/a/a", "b/a/f", "b/c/f"]

// Someone who may move something each time that a folder is listed or a name is looked up.
type Customer {
  rng: Rng,
  chance: F64,
  moves_left: Int,
  goes_to_and_fro: Bool = false,
  way_back: (Text, Text)? = none,
  files: List<Text> = moving_files,
  folders: List<Text> = ["a", "a/a", "a/b", "b", "b/a", "b/c"],
}

// Moves a file or a folder, and swaps it with what's there. The folders' dates are put back, as
// rsync does.
fn Customer.act(edit self) {
  if @moves_left == 0 or not @rng.chance(@chance) { return }
  (from, to) = @way_back.take() else @draw_move()
  if is_within(to, from) or is_within(from, to) { return }
  @moves_left -= 1
  if @goes_to_and_fro { @way_back = (to, from) }
  Fs.time += 1_000_000
  @move(from, "aside")
  if @files.has(to) or @folders.has(to) { @move(to, from) }
  @move("aside", to)
  @put_dates_back()
}

// A site's folder is only renamed, and anything else stays in some site.
fn Customer.draw_move(edit self) -> (Text, Text) {
  all = @files + @folders
  from = all[@rng.below(all.size)]
  into = if from.has('/') { @folders[@rng.below(@folders.size)] + "/" } else { "" }
  (from, into + ["a", "b", "c", "f"][@rng.below(4)])
}

fn Customer.put_dates_back(self) {
  {
    top = io.Folder.open_to_edit("sites")
    for folder in @folders + [""] {
      file_details.set_metadata(top, folder, modified: system.FileTime.from_seconds(0))
    }
  } catch e {
    panic("{e}")
  }
}

fn is_within(name: Str, folder: Str) -> Bool { "{name}/".starts_with("{folder}/") }

fn Customer.move(edit self, from: Str, to: Str) {
  expect Fs.rename(:path(system.any_path("sites/" + from)), :path(system.any_path("sites/" + to)))
    is :done
  @files = @files.map(name => renamed(name, from, to))
  @folders = @folders.map(name => renamed(name, from, to))
}

fn renamed(name: Str, from: Str, to: Str) -> Text {
  if is_within(name, from) { to + name[from.size..] } else { name }
}

Customer is Fs {
  forward begin, read, write, prefetch, mkdir, mkdir_above, rename, remove

  fn list(edit self, at: At) -> Fs.list {
    @act()
    Fs.list(at)
  }

  fn list_with_stat(edit self, at: At) -> Fs.list_with_stat {
    @act()
    Fs.list_with_stat(at)
  }

  fn stat_path(edit self, at: At) -> Fs.stat_path {
    @act()
    Fs.stat_path(at)
  }
}

test "however files and folders move, a command that succeeds has stored every file" (seed: u32) {
  (is_update, moves, chance) = (each(false, true), each(1, 2, 100), each(0.05, 0.3))
  goes_to_and_fro = each(false, true)
  for name in moving_files { Fs.files["sites/{name}"] = copy name.bytes }
  if is_update {
    Fs.files["earlier/a/a/a"] = copy "a/a/f".bytes
    pack("earlier", "v")
  }

  customer = Customer { rng: random.new(seed), chance, moves_left: moves, goes_to_and_fro }
  customer.put_dates_back()
  with Fs = take customer {
    if is_update { _ = update.update("v", "sites") } else { pack("sites", "v") }
  } catch e {
    expect "{e}".contains("\"sites")
    if is_update { expect stored.texts() == ["a/a/f"] } else { expect not Fs.files.has("v") }
    return
  }

  expect Set.of(stored.texts()).has_all(Set.of(moving_files))
}

// A disk whose clock is too coarse to show any change.
data StoppedClock {}

StoppedClock is unix.FileInfo {
  forward stat, id_of, open_parent, read_folder, read_names, read_link_in, disk_space, get_attribute
  forward read_attributes, check_access, has_writer_in, real_path_of, take_cause, forget_causes
  forward are_new_files_private

  fn stat_of(self, f: system.OpenFile) -> unix.FileInfo.stat_of {
    match FileInfo.stat_of(f) {
      :ok(found) => :ok(unix.Metadata { ..found, changed: FileTime.from_seconds(0) })
      :failed(reason) => :failed(reason)
    }
  }
}

test "a move is seen even if it comes within one tick of the disk's clock" (seed: u32) {
  for name in moving_files { Fs.files["sites/{name}"] = copy name.bytes }
  with FileInfo = StoppedClock {},
      Fs = Customer { rng: random.new(seed), chance: 0.3, moves_left: 1 } {
    pack("sites", "v")
  } catch FolderChanged(_) {
    return
  }

  expect stored.texts().sorted() == moving_files
}

test "if the folders never stay still, the listing names one and gives up" {
  for name in moving_files { Fs.files["sites/{name}"] = copy name.bytes }
  with Fs = Customer { rng: random.new(1), chance: 1.0, moves_left: 1000 } {
    expect pack("sites", "v") fails io.Error { reason: :changed, .. }
  }

  expect not Fs.files.has("v")
}
