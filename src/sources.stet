// Lists and reads the files that `pack` and `update` store, while their owners may be moving them.
//
// Every folder is listed, and then looked at again. If none has changed, the listing is of a single
// moment between the two passes, so it has every file that's there throughout. A name is then only
// opened if it still leads to the file that was listed.
import file_details
import io
import printf
import system { FileKind, FileTime }
import ./catalog { Block, Extent, File, FileSize, PlacedFile, block_size }
import ./volume { Volume, blocks_per_read }

// The system takes a path of up to 4 KiB in one call. A longer one costs several for each name.
const max_path_bytes = 4000

// A change that's over by the next listing, such as one upload, needn't fail the command.
const max_listings = 3

// Which file this is, under any name.
pub type Identity { device: Int, inode: Int }

// It's named as SITE/PATH.
pub data ListedFile { name: Text, identity: Identity }

// A listed file is no longer where it was. It may have moved to a name that won't be stored.
pub data FolderChanged { folder: Text, file: Text }

data Entry { name: Text, kind: FileKind, identity: Identity }

// How a folder was just before it was listed. Unlike its date, `changed` can't be put back.
data Stamp { identity: Identity, changed: FileTime }

// The names show a change that came within one tick of the disk's clock, which the stamp doesn't.
data ListedFolder { path: Text, stamp: Stamp, names: List<Text> }

fn identity_of(stat: io.Stat) -> Identity { Identity { device: stat.device, inode: stat.inode } }

fn stamp_of(folder: io.Folder) -> Stamp {
  found = file_details.metadata_of(folder)
  Stamp { identity: Identity { device: found.device, inode: found.inode }, changed: found.changed }
}

// Returns each site's files, with the sites in order of name.
pub fn list_sites(top: io.Folder, image: io.Stat?) -> Map<Text, List<ListedFile>> {
  var entries = list_until_steady(top), sites = Map<Text, List<ListedFile>>()
  entries.sort_by(entry => entry.name[..])
  for entry in entries {
    match (entry.kind, entry.name.cut('/')) {
      (:folder, _) => _ = sites.get_or_insert(entry.name, [])
      (:file, _) if image is some(own) and entry.identity == identity_of(own) =>
        warn_skipped(entry.name, "it's the volume itself")
      (:file, (site, some(_))) => sites.get_or_insert(site, [])
        .push(ListedFile { name: entry.name, identity: entry.identity })
      (:file, _) => warn_skipped(entry.name, "it isn't in a site's folder")
      else => warn_skipped(entry.name, "it isn't a regular file")
    }
  }

  sites
}

fn warn_skipped(name: Str, reason: Str) {
  io.print_error("runmerge: skipped {printf.replace_control_chars(name)}: {reason}")
}

fn list_until_steady(top: io.Folder) -> List<Entry> {
  for _ in 1..max_listings {
    return list_entries(top) catch io.Error { reason: :changed, .. } { continue }
  }

  list_entries(top)
}

// Returns all that's below `top`, except for the folders inside a site. If a folder changes
// meanwhile, it fails with that folder's name.
fn list_entries(top: io.Folder) -> List<Entry> {
  var entries = List<Entry>(), folders = List<ListedFolder>()
  var waiting: List<Text> = [""], cursor = Cursor.new(top)
  while waiting.pop() is some(path) {
    (stamp, found) = cursor.visit(path, folder => (stamp_of(folder), folder.list()))
    folders.push(ListedFolder { path, stamp, names: found.map(entry => entry.name) })
    for entry in found {
      name = if path == "" { entry.name } else { "{path}/{entry.name}" }
      is_folder = entry.stat.kind == :folder
      if is_folder { waiting.push(name) }
      if not is_folder or path == "" {
        entries.push(Entry { name, kind: entry.stat.kind, identity: identity_of(entry.stat) })
      }
    }
  }

  for listed in folders {
    is_same = cursor.visit(listed.path, folder => {
      folder.list_names() == listed.names and stamp_of(folder) == listed.stamp
    })

    if not is_same { fail top.error(listed.path, :changed) }
  }

  entries
}

// Keeps the last folder open, so that what's in it needn't be reached from the top.
pub type Cursor { top: read io.Folder, path: Text = "", folder: io.Folder? = none }

pub fn Cursor.new(top: io.Folder) -> Cursor { Cursor { top } }

// Fails with `changed` if the folder is gone, or what `use` asks it for.
fn Cursor.visit<T: Owned>(edit self, path: Str, use: fn(io.Folder) -> T fails io.Error) -> T {
  if path == "" { return use(@top) }
  {
    if path != @path { @move_to(path) }
    use(@folder else panic("it has been opened"))
  } catch e {
    fail if is_gone(e) { @top.error(blame(@top, path), :changed) } else { e }
  }
}

fn Cursor.move_to(edit self, path: Str) {
  next = if @folder is some(above) and path.strip_prefix("{@path}/") is some(below) {
    reach(above, below, (folder, rest) => folder.subfolder(rest))
  } else {
    reach(@top, path, (folder, rest) => folder.subfolder(rest))
  }

  (@path, @folder) = (path, next)
}

pub fn Cursor.open(edit self, listed: ListedFile) -> SiteFile {
  claim if succeeds { identity_of(result.seen) == listed.identity }

  name = listed.name
  (path, some(last)) = name.cut_last('/') else panic("a listed file is in a site's folder")
  file = @visit(path, folder => folder.open(last)) catch io.Error { reason: :changed, .. } {
    fail folder_changed(@top, name)
  }

  seen = file.stat()
  if identity_of(seen) != listed.identity { fail folder_changed(@top, name) }
  SiteFile { top: @top, name, file, seen }
}

// Opens a file again, which has to be as it was `seen` the first time for a read to succeed.
pub fn Cursor.reopen(edit self, listed: ListedFile, seen: io.Stat) -> SiteFile {
  var source = @open(listed)
  source.seen = seen
  source
}

// A listed file that's open, and how it was when it was first opened. Whatever reads it fills its
// last block with zeros, and then fails if it has changed.
pub type SiteFile { top: read io.Folder, name: Str, file: io.File, pub readonly seen: io.Stat }

// Its entry in a catalog, if it has this many bytes.
pub fn SiteFile.entry(self, size: Int) -> File {
  path = @name.cut('/').1 else panic("a listed file is in a site's folder")
  File { path, size: FileSize.of(size) else fail volume.Fault.too_large }
}

// Whether it has the same bytes as this file of the volume.
pub fn SiteFile.is_same_as(self, stored: PlacedFile, opened: Volume) -> Bool {
  if stored.size != @seen.size { return false }
  blocks = stored.span.of(opened.catalog.map)
  var is_same = true, done = 0
  while is_same and done < blocks.size {
    piece = blocks[done..].first_items(blocks_per_read)
    is_same = opened.read_blocks(piece) == @read_piece(done)
    done += piece.size
  }

  @fail_if_changed()
  is_same
}

// Copies it to the blocks that were set aside for the size that was seen.
// It's inline so that the proof of `Volume.save_sites` can follow `write` into it.
pub inline fn SiteFile.copy_to(self, extent: Extent, write: fn(Block, [u8]) fails io.Error) {
  for done in 0..Int(extent.count) by blocks_per_read {
    write(Block(extent.first + done), @read_piece(done))
  }

  @fail_if_changed()
}

// Copies however many bytes it holds to the end of a new volume, and returns its entry.
pub fn SiteFile.append_to(self, add: fn([u8]) fails io.Error) -> File {
  var size = 0
  @file.read_with(bytes => {
    add(bytes)
    size += bytes.size
  })

  add(padding(size))
  entry = @entry(size)
  @fail_if_changed()
  entry
}

// Reads the next few blocks.
fn SiteFile.read_piece(self, blocks_done: Size) -> List<u8> {
  at = blocks_done * block_size
  size = min(@seen.size - at, blocks_per_read * block_size)
  var bytes = @file.read_exact(at, size) else fail @file.error(:changed)
  bytes.extend(padding(size))
  bytes
}

const zero_block = [u8(0); block_size]

fn padding(size: Size) -> [u8] { zero_block[..size.round_up(block_size) - size] }

// A file that has only lost its name meanwhile was still read whole.
fn SiteFile.fail_if_changed(self) {
  if @file.stat() != @seen or (look_up(@top, @name) is some(now) and not now.is_same_file(@seen)) {
    fail @file.error(:changed)
  }
}

// Whether a name that was listed now leads nowhere, or to something of another kind.
fn is_gone(failure: io.Error) -> Bool {
  failure.reason is :missing | :not_folder | :link | :is_folder | :not_file
}

fn folder_changed(top: io.Folder, name: Str) -> FolderChanged {
  FolderChanged { folder: top.name_of(blame(top, name.cut_last('/').0)), file: top.name_of(name) }
}

// Returns the outermost folder on this path that's gone, or else the path itself.
fn blame(top: io.Folder, path: Str) -> Text {
  var blamed = path
  while blamed.cut_last('/') is (above, some(_)) and look_up(top, above) is none { blamed = above }
  blamed
}

fn look_up(top: io.Folder, name: Str) -> io.Stat? {
  reach(top, name, (folder, rest) => folder.stat(rest)) catch e {
    if not is_gone(e) { fail e }
    none
  }
}

// Calls `use` with a folder on the way to `name`, and a path from there that's short enough.
fn reach<T: Owned>(folder: io.Folder, name: Str, use: fn(io.Folder, Str) -> T fails io.Error) -> T {
  if name.size <= max_path_bytes { return use(folder, name) }
  (above, _) = name.first_bytes(max_path_bytes).cut_last('/')
  reach(folder.subfolder(above), name[above.size + 1..], use)
}
