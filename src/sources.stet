// Lists and opens the files that `pack` and `update` store.
import io
import printf
import system { FileKind }

// The system takes a path of up to 4 KiB in one call. A longer one costs several for each name.
const max_path_bytes = 4000

// Which file this is, under any name.
data Identity { device: Int, inode: Int }

data Entry { name: Text, kind: FileKind, identity: Identity }

fn identity_of(stat: io.Stat) -> Identity { Identity { device: stat.device, inode: stat.inode } }

// Returns the paths of each site's files, with the sites in order of name.
pub fn list_sites(top: io.Folder, image: io.Stat?) -> Map<Text, List<Text>> {
  var entries = list_entries(top), sites = Map<Text, List<Text>>()
  entries.sort_by(entry => entry.name[..])
  for entry in entries {
    match (entry.kind, entry.name.cut('/')) {
      (:folder, _) => _ = sites.get_or_insert(entry.name, [])
      (:file, _) if image is some(own) and entry.identity == identity_of(own) =>
        warn_skipped(entry.name, "it's the volume itself")
      (:file, (site, some(path))) => sites.get_or_insert(site, []).push(path)
      (:file, _) => warn_skipped(entry.name, "it isn't in a site's folder")
      else => warn_skipped(entry.name, "it isn't a regular file")
    }
  }

  sites
}

fn warn_skipped(name: Str, reason: Str) {
  io.print_error("runmerge: skipped {printf.replace_control_chars(name)}: {reason}")
}

// Returns all that's below `top`, except for the folders inside a site.
fn list_entries(top: io.Folder) -> List<Entry> {
  var entries = List<Entry>(), waiting: List<Text> = [""], cursor = Cursor { top }
  while waiting.pop() is some(path) {
    for entry in cursor.visit(path, folder => folder.list()) {
      name = if path == "" { entry.name } else { "{path}/{entry.name}" }
      is_folder = entry.stat.kind == :folder
      if is_folder { waiting.push(name) }
      if not is_folder or path == "" {
        entries.push(Entry { name, kind: entry.stat.kind, identity: identity_of(entry.stat) })
      }
    }
  }

  entries
}

// Keeps a folder open, so that the next needn't be reached from the top if it's inside that one.
type Cursor { top: read io.Folder, path: Text = "", folder: io.Folder? = none }

fn Cursor.visit<T: Owned>(edit self, path: Str, use: fn(io.Folder) -> T fails io.Error) -> T {
  if path == "" { return use(@top) }
  next = if @folder is some(above) and path.strip_prefix("{@path}/") is some(below) {
    reach(above, below, (folder, rest) => folder.subfolder(rest))
  } else {
    reach(@top, path, (folder, rest) => folder.subfolder(rest))
  }

  found = use(next)
  (@path, @folder) = (path, next)
  found
}

// Opens the file that's named as SITE/PATH.
pub fn open(top: io.Folder, name: Str) -> io.File {
  reach(top, name, (folder, rest) => folder.open(rest))
}

// Calls `use` with a folder on the way to `name`, and a path from there that's short enough.
fn reach<T: Owned>(folder: io.Folder, name: Str, use: fn(io.Folder, Str) -> T fails io.Error) -> T {
  if name.size <= max_path_bytes { return use(folder, name) }
  (above, _) = name.first_bytes(max_path_bytes).cut_last('/')
  reach(folder.subfolder(above), name[above.size + 1..], use)
}
