// Copies a folder of real sites into a new volume, with nothing shared.
import io
import printf
import ./catalog { Block, Catalog, File, FileSize, Site, block_size, max_blocks }
import ./volume

// Each folder in `top` is a site. Anything that a volume can't hold is named on standard error.
pub fn pack(top: Path, image: Path) {
  folder = io.Folder.open_to_read(top)

  // This is listed first, so that an image inside the folder isn't packed into itself.
  listed = list_sites(folder, none)
  volume.create(image, add => {
    var sites = List<Site>(), block_count = 0
    for name, paths in listed {
      var files = List<File>()
      for path in paths {
        file = File { path, size: copy_padded(folder.open("{name}/{path}"), add) }
        block_count += file.block_count()
        if block_count > max_blocks { fail volume.Fault.too_large }
        files.push(file)
      }

      sites.push(Site { name, files })
    }

    Catalog { sites, map: List.filled_by(block_count, block => Block(block)), block_count }
  })
}

// Returns the paths of each site's files, with the sites in order of name.
pub fn list_sites(folder: io.Folder, image: io.Stat?) -> Map<Text, List<Text>> {
  var sites = Map<Text, List<Text>>()
  for entry in folder.walk(enter: _ => true) {
    match (entry.stat.kind, entry.name.cut('/')) {
      (:folder, (site, none)) => _ = sites.get_or_insert(site, [])
      (:folder, _) => {}
      (:file, _) if image is some(own) and entry.stat.is_same_file(own) =>
        warn_skipped(entry.name, "it's the volume itself")
      (:file, (site, some(path))) => sites.get_or_insert(site, []).push(path)
      (:file, _) => warn_skipped(entry.name, "it isn't in a site's folder")
      else => warn_skipped(entry.name, "it isn't a regular file")
    }
  }

  sites
}

fn warn_skipped(name: Str, reason: Str) {
  io.print_error("runmerge: skipped {printf.replace_control_chars(name)}: {reason}")
}

// Passes on a file's bytes, with zeros to fill its last block, and returns its size.
fn copy_padded(file: io.File, add: fn([u8]) fails io.Error) -> FileSize {
  var size = 0
  file.fail_if_changed(() => file.read_with(bytes => {
    add(bytes)
    size += bytes.size
  }))

  add([u8(0); block_size][..size.round_up(block_size) - size])
  FileSize.of(size) else fail volume.Fault.too_large
}
