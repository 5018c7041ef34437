// Copies a folder of real sites into a new volume, with nothing shared.
import io
import ./catalog { Block, Catalog, File, FileSize, Site, block_size, max_blocks }
import ./sources
import ./volume

// Each folder in `top` is a site. Anything that a volume can't hold is named on standard error.
pub fn pack(top: Path, image: Path) {
  folder = io.Folder.open_to_read(top)

  // This is listed first, so that an image inside the folder isn't packed into itself.
  listed = sources.list_sites(folder, none)
  volume.create(image, add => {
    var sites = List<Site>(), block_count = 0, cursor = sources.Cursor.new(folder)
    for site, given in listed {
      var files = List<File>()
      for each in given {
        name = "{site}/{each.path}"
        (source, seen) = cursor.open(name, each.identity)
        file = File { path: each.path, size: copy_padded(source, add) }
        sources.fail_if_changed(folder, name, source, seen)
        block_count += file.block_count()
        if block_count > max_blocks { fail volume.Fault.too_large }
        files.push(file)
      }

      sites.push(Site { name: site, files })
    }

    Catalog { sites, map: List.filled_by(block_count, block => Block(block)), block_count }
  })
}

// Passes on a file's bytes, with zeros to fill its last block, and returns its size.
fn copy_padded(file: io.File, add: fn([u8]) fails io.Error) -> FileSize {
  var size = 0
  file.read_with(bytes => {
    add(bytes)
    size += bytes.size
  })

  add([u8(0); block_size][..size.round_up(block_size) - size])
  FileSize.of(size) else fail volume.Fault.too_large
}
