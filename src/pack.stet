// Copies a folder of real sites into a new volume, with nothing shared.
import io
import ./catalog { Block, Catalog, File, Site, max_blocks }
import ./sources
import ./volume

// Each folder in `top` is a site. Anything that a volume can't hold is named on standard error.
pub fn pack(top: Path, image: Path) {
  folder = io.Folder.open_to_read(top)

  // This is listed first, so that an image inside the folder isn't packed into itself.
  listed = sources.list_sites(folder, none)
  volume.create(image, add => {
    var sites = List<Site>(), block_count = 0, cursor = sources.Cursor.new(folder)
    for site, given in listed {
      var files = List<File>()
      for each in given {
        file = cursor.open(each).append_to(add)
        block_count += file.block_count()
        if block_count > max_blocks { fail volume.Fault.too_large }
        files.push(file)
      }

      sites.push(Site { name: site, files })
    }

    Catalog { sites, map: List.filled_by(block_count, block => Block(block)), block_count }
  })
}
