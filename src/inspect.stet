// The commands that only read a volume.
import io
import ./volume { Volume }

pub data NoSuchFile { name: Text }

// Prints the file that's named as SITE/PATH.
pub fn print_file(opened: Volume, name: Str) {
  (site_name, path) = name.cut('/')
  var is_found = false
  io.with_stdout(add => opened.catalog.each_file((site, file, span) => {
    if site.name == site_name and path == file.path[..] {
      is_found = true
      opened.read_file(file, span, add)
    }
  }))

  if not is_found { fail NoSuchFile { name } }
}
