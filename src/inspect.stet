// The commands that only read a volume.
import codec
import io
import printf
import sha256
import system
import ./catalog { Catalog, Extent, block_size }
import ./space
import ./volume { Volume }

pub data NoSuchFile { name: Text }

// Prints the file that's named as SITE/PATH.
pub fn print_file(opened: Volume, name: Str) {
  (site_name, path) = name.cut('/')
  var is_found = false
  io.with_stdout(add => opened.catalog.each_file((site, file, span) => {
    if site.name == site_name and path == file.path[..] {
      is_found = true
      opened.read_file(file, span, add)
    }
  }))

  if not is_found { fail NoSuchFile { name } }
}

// Prints each file's SHA-256 as sha256sum does, so that `sha256sum -c` can check them.
pub fn print_sums(opened: Volume) {
  io.with_stdout(add => opened.catalog.each_file((site, file, span) => {
    var hash = sha256.Sha256.new()
    opened.read_file(file, span, bytes => hash.add(bytes))
    add(sum_line(codec.hex(hash.digest()), "{site.name}/{file.path}"))
  }))
}

fn sum_line(digest: Str, name: Str) -> List<u8> {
  escaped = name.replace("\\", "\\\\").replace("\n", "\\n").replace("\r", "\\r")
  mark = if escaped == name { "" } else { "\\" }
  system.raw_name_bytes("{mark}{digest}  {escaped}\n")
}

expect sum_line("00", "a/b\nc") == "\\00  a/b\\nc\n".bytes

// Prints a line for each file: its name, its size in bytes and its blocks, with tabs between them.
pub fn print_files(listed: Catalog) {
  io.with_stdout(add => listed.each_file((site, file, span) => {
    name = printf.replace_control_chars("{site.name}/{file.path}")
    blocks = catalog.extents(span.of(listed.map)).map(extent_text).join(",")
    add("{name}\t{file.size}\t{blocks}\n")
  }))
}

fn extent_text(extent: Extent) -> Text {
  if extent.count == 1 { return "{extent.first}" }
  "{extent.first}-{extent.first + extent.count - 1}"
}

pub fn status(shown: Catalog) -> Text {
  free = space.count_free(shown.map, shown.block_count)
  extents = catalog.volume_extent_count(catalog.lay_out(shown.sites), shown.map)
  """
    Sites:     {shown.sites.size.with_commas()}
    Files:     {shown.sites.sum(site => site.files.size).with_commas()}
    Extents:   {extents.with_commas()}
    Contents:  {blocks_text(shown.map.size)}
    Used:      {blocks_text(shown.block_count - free)}
    Free:      {blocks_text(free)}

    """
}

fn blocks_text(count: Int) -> Text {
  "{count.with_noun("block", "blocks")} ({printf.format_size(count * block_size, :binary)})"
}
