// Names stretches of blocks by their bytes, as labels name single blocks. A *window* is a fixed
// number of positions in one file.
import ./catalog { Block, Span, no_block }

// Returns, by position, a name for the window of `width` that starts there. Two have the same name
// exactly when they hold the same bytes. It's `no_block` where none starts, and otherwise is below
// the size of the map or of the labels.
pub fn name(files: [Span], map: [Block], labels: [Block], width: Size) -> List<u32> {
  var names = List.filled(map.size, no_block)
  for file in files {
    for at in file.start..file.end { names[at] = labels[map[at]] }
  }

  // Each step joins two windows that touch or overlap, and so up to doubles the width.
  var done = 1, by_parts = Map<(u32, u32), u32>()
  while done < width {
    step = min(done, width - done)
    by_parts.clear()
    for file in files {
      for at in file.start..file.end {
        names[at] = if at + done + step <= file.end {
          by_parts.get_or_insert((names[at], names[at + step]), u32(at))
        } else {
          no_block
        }
      }
    }

    done += step
  }

  names
}
