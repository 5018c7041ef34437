// Names stretches of blocks by their bytes, as labels name single blocks. A *window* is a fixed
// number of positions in one file.
import ./catalog { Block }

// Takes each file's labels, and returns a name for each of its windows of `width`, in order. Two
// have the same name exactly when they hold the same bytes.
pub fn name(take files: List<List<Block>>, width: Size) -> List<List<u32>> {
  var names = files, done = 1, by_parts = Map<(u32, u32), u32>()

  // Each step joins two windows that touch or overlap, and so up to doubles the width.
  while done < width {
    step = min(done, width - done)
    by_parts.clear()
    for edit file in names {
      count = max(file.size - step, 0)
      for at in 0..count {
        file[at] = by_parts.get_or_insert((file[at], file[at + step]), u32(by_parts.size))
      }

      file.truncate(count)
    }

    done += step
  }

  names
}
