import ./catalog { lay_out }
import ./examples { Example, example }

// Returns a volume with copies of a source file, and one fewer of a target. The target's blocks all
// differ. The source holds these pieces of it, with a block of its own after each.
fn pieced(target_size: Size, pieces: [Span], copies: Size) -> Example {
  target = List.filled_by(target_size, at => Block(at))
  var source = List<Block>()
  for piece in pieces {
    source.extend(piece.of(target))
    source.push(Block(target_size * copies + source.size))
  }

  texts =
    List.filled(copies, ".".repeat(target.size)) + List.filled(copies + 1, ".".repeat(source.size))
  var given = example(texts.map(text => text[..]))
  given.labels = target.repeat(copies) + source.repeat(copies + 1)
  given
}

// Returns how many runs each round shares. A round takes as long as the volume is large.
fn runs_by_round(given: Example, min_run: MinRun) -> List<Size> {
  all = versions.group(lay_out(given.catalog.sites), given.catalog.map, given.labels)
  var map = copy given.catalog.map, users = List.filled(map.size, u32(1)), counts = List<Size>()
  loop {
    shared = share_round(all, 1, edit map, edit users, given.labels, min_run)
    if shared.is_empty() { return counts }
    counts.push(shared.size)
  }
}

// With two copies, a run of the minimum pays for one break, but not for two. At first only the run
// that ends the file has just one.
test "a chain of runs that each wait for the next is shared in one round" {
  pieces = List.filled_by(20, n => Span { start: 1 + 8 * n, end: 9 + 8 * n })
  expect runs_by_round(pieced(161, pieces, 2), 8) == [20]
}
