import random
import ./catalog { lay_out }
import ./examples { Example, example }

// Returns a volume with copies of a source file, and one fewer of a target. The target's blocks all
// differ. The source holds these pieces of it, with a block of its own after each.
fn pieced(target_size: Size, pieces: [Span], copies: Size) -> Example {
  target = List.filled_by(target_size, at => Block(at))
  var source = List<Block>()
  for piece in pieces {
    source.extend(piece.of(target))
    source.push(Block(target_size * copies + source.size))
  }

  texts =
    List.filled(copies, ".".repeat(target.size)) + List.filled(copies + 1, ".".repeat(source.size))
  var given = example(texts.map(text => text[..]))
  given.labels = target.repeat(copies) + source.repeat(copies + 1)
  given
}

// Returns how many runs each round shares. A round takes as long as the volume is large.
fn runs_by_round(given: Example, min_run: MinRun) -> List<Size> {
  all = versions.group(lay_out(given.catalog.sites), given.catalog.map, given.labels)
  var search = Search.new(all, given.catalog.map, given.labels, min_run), counts = List<Size>()
  names = search.window_names(all)
  loop {
    shared = search.share_round(all, names)
    if shared.is_empty() { return counts }
    counts.push(shared.size)
  }
}

// With two copies, a run of the minimum pays for one break, but not for two. At first only the run
// that ends the file has just one.
test "a chain of runs that each wait for the next is shared in one round" {
  pieces = List.filled_by(20, n => Span { start: 1 + 8 * n, end: 9 + 8 * n })
  expect runs_by_round(pieced(161, pieces, 2), 8) == [20]
}

type SmallRun = Int where 2 <= it <= 8
type Copies = Int where 1 <= it <= 4

// The pieces touch, overlap or leave gaps, and many of them are only just worth sharing.
test "a file of any number of pieces is done in a few rounds" (
  seed: u32,
  min_run: SmallRun,
  copies: Copies,
) {
  var rng = random.new(seed), pieces = List<Span>(), end = 1
  (most_extra, most_overlap) = (rng.below(2 * min_run), rng.below(2 * min_run))
  for _ in 0..rng.between(1, 100) {
    start = if rng.chance(0.03) { end + 1 } else { max(1, end - rng.between(0, most_overlap)) }
    end = max(end + 1, start + min_run + rng.between(0, most_extra))
    pieces.push(Span { start, end })
  }

  rng.shuffle(edit pieces)
  expect runs_by_round(pieced(end, pieces, copies), min_run).size <= 4
}
