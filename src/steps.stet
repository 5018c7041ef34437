// Checks the steps by which a plan says that it reached its map, by taking them again.
//
// First each file takes the blocks of an identical one, which may be itself. Then the runs are
// shared, one at a time. The rules are worked out afresh here, so a planner's slip can't pass.
part proofs/steps

import ./catalog { Block, PlacedFile, extent_total, file_at, is_end_to_end, start_of }
import ./ledger { Ledger }
import ./matches { MinRun, Run, holds_same }
import ./space { free_total }

// The `size` positions from each target are pointed at the blocks of those from `source`. There's a
// target in each identical copy of one file.
pub data SharedRun { targets: List<Size>, source: Size, size: Size }

pub data Steps {
  kept: List<Size>,  // by file, the number of the identical file whose blocks it takes
  runs: List<SharedRun>,
}

// What a merge starts with.
pub type Start {
  pub files: [PlacedFile],
  pub map: [Block],
  pub labels: [Block],
  pub min_run: MinRun,
}

// Whether `after` can be reached by sharing identical files, and then matches of the minimum or
// more that each pay for their extents.
pub spec fn Start.leads_to(self, after: [Block]) -> Bool {
  any midway: List<Block> {
    any runs: List<SharedRun> { @leads_by(midway, runs) and after == replayed(midway, runs) }
  }
}

spec fn Start.leads_by(self, midway: [Block], runs: [SharedRun]) -> Bool {
  (every file in @files { @takes_twin(file, midway) })
    and every run in runs { @is_long_enough(run) }
    and every n, run in runs { @pays(run, replayed(midway, runs[..n])) }
}

spec fn Start.takes_twin(self, file: PlacedFile, midway: [Block]) -> Bool {
  any twin in @files {
    @are_identical(file, twin)
      and file.span.end <= midway.size
      and twin.span.end <= @map.size
      and midway[file.span.start..file.span.end] == @map[twin.span.start..twin.span.end]
  }
}

spec fn Start.are_identical(self, a: PlacedFile, b: PlacedFile) -> Bool {
  a.size == b.size
    and a.span.size() == b.span.size()
    and @is_match(a.span.start, b.span.start, a.span.size())
}

spec fn Start.is_long_enough(self, run: SharedRun) -> Bool {
  every target in run.targets { @is_long_match(target, run.source, run.size) }
}

spec fn Start.is_long_match(self, target: Int, source: Int, size: Int) -> Bool {
  size >= @min_run
    and (target - source).abs() >= size
    and @is_in_one_file(target, size)
    and @is_in_one_file(source, size)
    and @is_match(target, source, size)
}

spec fn Start.is_in_one_file(self, start: Int, size: Int) -> Bool {
  any file in @files { file.span.start <= start and start + size <= file.span.end }
}

spec fn Start.is_match(self, a: Int, b: Int, size: Int) -> Bool {
  every offset in 0..size { holds_same(a + offset, b + offset, @map, @labels) }
}

// Whether sharing this run frees a block, and half the minimum for each extent that it adds to the
// whole volume. Its targets already have the same blocks, so sharing them is no part of the saving.
spec fn Start.pays(self, run: SharedRun, map: [Block]) -> Bool {
  after = with_run(map, run)
  freed = free_total(after, @labels.size) - free_total(map, @labels.size)
  added = extent_total(@files, after) - extent_total(@files, map)
  are_shared(run, map) and freed > 0 and 2 * freed >= added * @min_run
}

spec fn are_shared(run: SharedRun, map: [Block]) -> Bool {
  (every target in run.targets { target + run.size <= map.size }) and every target in run.targets {
    map[target..target + run.size] == map[run.targets[0]..run.targets[0] + run.size]
  }
}

spec fn replayed(map: [Block], runs: [SharedRun]) -> [Block] {
  claim result.size == map.size

  last = runs.last() else return map
  with_run(replayed(map, runs[..runs.size - 1]), last)
}

spec fn with_run(map: [Block], run: SharedRun) -> [Block] {
  claim result.size == map.size

  if run.source + run.size > map.size { return map }
  pasted(map, run.targets, map[run.source..run.source + run.size])
}

spec fn pasted(map: [Block], targets: [Size], blocks: [Block]) -> [Block] {
  claim result.size == map.size

  last = targets.last() else return map
  earlier = pasted(map, targets[..targets.size - 1], blocks)
  if last + blocks.size > earlier.size { return earlier }
  earlier[..last] + blocks + earlier[last + blocks.size..]
}

// The harm to rule out, told by the two maps alone. Outside any match of the minimum, each file has
// the blocks that it had, or else those that one identical file had.
pub spec fn Start.spares_short_matches(self, after: [Block]) -> Bool {
  every file in @files {
    any twin in @files { @is_kept_like(file, twin, after) }
  }
}

spec fn Start.is_kept_like(self, file: PlacedFile, twin: PlacedFile, after: [Block]) -> Bool {
  @are_identical(file, twin) and every at in file.span.start..file.span.end {
    after.get(at) == @map.get(at - file.span.start + twin.span.start) or @is_in_long_match(at)
  }
}

spec fn Start.is_in_long_match(self, at: Int) -> Bool {
  any run: Run {
    run.target <= at < run.target + run.size and @is_long_match(run.target, run.source, run.size)
  }
}

// Whether each step is allowed, and together they make `after`.
pub fn Start.justifies(self, steps: Steps, after: [Block]) -> Bool {
  proved require is_end_to_end(@files)
  claim if result { @leads_to(after) and @spares_short_matches(after) }

  map = @share_twins(steps.kept) else return false
  spec midway = map
  var ledger = Ledger.new(@files, map, @labels.size)
  for n, run in steps.runs {
    invariant ledger.map == replayed(midway, steps.runs[..n])
    invariant every done in steps.runs[..n] { @is_long_enough(done) }
    invariant every k, done in steps.runs[..n] { @pays(done, replayed(midway, steps.runs[..k])) }

    if not @allows(run) or not @share_and_weigh(run, edit ledger) { return false }
  }

  proof steps_spare_short_matches(self, midway, steps.runs)
  ledger.map == after
}

// Returns whether the run paid.
fn Start.share_and_weigh(self, run: SharedRun, edit ledger: Ledger) -> Bool {
  proved require ledger.files == @files and ledger.block_count() == @labels.size
  claim ledger.files == @files and ledger.block_count() == @labels.size
  claim if result {
    ledger.map == with_run(old ledger.map, run) and @pays(run, old ledger.map)
  }

  first = run.targets.first() else return false
  for target in run.targets {
    if ledger.map[target..target + run.size] != ledger.map[first..first + run.size] { return false }
  }

  (free, extents) = (ledger.free, ledger.extents)
  blocks = copy ledger.map[run.source..run.source + run.size]
  for done, target in run.targets {
    invariant ledger.map == pasted(old ledger.map, run.targets[..done], blocks)

    ledger.paste(target, blocks)
  }

  freed = ledger.free - free
  freed > 0 and 2 * freed >= i128(ledger.extents - extents) * @min_run
}

// Returns the map in which each file has its kept copy's blocks, or none if the two aren't
// identical.
fn Start.share_twins(self, kept: [Size]) -> List<Block>? {
  proved require is_end_to_end(@files)
  claim if result is some(midway) {
    every file in @files { @takes_twin(file, midway) }
  }

  if kept.size != @files.size { return none }
  var map = List<Block>()
  map.reserve(@map.size)
  for n, file in @files {
    invariant map.size == start_of(@files, n)

    twin = try @files.get(kept[n])
    if twin.size != file.size
        or not @has_match(file.span.start, twin.span.start, file.span.size()) {
      return none
    }

    map.extend(twin.span.of(@map))
  }

  map
}

fn Start.allows(self, run: SharedRun) -> Bool {
  claim if result { @is_long_enough(run) }

  run.size >= @min_run and @has_in_one_file(run.source, run.size) and run.targets.all(target => {
    (target - run.source).abs() >= run.size
      and @has_in_one_file(target, run.size)
      and @has_match(target, run.source, run.size)
  })
}

fn Start.has_in_one_file(self, start: Size, size: Size) -> Bool {
  claim if result { @is_in_one_file(start, size) }

  @files.get(file_at(@files, start)) is some(file)
    and file.span.start <= start
    and start + size <= file.span.end
}

fn Start.has_match(self, a: Size, b: Size, size: Size) -> Bool {
  claim if result { @is_match(a, b, size) }

  for offset in 0..size {
    if @labels[@map[a + offset]] != @labels[@map[b + offset]] { return false }
  }

  true
}
