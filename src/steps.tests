import ./audit
import ./catalog { lay_out }
import ./examples { Example, example }

// Whether the check passes these steps, and the map that they really make.
fn passes(given: Example, kept: [Size], runs: [SharedRun], min_run: MinRun) -> Bool {
  files = lay_out(given.catalog.sites)
  var after = kept.flat_map(twin => copy files[twin].span.of(given.catalog.map))
  for run in runs {
    for target in run.targets { after.copy_items(run.source, target, run.size) }
  }

  start = Start { files, map: given.catalog.map, labels: given.labels, min_run }
  start.justifies(Steps { kept: copy kept, runs: copy runs }, after)
}

fn passes_run(files: [Str], targets: [Size], source: Size, size: Size, min_run: MinRun) -> Bool {
  kept = List.filled_by(files.size, n => Size(n))
  passes(example(files), kept, [SharedRun { targets: copy targets, source, size }], min_run)
}

test "a file may only take the blocks of one with the same bytes and the same size" {
  expect passes(example(["ab", "", "ab"]), each([0, 1, 0], [2, 1, 2], [0, 1, 2]), [], 8)
  expect not passes(example(["ab", each("ac", "cb", "abc", "a")]), [0, 0], [], 8)

  var given = example(["ab", "ab"])
  given.catalog.sites[1].files[0].size -= 1
  expect not passes(given, [0, 0], [], 8)
}

test "a run has to be a match of the minimum or more" {
  expect passes_run(["abcx", "abcy"], [4], 0, 3, 3)
  expect not passes_run(["abcx", "abcy"], [4], 0, 3, 4)
  expect not passes_run(["abcx", "abcy"], [4], 0, 4, 3)
}

test "a run can't reach the minimum by crossing into another file, or by overlapping itself" {
  expect not passes_run(["abcdx", "ab", "cd"], [5], 0, 4, 4)
  expect not passes_run(["abcdx", "ab", "cd"], [0], 5, 4, 4)
  expect not passes_run(["ababab"], [2], 0, 4, 4)
}

test "a short match is refused, though it's safe and the steps leave it out" {
  given = example(["abx", "aby"])
  files = lay_out(given.catalog.sites)
  start = Start { files, map: given.catalog.map, labels: given.labels, min_run: 3 }
  expect start.justifies(Steps { kept: [0, 1], runs: [] }, [0, 1, 2, 3, 4, 5])
  expect not start.justifies(Steps { kept: [0, 1], runs: [] }, [0, 1, 2, 0, 1, 5])
  expect not start.justifies(Steps { kept: each([0], [0, 2]), runs: [] }, [0, 1, 2, 3, 4, 5])
}

test "a run pays for its extents in every copy" {
  given = example(["xabcdy", "zabcdw", "zabcdw"])
  run = SharedRun { targets: [7, 13], source: 1, size: 4 }
  expect passes(given, [0, 1, 1], [run], 2) and not passes(given, [0, 1, 1], [run], 3)

  // Nor may it count the blocks that sharing the copies would free.
  expect not passes(given, [0, 1, 2], [run], 3)
}

test "a run has to free a block" {
  run = SharedRun { targets: [4], source: 0, size: 3 }
  expect not passes(example(["abcx", "abcy"]), [0, 1], [run, run], 3)
  expect not passes(example(["abcx", "abcy", "abcy"]), [0, 1, 1], [run], 3)
}

test "neither identical files nor other runs can pay for a run" {
  given = example(["xa b cy", "zabcw", "defghijk", "defghijk", "defghijkl"])
  good = SharedRun { targets: [26], source: 10, size: 8 }
  poor = SharedRun { targets: [6], source: 1, size: 3 }
  expect passes(given, [0, 1, 2, 2, 4], [good], 3)
  expect not passes(given, [0, 1, 2, 2, 4], each([poor], [good, poor], [poor, good]), 3)

  // The volume as a whole would gain enough.
  before = given.catalog.map
  after = before[..6] + before[1..4] + before[9..18] + before[10..18] + before[26..]
  files = lay_out(given.catalog.sites)
  expect audit.pays_for_extents(files, before, after, given.catalog.block_count, 3)
}
