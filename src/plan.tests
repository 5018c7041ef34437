import random { Rng }
import ./catalog { file_extent_count, max_blocks }
import ./examples { Example, example, layouts, listed_extents }

// Every plan here has to pass the check of its steps, or a real merge would stop.
fn checked_map(given: Example, min_run: MinRun) -> List<Block> {
  planned = plan(given.catalog, given.labels, min_run)
  files = lay_out(given.catalog.sites)
  start = steps.Start { files, map: given.catalog.map, labels: given.labels, min_run }
  expect start.justifies(planned.steps, planned.map)
  planned.map
}

fn merged(files: [Str], min_run: MinRun) -> List<List<Block>> {
  given = example(files)
  layouts(given.catalog, checked_map(given, min_run))
}

fn expect_nothing_to_share(given: Example, min_run: MinRun) {
  planned = plan(given.catalog, given.labels, min_run)
  expect planned.map == given.catalog.map and planned.steps.runs.is_empty()
  expect planned.whole_files == 0 and planned.partial_files == 0
}

test "a run of the minimum is shared, and one block less is left alone" {
  expect merged(["xabcy", "zabcw"], 3)[1] == [5, 1, 2, 3, 9]
  expect merged(["xabcy", "zabcw"], 4)[1] == [5, 6, 7, 8, 9]
}

test "a short file is shared if it's identical, but not if it's part of another" {
  expect merged(["abc", "ab", "ab"], 8) == [[0, 1, 2], [3, 4], [3, 4]]
}

test "the longest match wins, and may reach back over a shorter one" {
  expect merged(["abcx", "yabcde", "abcdez"], 4)[2] == [5, 6, 7, 8, 9, 15]
  expect merged(["abcx", "bcdef", "abcdef"], 3)[2] == [0, 4, 5, 6, 7, 8]
}

test "the least fragmented file is kept, and then the one with the most copies" {
  expect merged(["ab cx", "abcy"], 3) == [[5, 6, 7, 4], [5, 6, 7, 8]]
  expect merged(["abcx", "abcy", "abcy"], 3) == [[4, 5, 6, 3], [4, 5, 6, 7], [4, 5, 6, 7]]
}

test "a run is left alone if the kept copy is too scattered" {
  expect merged(["xa b cy", "zabcw 1 2 3"], 3)[1] == [7, 8, 9, 10, 11, 13, 15, 17]
}

// A hundred sites have one release of a file, and a hundred have another with the same middle.
fn two_releases() -> Example {
  example(List.filled_by(200, site => if site < 100 { "xabcdefghy" } else { "zabcdefghw" }))
}

test "a run isn't worth splitting a hundred copies, whenever they were shared" {
  var given = two_releases()
  if each(false, true) { given.catalog.map = plan(given.catalog, given.labels, 9).map }
  map = plan(given.catalog, given.labels, 8).map
  expect listed_extents(given.catalog, map) == 200
  expect Set.of(map).size == 20
}

// The versions tie. The first file is scattered, so its version is kept in the last, until the two
// are shared. The run is only worth its extents where it starts a file.
test "a second merge changes nothing, though sharing copies has changed which is first" {
  var given = example(["x abcy", "abcz", "abcz", "xabcy"])
  given = given.after(plan(given.catalog, given.labels, 3).map)
  expect plan(given.catalog, given.labels, 3).map == given.catalog.map
}

test "of versions that tie, the one whose kept copy is first is left whole" {
  expect merged(["a bcy", "abcz", "abcz", "abcy"], 3)
    == [[5, 6, 7, 16], [5, 6, 7, 8], [5, 6, 7, 8], [5, 6, 7, 16]]
}

test "a file shares a run with itself" {
  expect merged(["abcxabc"], 3) == [[0, 1, 2, 3, 0, 1, 2]]
  expect merged(["0".repeat(16)], 4)[0] == [0, 1, 2, 3, 0, 1, 2, 3, 0, 1, 2, 3, 0, 1, 2, 3]
}

test "a run that starts with a very common block is found by extending backward" {
  var files = List.filled_by(80, n => "h{n.zero_pad(3)}")
  files.extend(["habc", "habcz"])
  found = merged(files.map(file => file[..]), 4)
  expect found[81][..4] == found[80]
}

test "long stretches of zeros are shared, though a database has many empty pages" {
  log = ".{"0".repeat(400)}."
  found = merged([".0".repeat(each(63, 64, 500)) + ".", log, log], 8)
  expect Set.of(found[1] + found[2]).size == 4 + 8
}

// Blocks that two files use are freed by neither, so the first has to share its zeros in time.
test "a stretch of zeros is shared with itself before another file is pointed at it" {
  log = "x{"0".repeat(400)}."
  found = merged([".0".repeat(each(63, 64, 500)) + ".", log, log], 8)
  expect Set.of(found[1] + found[2]).size <= 3 + 2 * 8
}

type SmallRun = Int where 1 <= it <= 5

const twenty_blocks = "abcdefghijklmnopqrst"

// Those blocks again, in shuffled pieces, and with a few of them changed.
fn rearranged(edit rng: Rng) -> Text {
  var pieces = twenty_blocks.bytes.chunks(rng.between(1, 7)).map(piece => copy piece)
  rng.shuffle(edit pieces)
  changed = pieces.flatten().map(letter => if rng.chance(0.15) { letter - 32 } else { letter })
  (changed + ['!']).utf8_lossy()
}

// The right blocks for the twenty and a rearranged file, if those are the first on the volume.
// Neither file repeats a block, so each has one possible match, and the answer is plain.
fn with_common_runs_shared(second: Str, min_run: MinRun) -> List<List<Block>> {
  var expected = List.filled_by(second.size, at => Block(20 + at))
  for start in 0..=second.size - min_run {
    source = twenty_blocks.find_bytes(second[start..start + min_run]) else continue
    for offset in 0..min_run { expected[start + offset] = Block(source + offset) }
  }

  [List.filled_by(20, at => Block(at)), expected]
}

test "two files share exactly their common runs of the minimum or more" (
  seed: u16,
  min_run: SmallRun,
) {
  var rng = random.new(seed)
  second = rearranged(edit rng)
  expect merged([twenty_blocks, second], min_run) == with_common_runs_shared(second, min_run)
}

type LongerRun = Int where 2 <= it <= 6

// The crowd has two copies, so it's preferred, and its blocks are the first to be kept.
test "no number of short matches can hide a run" (seed: u16, min_run: LongerRun) {
  var rng = random.new(seed), crowd = ""
  second = rearranged(edit rng)
  for start in 0..20 {
    piece = twenty_blocks[start..].first_bytes(rng.between(1, min_run - 1))
    if rng.chance(0.8) { crowd.add("{piece}.".repeat(rng.between(50, 100))) }
  }

  var given = example([twenty_blocks, second, crowd, crowd])
  given.labels.copy_items(41, 41 + crowd.size, crowd.size)  // Their dots are the same too.
  found = layouts(given.catalog, checked_map(given, min_run))
  expect found[..2] == with_common_runs_shared(second, min_run)
}

// Files that are pieced together from one another, over a few letters, and sometimes scattered.
fn tangled_files(edit rng: Rng) -> List<Text> {
  var files = List<Text>()
  letters = rng.between(1, 9)
  for _ in 0..rng.between(1, 7) {
    var file = ""
    for _ in 0..rng.below(6) {
      if rng.choice(files) is some(other) and rng.chance(0.6) {
        start = rng.below(other.size + 1)
        file.add(other[start..].first_bytes(12))
      } else {
        for _ in 0..rng.below(5) { file.push('a' + u8(rng.below(letters))) }
        if rng.chance(0.3) { file.add(" ") }
      }
    }

    if rng.chance(0.2) { files.push(file) }
    files.push(file)
  }

  files
}

fn tangle(seed: Int) -> Example {
  var rng = random.new(seed)
  example(tangled_files(edit rng).map(file => file[..]))
}

fn scattered(file: Str, edit rng: Rng) -> Text {
  var spaced = ""
  for letter in file.replace(" ", "").bytes {
    if rng.chance(0.2) { spaced.push(' ') }
    spaced.push(letter)
  }

  spaced
}

// Tangled files with several copies of each, in any order. Each copy is scattered in its own way.
fn much_copied(seed: Int) -> Example {
  var rng = random.new(seed), copies = List<Text>()
  most_copies = rng.between(2, 7)
  for file in tangled_files(edit rng) {
    for _ in 0..=rng.below(most_copies) { copies.push(scattered(file, edit rng)) }
  }

  rng.shuffle(edit copies)
  example(copies.map(file => file[..]))
}

// Whether the window of `size` blocks at `start` in this file also occurs somewhere else.
fn is_repeated(contents: [List<Block>], file: Size, start: Size, size: Size) -> Bool {
  for other, blocks in contents {
    for at in 0..=blocks.size - size {
      if other == file and (at - start).abs() < size { continue }
      if blocks[at..at + size] == contents[file][start..start + size] { return true }
    }
  }

  false
}

fn expect_rules(given: Example, map: [Block], min_run: MinRun) {
  before = layouts(given.catalog, given.catalog.map)
  after = layouts(given.catalog, map)
  contents = before.map(blocks => blocks.map(block => given.labels[block]))
  expect after.map(blocks => blocks.map(block => given.labels[block])) == contents
  expect map.all(block => given.catalog.map.has(block))

  for file, blocks in after {
    twins = List.filled_by(after.size, at => at).filter(at => contents[at] == contents[file])
    expect twins.all(twin => after[twin] == blocks)

    // A block is the file's own or an identical file's, unless it's in a long enough match.
    for at, block in blocks {
      if twins.any(twin => before[twin][at] == block) { continue }
      starts = List.filled_by(min_run, back => at - back)
      expect starts.any(start => {
        0 <= start <= blocks.size - min_run and is_repeated(contents, file, start, min_run)
      })
    }
  }
}

test "merging again and again, with any minimums, keeps the rules" (
  seed: u32,
  minimums: [SmallRun; 3],
) {
  var given = if each(false, true) { much_copied(seed) } else { tangle(seed) }
  for min_run in minimums {
    map = checked_map(given, min_run)
    expect_rules(given, map, min_run)
    given = given.after(map)
    expect_nothing_to_share(given, min_run)
  }
}

test "every two extents that a merge adds have freed at least the minimum" (
  seed: u32,
  min_run: SmallRun,
) {
  given = tangle(seed)
  map = checked_map(given, min_run)
  freed = given.catalog.map.size - Set.of(map).size
  added = listed_extents(given.catalog, map) - listed_extents(given.catalog, given.catalog.map)
  expect 2 * freed >= added * min_run
}

fn expect_extents_paid_for(files: Catalog, before: [Block], after: [Block], min_run: MinRun) {
  freed = Set.of(before).size - Set.of(after).size
  added = listed_extents(files, after) - listed_extents(files, before)
  expect 2 * freed >= added * min_run
  expect freed > 0 or after == before
}

test "in any merge, the runs pay for their extents with no help from identical files" (
  seed: u32,
  minimums: [SmallRun; 3],
) {
  var given = much_copied(seed)
  for min_run in minimums {
    without_runs = plan(given.catalog, given.labels, max_blocks).map
    map = checked_map(given, min_run)
    expect_extents_paid_for(given.catalog, given.catalog.map, map, min_run)
    expect_extents_paid_for(given.catalog, without_runs, map, min_run)
    given = given.after(map)
  }
}

// The kept release has one copy more than the other, and their only run is the letters.
test "a run is shared exactly when it pays for the extents of every copy" {
  (size, copies, min_run) = (each(1..=12), each(1..=4), each(1..=5))
  (head, tail, is_later) = (each("", "<"), each("", ">"), each(false, true))
  run = "abcdefghijkl"[..size]
  files = List.filled(copies + 1, "({run})") + List.filled(copies, "{head}{run}{tail}")
  var given = example(files.map(file => file[..]))
  if is_later {
    given.catalog.map = plan(given.catalog, given.labels, max_blocks).map
  }

  after = layouts(given.catalog, plan(given.catalog, given.labels, min_run).map)
  is_worth = size >= min_run and 2 * size >= copies * (head.size + tail.size) * min_run
  for blocks in after[copies + 1..] {
    expect (blocks[head.size..head.size + size] == after[0][1..=size]) == is_worth
  }
}

// Returns the volume after an update has written some of its files afresh, each in one extent.
fn with_newcomers(given: Example, seed: Int) -> Example {
  var rng = random.new(seed), next = given
  given.catalog.each_file((_, _, span) => {
    if not rng.chance(0.3) { return }
    for at in span.start..span.end {
      next.catalog.map[at] = Block(next.labels.size)
      next.labels.push(given.labels[given.catalog.map[at]])
    }
  })

  next.catalog.block_count = next.labels.size
  next.after(next.catalog.map)
}

test "a merge keeps the rules when newcomers have joined the shared copies" (
  seed: u32,
  minimums: [SmallRun; 3],
) {
  var given = if each(false, true) { much_copied(seed) } else { tied(seed) }
  for round, min_run in minimums {
    map = checked_map(given, min_run)
    expect_rules(given, map, min_run)

    // Sharing identical files may free nothing, as in the next test, but it never costs anything.
    (before, midway) = (given.catalog.map, plan(given.catalog, given.labels, max_blocks).map)
    expect Set.of(midway).size <= Set.of(before).size
    expect listed_extents(given.catalog, midway) <= listed_extents(given.catalog, before)
    expect_extents_paid_for(given.catalog, midway, map, min_run)
    given = given.after(map)
    expect_nothing_to_share(given, min_run)
    given = with_newcomers(given, seed + round)
  }
}

test "a newcomer in fewer extents is kept, even if other files hold all of the old copy" {
  var given = example(["abx", "ycd", "abcd", "abcd"])
  given = given.after([0, 1, 2, 3, 4, 5, 0, 1, 4, 5, 10, 11, 12, 13])
  expect layouts(given.catalog, checked_map(given, 3))
    == [[0, 1, 2], [3, 4, 5], [10, 11, 12, 13], [10, 11, 12, 13]]
}

test "a changed file counts once, and as whole only if it newly shares the kept copy" (
  seed: u32,
  minimums: [SmallRun; 3],
) {
  var given = much_copied(seed)
  has_newcomers = each(false, true)
  for min_run in minimums {
    planned = plan(given.catalog, given.labels, min_run)
    before = layouts(given.catalog, given.catalog.map)
    after = layouts(given.catalog, planned.map)
    var whole_files = 0, partial_files = 0
    for file, blocks in after {
      if blocks == before[file] { continue }
      twins = List.filled_by(after.size, at => at).filter(at => after[at] == blocks)
      kept = twins.min_by(twin => {
        (file_extent_count(before[twin]), -before.count(other => other == before[twin]))
      }) else panic("it's its own twin")

      if before[file] == before[kept] { partial_files += 1 } else { whole_files += 1 }
    }

    expect (planned.whole_files, planned.partial_files) == (whole_files, partial_files)
    given = given.after(planned.map)
    if has_newcomers { given = with_newcomers(given, seed + min_run) }
  }
}

// Versions that overlap and have the same number of copies, so that they often tie for preference.
fn tied(seed: Int) -> Example {
  var rng = random.new(seed), files = List<Text>()
  copies = rng.between(1, 4)
  for _ in 0..rng.between(2, 5) {
    file = "abcdefghij"[rng.below(4)..10 - rng.below(4)]
    version = ["", "<", "("][rng.below(3)] + file + ["", ">", ")"][rng.below(3)]
    for _ in 0..copies { files.push(scattered(version, edit rng)) }
  }

  rng.shuffle(edit files)
  example(files.map(file => file[..]))
}

test "a second merge changes nothing, however the versions tie" (seed: u32) {
  min_run = each(1..=5)
  var given = tied(seed)
  map = checked_map(given, min_run)
  expect_rules(given, map, min_run)
  given = given.after(map)
  expect_nothing_to_share(given, min_run)
}

// Speed is judged by stet's limit on a test's steps, which setting a time limit would lift.
test "one short stretch of zeros doesn't slow the merging of long ones" {
  var rng = random.new(1)
  sizes = [8] + List.filled_by(40, _ => rng.between(20_000, 30_000))
  found = merged(sizes.map(size => ".{"0".repeat(size)}.").map(file => file[..]), 8)

  // Each file keeps its two ends, and any zeros left over that are too few to pay for an extent.
  kept_zeros = 8 + sizes.sum(size => if size % 8 < 4 { size % 8 } else { 0 })
  expect Set.of(found.flatten()).size == 2 * sizes.size + kept_zeros
}

// Three copies of a short stretch, which is therefore kept, and then one or two each of 8 long
// ones.
fn repeating_files(pattern: Str, min_run: MinRun, edit rng: Rng) -> List<Text> {
  var files = List.filled(3, "<{pattern.repeat(min_run + rng.below(min_run))}>")
  for n in 0..8 {
    stretch = pattern.repeat(rng.between(60_000, 90_000) / pattern.size)
    files += List.filled(if rng.chance(0.2) { 2 } else { 1 }, "{n}{stretch}{n}")
  }

  files
}

test "long stretches of anything that repeats are merged in good time, and nearly all freed" {
  (pattern, min_run, is_one_file) = (each("z", "ab", "aab"), each(8, 13), each(false, true))
  var rng = random.new(pattern.size * 100 + min_run)
  var files = repeating_files(pattern, min_run, edit rng)
  if is_one_file { files = [files.join(".")] }
  found = merged(files.map(file => file[..]), min_run)

  // Each stretch may keep a piece for the rest of it to share, and a piece that's left over.
  expect Set.of(found.flatten()).size <= 9 * 4 * min_run
}
