import ./examples { example }

// Extends the match between a position in the second file and one in the first.
fn extended(first: Str, second: Str, source_at: Size, target_at: Size) -> Run {
  given = example([first, second])
  source = Place { at: source_at, file: Span { start: 0, end: first.size } }
  file = Span { start: first.size, end: first.size + second.size }
  extend(Place { at: first.size + target_at, file }, source, given.catalog.map, given.labels)
}

test "a match grows both ways, from any of its blocks" {
  offset = each(0..4)
  expect extended("xabcdy", "zzabcdw", 1 + offset, 2 + offset)
    == Run { target: 8, source: 1, size: 4 }
}

test "a run stops at the ends of both files" {
  expect extended("aa", "aaaa", 1, 2) == Run { target: 3, source: 0, size: 2 }
  expect extended("aaaa", "aa", 2, 1) == Run { target: 4, source: 1, size: 2 }
}

test "a run in one file doesn't overlap its source" {
  given = example(["abababab"])
  file = Span { start: 0, end: 8 }
  expect extend(Place { at: 3, file }, Place { at: 1, file }, given.catalog.map, given.labels)
    == Run { target: 3, source: 1, size: 2 }
}

// Whether positions 1 to 4 of a second file should be pointed at a first file of four blocks.
fn is_worth(kept: [Block], users_of_own: u32, min_run: MinRun) -> Bool {
  var users = List.filled(20, u32(1))
  users[11..14].fill(users_of_own)
  map = kept + [10, 11, 12, 13, 14, 15]
  Run { target: 5, source: 0, size: 4 }.is_worth_sharing(
    Version { keeper: Span { start: 4, end: 10 }, others: [] },
    map,
    users,
    min_run,
  )
}

test "a run of exactly the minimum is worth sharing, and a shorter one isn't" {
  expect is_worth([0, 1, 2, 3], 1, 4) and not is_worth([0, 1, 2, 3], 1, 5)
}

test "a scattered source has to save more for its extents" {
  expect not is_worth([0, 1, 4, 5], 1, 3) and is_worth([0, 1, 4, 5], 1, 2)
  expect not is_worth([0, 2, 4, 6], 1, 2) and is_worth([0, 2, 4, 6], 1, 1)
}

test "blocks that other files still use don't count as a saving" {
  expect not is_worth([0, 1, 2, 3], 2, 2) and is_worth([0, 1, 2, 3], 2, 1)
  expect not justifies(0, -1, 1)
}
