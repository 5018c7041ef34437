import ./catalog { lay_out }
import ./examples { example }

test "a plan pays for the extents that it adds in every file" {
  given = example(["xabcdy", "zabcdw", "zabcdw"]).catalog
  files = lay_out(given.sites)
  before = given.map[..12] + given.map[6..12]
  split: List<Block> = [6, 1, 2, 3, 4, 11]
  after = before[..6] + split + split
  expect pays_for_extents(files, before, after, 18, 2)
  expect not pays_for_extents(files, before, after, 18, 3)
  expect pays_for_extents(files, before, before, 18, 8)
}
