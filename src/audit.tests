import ./examples { example }

test "a plan pays for the extents that it adds in every file" {
  var files = example(["xabcdy", "zabcdw", "zabcdw"]).catalog
  files.map.copy_items(6, 12, 6)
  split: List<Block> = [6, 1, 2, 3, 4, 11]
  after = files.map[..6] + split + split
  expect pays_for_extents(files, after, 2) and not pays_for_extents(files, after, 3)
  expect pays_for_extents(files, files.map, 8)
}
