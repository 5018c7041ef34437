import ./catalog { lay_out }
import ./examples { Example, example, layouts }

fn shared(given: Example) -> List<List<Block>> {
  var map = copy given.catalog.map
  for version in group(lay_out(given.catalog.sites), given.catalog.map, given.labels) {
    version.share(edit map)
  }

  layouts(given.catalog, map)
}

test "identical files share the first copy, however short they are" {
  expect shared(example(["a", "bc", "", "a", "bc", "", "a"]))
    == [[0], [1, 2], [], [0], [1, 2], [], [0]]
}

test "the copy in the fewest extents is kept" {
  expect shared(example(["a b c", "ab c", "abc", "abc"])).all(blocks => blocks == [9, 10, 11])
}

test "a prefix, or the same blocks in another order, is another version" {
  expect shared(example(["ab", "abc", "ba"])) == [[0, 1], [2, 3, 4], [5, 6]]
}

test "files that differ only in trailing zeros are different versions" {
  var given = example(["a", "a"])
  given.catalog.sites[1].files[0].size -= 1
  expect shared(given) == [[0], [1]]
}
