import ./catalog { lay_out }
import ./examples { Example, example, layouts }

fn shared(given: Example) -> List<List<Block>> {
  var map = copy given.catalog.map
  for version in group(lay_out(given.catalog.sites), given.catalog.map, given.labels) {
    version.share(edit map)
  }

  layouts(given.catalog, map)
}

test "identical files share the first copy, however short they are" {
  expect shared(example(["a", "bc", "", "a", "bc", "", "a"]))
    == [[0], [1, 2], [], [0], [1, 2], [], [0]]
}

test "the copy in the fewest extents is kept" {
  expect shared(example(["a b c", "ab c", "abc", "abc"])).all(blocks => blocks == [9, 10, 11])
}

test "of copies in equally few extents, the most shared is kept, and then the first" {
  var given = example(List.filled(6, "ab"))
  given.catalog.map = [0, 1, 2, 3, 2, 3, 4, 5, 4, 5, 4, 5]
  expect shared(given).all(blocks => blocks == [4, 5])
  given.catalog.map = [0, 1, 4, 5, 2, 3, 2, 3, 4, 5, 6, 7]
  expect shared(given).all(blocks => blocks == [4, 5])
}

test "fewer extents count for more than sharers do" {
  var given = example(["a b", "a b", "ab"])
  given.catalog.map = [0, 2, 0, 2, 6, 7]
  expect shared(given).all(blocks => blocks == [6, 7])
}

test "only a file with exactly the same blocks is a sharer" {
  var given = example(["ab", "ab", "abc", "a"])
  given.catalog.map = [0, 1, 2, 3, 2, 3, 6, 2]
  expect shared(given) == [[0, 1], [0, 1], [2, 3, 6], [2]]

  // The third file lacks the second's trailing zero, but has its block.
  given = example(["a", "a", "a"])
  given.catalog.sites[2].files[0].size -= 1
  given.catalog.map = [0, 1, 1]
  expect shared(given) == [[1], [1], [1]]
}

test "a prefix, or the same blocks in another order, is another version" {
  expect shared(example(["ab", "abc", "ba"])) == [[0, 1], [2, 3, 4], [5, 6]]
}

test "files that differ only in trailing zeros are different versions" {
  var given = example(["a", "a"])
  given.catalog.sites[1].files[0].size -= 1
  expect shared(given) == [[0], [1]]
}
