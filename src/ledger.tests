import ./catalog { lay_out }
import ./examples { example, listed_extents }

type Position = Int where 0 <= it < 9
type SmallBlock = u32 where it < 10

test "the counts are those of the map, after any changes" (changes: List<(Position, SmallBlock)>) {
  given = example(["ab c", "", "d", "efghi", ""]).catalog
  var ledger = Ledger.new(lay_out(given.sites), given.map, given.block_count), map = copy given.map
  for (at, block) in changes {
    ledger.paste(at, [block])
    map[at] = block
    expect ledger.map == map and ledger.free == 10 - Set.of(map).size
    expect ledger.extents == listed_extents(given, map)
  }
}
