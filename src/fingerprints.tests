import random

// Offers the fingerprints in as many passes as it takes. Returns the first block with each block's
// fingerprint, and the number of passes.
fn firsts(fingerprints: [u64], allowance: Allowance) -> (List<Block>, Int) {
  var table = Table.new(allowance, fingerprints.size), passes = 0
  var found = List.filled(fingerprints.size, no_block)
  loop {
    passes += 1
    for block, fingerprint in fingerprints {
      if found[block] != no_block { continue }
      if table.offer(fingerprint, Block(block)) is some(first) and first != block {
        found[block] = first
      }
    }

    expect table.size_in_bytes() <= allowance
    if not table.finish_slice(block => found[block] = block) { return (found, passes) }
  }
}

fn plain_firsts(fingerprints: [u64]) -> List<Block> {
  fingerprints.map(each => Block(fingerprints.find(each) else panic("it's in the list")))
}

type SmallAllowance = Int where 24 <= it <= 400

test "any allowance finds the same matches" (some_keys: List<u64>, allowance: SmallAllowance) {
  fingerprints = some_keys + some_keys.reversed()
  expect firsts(fingerprints, allowance).0 == plain_firsts(fingerprints)
}

test "no match is lost as a crowded table narrows" (seed: u16, allowance: SmallAllowance) {
  var rng = random.new(seed)
  keys = List.filled_by(80, _ => rng.next())
  fingerprints = List.filled_by(200, _ => keys[rng.below(keys.size)])
  expect firsts(fingerprints, allowance).0 == plain_firsts(fingerprints)
}

test "the smallest table copes with neighbors at both ends of the range" {
  top = u64.max_value()
  expect firsts([top, 0, top - 1, 1, 0, top, 1, top - 1], 24).0 == [0, 1, 2, 3, 1, 0, 3, 2]
}

test "passes follow the number of different blocks, and not of all blocks" {
  var rng = random.new(1)
  keys = List.filled_by(7500, _ => rng.next())

  // 12,000 bytes hold 750 fingerprints.
  expect firsts(List.filled_by(7500, at => keys[at % 750]), 12_000).1 == 1
  expect 10 <= firsts(keys, 12_000).1 <= 12
}
