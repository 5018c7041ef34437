// Finds out which of a volume's blocks hold the same bytes.
//
// Each block in use gets a *label*, which is the number of the first block with those bytes. A
// fingerprint only suggests that block, and the label is given once the two have compared equal.
// Everything after this module works on labels, so it doesn't depend on how many passes were made.
import cores
import siphash
import ./catalog { Block, block_size, no_block }
import ./fingerprints { Allowance, Table }
import ./space
import ./volume { Volume, blocks_per_read, bytes_of }

// Blocks are compared soon after they're fingerprinted, while the system still has them in memory.
const blocks_per_batch = 16384

pub type Survey {
  pub readonly labels: List<Block>,  // by block, with `no_block` for a free one
  pub readonly passes: Size = 0,
  pub readonly table_bytes: Size,
  collisions: Map<Block, Block> = Map(),  // the next block with its fingerprint, but other bytes
}

// A block, and an earlier one with the same fingerprint.
data Candidate { block: Block, original: Block }

data Comparison { candidate: Candidate, is_equal: Bool }

spec fn Comparison.is_right(self, contents: [u8]) -> Bool {
  @is_equal == (bytes_of(contents, @candidate.block) == bytes_of(contents, @candidate.original))
}

// Whether each block that has a label holds the same bytes as the block that the label names.
pub spec fn labels_are_true(labels: [Block], contents: [u8]) -> Bool {
  every block, label in labels {
    label == no_block or bytes_of(contents, block) == bytes_of(contents, label)
  }
}

// Blocks whose fingerprints collide are all compared with each other. So the hash has a secret key,
// which keeps a customer from preparing them. A seed for a faster hash, such as XXH64, wouldn't.
pub fn survey(opened: Volume, allowance: Allowance, key: [u8; 16]) -> Survey {
  claim never uses files except [files.read]
  claim if succeeds { result.labels.size == opened.catalog.block_count }
  claim every contents: List<u8> {
    if succeeds and opened.holds(contents) { labels_are_true(result.labels, contents) }
  }

  survey_with(opened, allowance, bytes => siphash.siphash13(key, 0, bytes))
}

fn survey_with(
  opened: Volume,
  allowance: Allowance,
  fingerprint: concurrent fn([u8]) -> u64,
) -> Survey {
  claim if succeeds { result.labels.size == opened.catalog.block_count }
  claim every contents: List<u8> {
    if succeeds and opened.holds(contents) { labels_are_true(result.labels, contents) }
  }

  block_count = opened.catalog.block_count
  is_used = space.usage(opened.catalog.map, block_count)
  var table = Table.new(allowance, block_count)
  var found = Survey {
    labels: List.filled(block_count, no_block),
    table_bytes: table.size_in_bytes(),
  }

  loop {
    invariant every contents: List<u8> {
      if opened.holds(contents) { labels_are_true(found.labels, contents) }
    }

    found.passes += 1
    for start in 0..block_count by blocks_per_batch {
      var batch = List<Block>()
      for block in start..min(start + blocks_per_batch, block_count) {
        if is_used[block] and found.labels[block] == no_block { batch.push(Block(block)) }
      }

      candidates = look_up(edit table, batch, fingerprint_all(opened, batch, fingerprint))
      found.label(opened, candidates)
    }

    // An original waits for its label until now, since its fingerprint may be put off to a later
    // pass, where it has to be offered again.
    if not table.finish_slice(block => found.labels[block] = block) { return found }
  }
}

fn fingerprint_all(
  opened: Volume,
  blocks: [Block],
  fingerprint: concurrent fn([u8]) -> u64,
) -> List<u64> {
  cores
    .map(blocks.chunks(blocks_per_read).list(), piece => {
      bytes = opened.read_blocks(piece)
      List.filled_by(piece.size, at => fingerprint(nth_block(bytes, at)))
    })
    .flatten()
}

fn look_up(edit table: Table, blocks: [Block], keys: [u64]) -> List<Candidate> {
  var candidates = List<Candidate>()
  for at, block in blocks {
    if table.offer(keys[at], block) is some(original) and original != block {
      candidates.push(Candidate { block, original })
    }
  }

  candidates
}

// A block whose fingerprint matched by chance is tried against the others that did, so the labels
// don't depend on the key. If they did, a second merge could find more than the first.
fn Survey.label(edit self, opened: Volume, take candidates: List<Candidate>) {
  claim @labels.size == old @labels.size
  claim every contents: List<u8> {
    if succeeds and opened.holds(contents) and labels_are_true(old @labels, contents) {
      labels_are_true(@labels, contents)
    }
  }

  var pending = candidates
  while not pending.is_empty() {
    comparisons = compare_all(opened, pending)
    pending.clear()
    for Comparison { candidate, is_equal } in comparisons {
      if is_equal {
        @labels[candidate.block] = candidate.original
        continue
      }

      next = @collisions.get_or_insert(candidate.original, candidate.block)
      if next == candidate.block {
        @labels[candidate.block] = candidate.block
      } else {
        pending.push(Candidate { block: candidate.block, original: next })
      }
    }
  }
}

fn compare_all(opened: Volume, candidates: [Candidate]) -> List<Comparison> {
  claim every contents: List<u8> {
    if succeeds and opened.holds(contents) {
      every made in result { made.is_right(contents) }
    }
  }

  pieces = cores.map(candidates.chunks(blocks_per_read).list(), piece => compare(opened, piece))
  prove every contents: List<u8> {
    if opened.holds(contents) {
      every piece in pieces {
        every made in piece { made.is_right(contents) }
      }
    }
  }

  pieces.flatten()
}

fn compare(opened: Volume, candidates: [Candidate]) -> List<Comparison> {
  claim every contents: List<u8> {
    if succeeds and opened.holds(contents) {
      every made in result { made.is_right(contents) }
    }
  }

  bytes = opened.read_blocks(candidates.map(candidate => candidate.block))
  original_bytes = opened.read_blocks(candidates.map(candidate => candidate.original))
  List.filled_by(candidates.size, at => {
    Comparison {
      candidate: candidates[at],
      is_equal: nth_block(bytes, at) == nth_block(original_bytes, at),
    }
  })
}

fn nth_block(bytes: [u8], n: Size) -> [u8] { bytes[n * block_size..(n + 1) * block_size] }
