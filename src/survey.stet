// Finds out which of a volume's blocks hold the same bytes.
//
// Each block in use gets a *label*, which is the number of the first block with those bytes. A
// fingerprint only suggests that block, and the label is given once the two have compared equal.
// Everything after this module works on labels, so it doesn't depend on how many passes were made.
import cores
import xxh
import ./catalog { Block, block_size, no_block }
import ./fingerprints { Allowance, Table }
import ./space
import ./volume { Volume, blocks_per_read }

// Blocks are compared soon after they're fingerprinted, while the system still has them in memory.
const blocks_per_batch = 16384

pub type Survey {
  pub readonly labels: List<Block>,  // by block, with `no_block` for a free one
  pub readonly passes: Size = 0,
  pub readonly table_bytes: Size,
  collisions: Map<Block, Block> = Map(),  // the next block with its fingerprint, but other bytes
}

// A block, and an earlier one with the same fingerprint.
data Candidate { block: Block, original: Block }

// The seed keeps a customer from preparing blocks that collide with other people's.
pub fn survey(opened: Volume, allowance: Allowance, seed: u64) -> Survey {
  survey_with(opened, allowance, bytes => xxh.xxh64(bytes, seed))
}

fn survey_with(
  opened: Volume,
  allowance: Allowance,
  fingerprint: concurrent fn([u8]) -> u64,
) -> Survey {
  block_count = opened.catalog.block_count
  is_used = space.usage(opened.catalog.map, block_count)
  var table = Table.new(allowance, block_count)
  var found = Survey {
    labels: List.filled(block_count, no_block),
    table_bytes: table.size_in_bytes(),
  }

  loop {
    found.passes += 1
    for start in 0..block_count by blocks_per_batch {
      var batch = List<Block>()
      for block in start..min(start + blocks_per_batch, block_count) {
        if is_used[block] and found.labels[block] == no_block { batch.push(Block(block)) }
      }

      candidates = look_up(edit table, batch, fingerprint_all(opened, batch, fingerprint))
      found.label(opened, candidates)
    }

    // An original waits for its label until now, since its fingerprint may be put off to a later
    // pass, where it has to be offered again.
    if not table.finish_slice(block => found.labels[block] = block) { return found }
  }
}

fn fingerprint_all(
  opened: Volume,
  blocks: [Block],
  fingerprint: concurrent fn([u8]) -> u64,
) -> List<u64> {
  cores
    .map(blocks.chunks(blocks_per_read).list(), piece => {
      bytes = opened.read_blocks(piece)
      List.filled_by(piece.size, at => fingerprint(nth_block(bytes, at)))
    })
    .flatten()
}

fn look_up(edit table: Table, blocks: [Block], keys: [u64]) -> List<Candidate> {
  var candidates = List<Candidate>()
  for at, block in blocks {
    if table.offer(keys[at], block) is some(original) and original != block {
      candidates.push(Candidate { block, original })
    }
  }

  candidates
}

// A block whose fingerprint matched by chance is tried against the others that did, so the labels
// don't depend on the seed. If they did, a second merge could find more than the first.
fn Survey.label(edit self, opened: Volume, take candidates: List<Candidate>) {
  var pending = candidates
  while not pending.is_empty() {
    labels = compare_all(opened, pending)
    var retries = List<Candidate>()
    for at, candidate in pending {
      if labels[at] == candidate.block {
        next = @collisions.get_or_insert(candidate.original, candidate.block)
        if next != candidate.block {
          retries.push(Candidate { block: candidate.block, original: next })
          continue
        }
      }

      @labels[candidate.block] = labels[at]
    }

    pending = retries
  }
}

fn compare_all(opened: Volume, candidates: [Candidate]) -> List<Block> {
  cores
    .map(candidates.chunks(blocks_per_read).list(), piece => {
      bytes = opened.read_blocks(piece.map(candidate => candidate.block))
      original_bytes = opened.read_blocks(piece.map(candidate => candidate.original))
      List.filled_by(piece.size, at => {
        piece[at].label(nth_block(bytes, at), nth_block(original_bytes, at))
      })
    })
    .flatten()
}

fn Candidate.label(self, bytes: [u8], original_bytes: [u8]) -> Block {
  claim result == @block or (result == @original and bytes == original_bytes)

  if bytes == original_bytes { @original } else { @block }
}

fn nth_block(bytes: [u8], n: Size) -> [u8] { bytes[n * block_size..(n + 1) * block_size] }
