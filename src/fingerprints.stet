// The fingerprint table, which remembers the first block that had each fingerprint.
//
// It covers one slice of the hash range at a time. A slice starts as all of the range that's left,
// and gives up its top end whenever the table fills. So nobody has to guess how many different
// blocks there are, and with evenly spread fingerprints a pass ends with a nearly full table.
import ./catalog { Block, no_block }

// A u64 and a Block.
const slot_bytes = 12

// In bytes. The smallest table has one slot to fill, and an empty one that ends a search.
pub type Allowance = Int where it >= 2 * slot_bytes

// Open addressing with linear probing. A slot is empty if its block is `no_block`.
pub type Table {
  pub readonly allowance: Allowance,
  keys: List<u64>,
  blocks: List<Block>,
  count: Size = 0,
  lowest: u64 = 0,
  highest: u64 = u64.max_value(),
}
  claim 8 * @keys.size + 4 * @blocks.size <= @allowance
  claim every method { @allowance == old @allowance }

// Takes less than the allowance if that's enough for `block_count` different blocks.
pub fn Table.new(allowance: Allowance, block_count: Size) -> Table {
  claim result.allowance == allowance

  slots = min(allowance / slot_bytes, 2 * block_count + 2)
  Table { allowance, keys: List.filled(slots, u64(0)), blocks: List.filled(slots, no_block) }
}

pub fn Table.size_in_bytes(self) -> Size { @keys.size * slot_bytes }

// Returns the first block that was offered with this fingerprint, which may be this one. Returns
// none if the fingerprint belongs to another pass.
pub fn Table.offer(edit self, fingerprint: u64, block: Block) -> Block? {
  claim never allocates

  while @lowest <= fingerprint <= @highest {
    slot = @slot_for(fingerprint)
    if @blocks[slot] != no_block { return @blocks[slot] }
    if @count < @keys.size * 3 / 4 {
      @fill(slot, fingerprint, block)
      return block
    }

    @narrow()
  }

  none
}

// Visits the blocks that the table still holds, empties it, and moves on to the rest of the hash
// range. Returns false if there's none left.
pub fn Table.finish_slice(edit self, visit: fn(Block)) -> Bool {
  for block in @blocks {
    if block != no_block { visit(block) }
  }

  @blocks.fill(no_block)
  @count = 0
  if @highest == u64.max_value() { return false }
  @lowest = @highest + 1
  @highest = u64.max_value()
  true
}

// Returns the slot that has this fingerprint, or else the empty one where it would go.
fn Table.slot_for(self, fingerprint: u64) -> Size {
  // A slice's fingerprints have similar high bits, so the low ones choose the slot.
  var slot = Int(fingerprint.rotate_left(32).mul_high(u64(@keys.size)))
  while @blocks[slot] != no_block and @keys[slot] != fingerprint { slot = @after(slot) }
  slot
}

fn Table.after(self, slot: Size) -> Size {
  if slot + 1 == @keys.size { 0 } else { slot + 1 }
}

fn Table.fill(edit self, slot: Size, fingerprint: u64, block: Block) {
  @keys[slot] = fingerprint
  @blocks[slot] = block
  @count += 1
}

// Leaves the top eighth of the slice to a later pass. There's no room for a second table, so each
// entry is taken out and put back in place. Starting from an empty slot means that an entry only
// moves back over slots that are already done.
fn Table.narrow(edit self) {
  @highest -= (@highest - @lowest) / 8 + 1
  var slot = @blocks.find(no_block) else panic("a quarter of the slots are kept empty")
  for _ in 1..@keys.size {
    slot = @after(slot)
    block = replace(edit @blocks[slot], no_block)
    if block == no_block { continue }
    @count -= 1
    fingerprint = @keys[slot]
    if fingerprint <= @highest { @fill(@slot_for(fingerprint), fingerprint, block) }
  }
}
