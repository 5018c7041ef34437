// Finds room for the files that an update writes.
import ./catalog { Block, Extent, max_blocks }
import ./space

// A *stretch* is a run of free blocks below `top`. Their sizes are the leaves of a binary tree, in
// which each node has the larger of its two children, so no search goes through them all. Node 1 is
// the root, and node n has the children 2n and 2n + 1.
pub type Allocator {
  pub readonly block_count: Size,
  top: Size,           // just after the highest block that's in use or has been handed out
  starts: List<Size>,  // by stretch, its first block
  longest: List<Size>,
}
  claim every method { @block_count >= old @block_count }

// Every block in `map` stays in use.
pub fn Allocator.new(map: [Block], block_count: Size) -> Allocator {
  claim result.block_count == block_count

  var starts = List<Size>(), sizes = List<Size>(), top = 0
  for block, is_used in space.usage(map, block_count) {
    if not is_used { continue }
    if block > top {
      starts.push(top)
      sizes.push(block - top)
    }

    top = block + 1
  }

  var leaf_count = 1
  while leaf_count < sizes.size { leaf_count *= 2 }
  var longest = List.filled(leaf_count, Size(0)) + sizes
  longest.grow_to(2 * leaf_count, 0)
  for node in reverse 1..leaf_count { longest[node] = larger_child(longest, node) }
  Allocator { block_count, top, starts, longest }
}

// Hands out the start of the first stretch that's long enough, or else the blocks from the top.
// Returns none if the volume would reach 16 TiB.
pub fn Allocator.place(edit self, count: Size) -> Extent? {
  if count == 0 { return Extent { first: 0, count: 0 } }
  if @longest[1] >= count {
    return Extent { first: Block(@cut_stretch(count)), count: u32(count) }
  }

  if count > max_blocks - @top { return none }
  first = @top
  @top += count
  @block_count = max(@block_count, @top)
  Extent { first: Block(first), count: u32(count) }
}

// Shortens the first stretch that's long enough, and returns where it started.
fn Allocator.cut_stretch(edit self, count: Size) -> Size {
  leaf_count = @longest.size / 2
  var node = 1
  while node < leaf_count {
    node = if @longest[2 * node] >= count { 2 * node } else { 2 * node + 1 }
  }

  first = @starts[node - leaf_count]
  @starts[node - leaf_count] += count
  @longest[node] -= count
  while node > 1 {
    node /= 2
    @longest[node] = larger_child(@longest, node)
  }

  first
}

fn larger_child(longest: [Size], node: Size) -> Size {
  max(longest[2 * node], longest[2 * node + 1])
}
