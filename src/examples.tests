// Small catalogs for tests, written with a letter for each block's contents.
import ./catalog { Block, Catalog, File, Site, block_size, extents, no_block }

pub data Example { catalog: Catalog, labels: List<Block> }

// Each file is a site of its own, and nothing is shared. A space in a file leaves a free block on
// the volume, and so starts another extent. A dot is a block that's like no other.
pub fn example(files: [Str]) -> Example {
  var letters = List<u8>(), map = List<Block>(), sites = List<Site>()
  for number, text in files {
    start = map.size
    for letter in text.bytes {
      if letter != ' ' { map.push(Block(letters.size)) }
      letters.push(letter)
    }

    file = File { path: "f", size: (map.size - start) * block_size }
    sites.push(Site { name: "site{number}", files: [file] })
  }

  Example {
    catalog: Catalog { sites, map, block_count: letters.size },
    labels: List.filled_by(letters.size, block => {
      if letters[block] == '.' { return Block(block) }
      Block(letters.find(letters[block]) else panic("it's in the list"))
    }),
  }
}

// Returns each file's blocks under this map.
pub fn layouts(files: Catalog, map: [Block]) -> List<List<Block>> {
  var found = List<List<Block>>()
  files.each_file((_, _, span) => found.push(copy map[span.start..span.end]))
  found
}

// Counts the extents that `list` would print, which the merge's own count has no part in.
pub fn listed_extents(files: Catalog, map: [Block]) -> Size {
  layouts(files, map).sum(blocks => extents(blocks).size)
}

// Returns the volume as a later merge finds it. Its survey doesn't see the blocks that were freed,
// so each label is the first block with those bytes that's still in use.
pub fn Example.after(self, map: [Block]) -> Example {
  var labels = List.filled(@labels.size, no_block), firsts = Map<Block, Block>()
  for block in map.sorted() { labels[block] = firsts.get_or_insert(@labels[block], block) }
  Example { catalog: Catalog { ..@catalog, map: copy map }, labels }
}
