fn one_site(sizes: [FileSize]) -> List<Site> {
  [Site { name: "a.ie", files: sizes.map(size => File { path: "f{size}", size }) }]
}

expect extents([]) == []

expect extents([4, 5, 6, 2, 2, 3])
  == [Extent { first: 4, count: 3 }, Extent { first: 2, count: 1 }, Extent { first: 2, count: 2 }]

test "each file is rounded up to whole blocks" {
  catalog = Catalog { sites: one_site([1, 0, 4096, 4097]), map: [0, 1, 2, 3], block_count: 4 }
  var spans = List<(Int, Int)>()
  catalog.each_file((_, _, span) => spans.push((span.start, span.end)))
  expect spans == [(0, 1), (1, 1), (1, 2), (2, 4)]
}

type SmallBlock = u32 where it < 6

test "extents are counted as they're listed" (small: List<SmallBlock>) {
  blocks = small.map(block => u32(block))
  expect file_extent_count(blocks) == extents(blocks).size
}

type SmallSize = Int where 0 <= it <= 3 * block_size

test "a merge sees the same files and extents as the commands that read them" (
  sites: List<List<SmallSize>>,
  step: SmallBlock,
) {
  all = sites.flat_map(sizes => one_site(sizes.map(size => FileSize(size))))
  map = List.filled_by(all.sum(site => site.block_count()), at => Block(at % (step + 1)))
  var placed = List<PlacedFile>(), listed = 0
  Catalog { sites: all, map, block_count: 6 }.each_file((_, file, span) => {
    placed.push(PlacedFile { size: file.size, span })
    listed += extents(span.of(map)).size
  })

  expect lay_out(all) == placed and volume_extent_count(placed, map) == listed
}

test "a catalog reads back as it was written" (blocks: List<SmallBlock>) {
  catalog = Catalog {
    sites: one_site([0, blocks.size * block_size]),
    map: blocks.map(block => u32(block)),
    block_count: 6,
  }

  expect decode(catalog.encode(), 6) == catalog
}

test "a map that doesn't fit the files or the volume is refused" {
  encoded = Catalog { sites: one_site([8192]), map: [0, 1], block_count: 2 }.encode()
  expect decode(encoded, 1) is none
  expect decode(encoded[..encoded.size - 1], 2) is none
  for size in [4096, 8193] {
    expect decode(Catalog { sites: one_site([size]), map: [0, 1], block_count: 2 }.encode(), 2)
      is none
  }
}

test "a damaged catalog never points outside the volume" (at: u16, byte: u8) {
  var encoded = Catalog { sites: one_site([1, 9000]), map: [3, 0, 1, 3], block_count: 4 }.encode()
  encoded[Int(at) % encoded.size] = byte
  if decode(encoded, 4) is some(catalog) {
    expect catalog.map.all(block => block < 4)
    expect catalog.map.size == catalog.sites.sum(site => site.block_count())
  }
}

test "a forged catalog is refused, however many blocks its files add up to" {
  set_time_limit(120s)
  files = List.filled((1 << 24) + 1, File { path: "", size: max_blocks * block_size })
  expect decode(bytes.encode(Saved { sites: [Site { name: "a.ie", files }], extents: [] }), 0)
    is none
}
