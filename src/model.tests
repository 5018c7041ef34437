// A plain model of updating, removing and wiping, written from the rules in NOTES.md and
// README.md. It calls none of the code that it checks.
import unicode

pub data ModelFile { site: Text, path: Text, contents: Text, blocks: List<Int> = [] }

// The files are in `list`'s order. `nonzero` has the blocks that hold anything but zeros.
pub data Model { files: List<ModelFile> = [], block_count: Int = 0, nonzero: Set<Int> = Set() }

fn used_blocks(files: [ModelFile]) -> Set<Int> { Set.of(files.flat_map(file => file.blocks)) }

fn Model.free_blocks(self) -> Int { @block_count - used_blocks(@files).size }

pub fn Model.is_free(self, block: Int) -> Bool { @files.all(file => not file.blocks.has(block)) }

// Returns the report's extra line.
pub fn Model.wipe(edit self) -> Text {
  wiped = @nonzero.keys().filter(block => @is_free(block))
  @nonzero.retain(block => not wiped.has(block))
  "Wiped:        {wiped.size} {if wiped.size == 1 { "block" } else { "blocks" }}\n"
}

fn extent_texts(blocks: [Int]) -> List<Text> {
  var runs = List<(Int, Int)>()
  for block in blocks {
    if edit runs.last() is some(run) and run.1 + 1 == block {
      run.1 = block
    } else {
      runs.push((block, block))
    }
  }

  runs.map(((first, last)) => if first == last { "{first}" } else { "{first}-{last}" })
}

fn Model.extents(self) -> Int { @files.sum(file => extent_texts(file.blocks).size) }

// What `list` should print.
pub fn Model.listing(self) -> Text {
  lines = @files.map(file => {
    "{file.site}/{file.path}\t{file.contents.size}\t{extent_texts(file.blocks).join(",")}\n"
  })

  lines.join("")
}

// Takes each file's blocks from what `list` printed, since merging isn't modeled.
pub fn Model.adopt(edit self, listing: Str) {
  for n, line in listing.lines() {
    @files[n].blocks.clear()
    for extent in line.cut_last('\t').1?.split(',').list() else [] {
      ends = extent.split('-').filter_map(end => end.to_int())
      if ends.is_empty() { continue }
      for block in ends[0]..=ends[ends.size - 1] { @files[n].blocks.push(block) }
    }
  }
}

fn Model.place(edit self, count: Int, edit busy: Set<Int>) -> List<Int> {
  if count == 0 { return [] }
  var first = (busy.keys().max() else -1) + 1
  for start in reverse 0..=@block_count - count {
    if List.filled_by(count, n => start + n).all(block => not busy.has(block)) { first = start }
  }

  blocks = List.filled_by(count, n => first + n)
  busy.extend(blocks)
  @block_count = max(@block_count, first + count)
  blocks
}

// Gives these sites just these files, which have no blocks yet, and returns the report.
pub fn Model.change(edit self, sites: [Text], given: [ModelFile]) -> Text {
  before = copy self
  var busy = used_blocks(@files), counts = Map<(Text, Text), Int>()
  @files.retain(file => not sites.has(file.site))
  for wanted in given.sorted_by(file => (file.site[..], file.path[..])) {
    var file = wanted
    was = before.files.first_where(each => each.site == file.site and each.path == file.path)
    if was is some(same) and same.contents == file.contents {
      file.blocks = same.blocks
      counts.increment((file.site, "Kept"))
    } else {
      file.blocks = @place(file.contents.size.ceil_div(4096), edit busy)
      @nonzero.retain(block => not file.blocks.has(block))
      for n, bytes in file.contents.bytes.chunks(4096).list() {
        if bytes.any(byte => byte != 0) { @nonzero.add(file.blocks[n]) }
      }

      counts.increment((file.site, if was is none { "Added" } else { "Changed" }))
      counts.get_or_insert((file.site, "Written"), 0) += file.blocks.size
    }

    @files.push(file)
  }

  @files.sort_by(file => (file.site[..], file.path[..]))
  var settled = used_blocks(@files)
  for file in before.files {
    if not @files.any(each => each.site == file.site and each.path == file.path) {
      counts.increment((file.site, "Removed"))
    }

    for block in file.blocks {
      if not settled.has(block) { counts.increment((file.site, "Freed")) }
      settled.add(block)
    }
  }

  """
    {counts_table(sites.sorted(), counts)}
    Free blocks:  {before.free_blocks()} -> {@free_blocks()}
    Extents:      {before.extents()} -> {@extents()}
    All blocks:   {before.block_count} -> {@block_count}

    """
}

fn counts_table(sites: [Text], counts: Map<(Text, Text), Int>) -> Text {
  columns: List<Text> = ["Added", "Changed", "Removed", "Kept", "Written", "Freed"]
  var rows: List<List<Text>> = [["Site"] + columns]
  for site in sites {
    rows.push([site] + columns.map(column => "{counts.get((site, column)) else 0}"))
  }

  totals = columns.map(column => sites.sum(site => counts.get((site, column)) else 0))
  rows.push(["Total"] + totals.map(total => "{total}"))
  unicode.format_table(rows, [:left, :right, :right, :right, :right, :right, :right])
}
