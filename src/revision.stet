// Works out the catalog and the report for a change to some sites. This reads and writes nothing.
import unicode
import ./catalog {
  Block, Catalog, Extent, File, Site, Span, StoredSite, volume_extent_count, lay_out,
}
import ./space
import ./volume
import ./wording { change_text }

// A kept file has these positions in the old map. The others are written to these blocks.
pub type Fate = kept(Span) | added(Extent) | changed(Extent)

pub data Incoming { file: File, fate: Fate }

// A site that was given, with all the files that it's to have, or none if it's to be removed.
pub data Request { name: Text, files: List<Incoming>? }

// The first four count files, and the last two count blocks.
data Row {
  name: Text,
  added: Int = 0,
  changed: Int = 0,
  removed: Int = 0,
  kept: Int = 0,
  written: Int = 0,
  freed: Int = 0,
}

pub fn revised(before: Catalog, requests: [Request], block_count: Size) -> Catalog {
  claim if succeeds { result.is_sound() and result.block_count == block_count }
  claim if succeeds {
    spares_other_sites(before, result, requests.map(request => request.name))
  }

  claim if succeeds {
    every site in result.sites { may_stay(site.name, requests) }
  }

  given = Set.of(requests.map(request => request.name))
  var sites = before.split()
  sites.retain(stored => not given.has(stored.site.name))
  for request in requests {
    invariant every stored in sites { may_stay(stored.site.name, requests) }

    if request.files is some(files) { sites.push(store(request.name, files, before.map)) }
  }

  sites.sort_by(stored => stored.site.name[..])
  prove every stored in sites { may_stay(stored.site.name, requests) }
  catalog.join(sites, block_count) else fail volume.Fault.too_large
}

// Whether each site that isn't named has the same files as before, on the same blocks.
pub spec fn spares_other_sites(before: Catalog, after: Catalog, names: [Text]) -> Bool {
  every n, site in before.sites {
    names.has(site.name)
      or any m, same in after.sites { same == site and after.blocks_of(m) == before.blocks_of(n) }
  }
}

// Whether a site wasn't given, or was given with files.
pub spec fn may_stay(name: Str, requests: [Request]) -> Bool {
  (every request in requests { request.name != name })
    or any request in requests { request.name == name and request.files is not none }
}

fn store(name: Str, files: [Incoming], old_map: [Block]) -> StoredSite {
  var blocks = List<Block>()
  for incoming in files {
    match incoming.fate {
      :kept(span) => blocks.extend(span.of(old_map))
      :added(extent) | :changed(extent) => for n in 0..extent.count {
        blocks.push(extent.first + n)
      }
    }
  }

  StoredSite { site: Site { name, files: files.map(incoming => incoming.file) }, blocks }
}

// The rows are in the order of the requests.
pub fn report(before: Catalog, after: Catalog, requests: [Request]) -> Text {
  claim last add_up(_) returned total
    and space.free_total(after.map, after.block_count)
        - space.free_total(before.map, before.block_count)
      == total.freed - total.written + after.block_count - before.block_count

  rows = tally(before, after, requests)
  total = add_up(rows)
  free_before = space.count_free(before.map, before.block_count)
  free_after = space.count_free(after.map, after.block_count)
  growth = after.block_count - before.block_count
  if free_after - free_before != total.freed - total.written + growth {
    panic("the blocks that are freed and written don't add up, so nothing was saved")
  }

  var lines: List<List<Text>> = [
    ["Site", "Added", "Changed", "Removed", "Kept", "Written", "Freed"],
  ]

  for row in rows + [total] { lines.push(row.cells()) }
  table = unicode.format_table(lines, [:left, :right, :right, :right, :right, :right, :right])
  extents_before = volume_extent_count(lay_out(before.sites), before.map)
  extents_after = volume_extent_count(lay_out(after.sites), after.map)
  """
    {table}
    Free blocks:  {change_text(free_before, free_after)}
    Extents:      {change_text(extents_before, extents_after)}
    All blocks:   {change_text(before.block_count, after.block_count)}

    """
}

fn tally(before: Catalog, after: Catalog, requests: [Request]) -> List<Row> {
  sizes = before.sites.map(site => site.block_count())
  freed = space.savings(sizes, before.map, after.map, after.block_count)
  var numbers = Map<Text, Size>()
  for number, site in before.sites { numbers[site.name] = number }

  requests.map(request => {
    var row = Row { name: request.name }
    if request.files is some(files) {
      for incoming in files { row.count(incoming) }
    }

    if numbers.get(request.name) is some(number) {
      row.removed = before.sites[number].files.size - row.changed - row.kept
      row.freed = freed[number]
    }

    row
  })
}

fn Row.count(edit self, incoming: Incoming) {
  match incoming.fate {
    :kept(_) => @kept += 1
    :added(_) => @added += 1
    :changed(_) => @changed += 1
  }

  if incoming.fate is not :kept(_) { @written += incoming.file.block_count() }
}

fn add_up(rows: [Row]) -> Row {
  Row {
    name: "Total",
    added: rows.sum(row => row.added),
    changed: rows.sum(row => row.changed),
    removed: rows.sum(row => row.removed),
    kept: rows.sum(row => row.kept),
    written: rows.sum(row => row.written),
    freed: rows.sum(row => row.freed),
  }
}

fn Row.cells(self) -> List<Text> {
  counts: List<Int> = [@added, @changed, @removed, @kept, @written, @freed]
  [@name] + counts.map(count => count.with_commas())
}
