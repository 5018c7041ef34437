// Works out the catalog and the report for a change to some sites. This reads and writes nothing.
import unicode
import ./catalog { Catalog, extent_count, lay_out }
import ./dedupe { change_text }
import ./space
import ./volume

// A site that was given, and is to be removed.
pub data Request { name: Text }

// The first four count files, and the last two count blocks.
data Row {
  name: Text,
  added: Int = 0,
  changed: Int = 0,
  removed: Int = 0,
  kept: Int = 0,
  written: Int = 0,
  freed: Int = 0,
}

pub fn revised(before: Catalog, requests: [Request]) -> Catalog {
  given = Set.of(requests.map(request => request.name))
  var sites = before.split()
  sites.retain(stored => not given.has(stored.site.name))
  catalog.join(sites, before.block_count) else fail volume.Fault.too_large
}

// The rows are in the order of the requests.
pub fn report(before: Catalog, after: Catalog, requests: [Request]) -> Text {
  rows = tally(before, after, requests)
  total = add_up(rows)
  free_before = space.count_free(before.map, before.block_count)
  free_after = space.count_free(after.map, after.block_count)
  growth = after.block_count - before.block_count
  if free_after - free_before != total.freed - total.written + growth {
    panic("the blocks that are freed and written don't add up, so nothing was saved")
  }

  var lines: List<List<Text>> = [
    ["Site", "Added", "Changed", "Removed", "Kept", "Written", "Freed"],
  ]

  for row in rows + [total] { lines.push(row.cells()) }
  table = unicode.format_table(lines, [:left, :right, :right, :right, :right, :right, :right])
  extents_before = extent_count(lay_out(before.sites), before.map)
  extents_after = extent_count(lay_out(after.sites), after.map)
  """
    {table}
    Free blocks:  {change_text(free_before, free_after)}
    Extents:      {change_text(extents_before, extents_after)}
    All blocks:   {change_text(before.block_count, after.block_count)}

    """
}

fn tally(before: Catalog, after: Catalog, requests: [Request]) -> List<Row> {
  sizes = before.sites.map(site => site.block_count())
  freed = space.savings(sizes, before.map, after.map, after.block_count)
  var numbers = Map<Text, Size>()
  for number, site in before.sites { numbers[site.name] = number }

  requests.map(request => {
    var row = Row { name: request.name }
    if numbers.get(request.name) is some(number) {
      row.removed = before.sites[number].files.size
      row.freed = freed[number]
    }

    row
  })
}

fn add_up(rows: [Row]) -> Row {
  Row {
    name: "Total",
    added: rows.sum(row => row.added),
    changed: rows.sum(row => row.changed),
    removed: rows.sum(row => row.removed),
    kept: rows.sum(row => row.kept),
    written: rows.sum(row => row.written),
    freed: rows.sum(row => row.freed),
  }
}

fn Row.cells(self) -> List<Text> {
  counts: List<Int> = [@added, @changed, @removed, @kept, @written, @freed]
  [@name] + counts.map(count => count.with_commas())
}
