// The whole merge: survey the blocks, plan, check the plan, save it and report.
import io
import printf
import unicode
import ./audit
import ./catalog { Block, Catalog, PlacedFile, block_size, volume_extent_count, lay_out }
import ./fingerprints { Allowance, Table }
import ./matches { MinRun }
import ./plan { Plan }
import ./space
import ./steps { Start }
import ./survey { Survey }
import ./volume
import ./wording { change_text, dry_run_line }

// Returns the report.
pub fn dedupe(image: Path, min_run: MinRun, allowance: Allowance, is_dry_run: Bool) -> Text {
  // Every part of every file keeps its bytes.
  claim before volume.Volume.save_map(target, map) {
    every contents: List<u8> {
      if target.holds(contents) {
        map.size == target.catalog.map.size and every at, block in map {
          volume.bytes_of(contents, block) == volume.bytes_of(contents, target.catalog.map[at])
        }
      }
    }
  }

  claim before volume.Volume.save_map(target, map) {
    last survey.survey(_, _, _) returned surveyed
      and audit.is_safe(target.catalog.map, map, surveyed.labels) returned true
  }

  claim before volume.Volume.save_map(target, map) {
    audit.pays_for_extents(
      lay_out(target.catalog.sites),
      target.catalog.map,
      map,
      target.catalog.block_count,
      min_run,
    )
  }

  // Only identical files are shared, and runs that are long enough and pay for themselves.
  claim before volume.Volume.save_map(target, map) {
    last survey.survey(_, _, _) returned surveyed
      and shares_only_what_it_may(
        target.catalog,
        lay_out(target.catalog.sites),
        map,
        surveyed.labels,
        min_run,
      )
  }

  // A saved map leaves nothing for a second merge, which then saves nothing.
  claim before volume.Volume.save_map(target, map) {
    last survey.survey(_, _, _) returned surveyed
      and plan.is_settled(target.catalog.sites, map, surveyed.labels, min_run)
      and not plan.is_settled(target.catalog.sites, target.catalog.map, surveyed.labels, min_run)
  }

  // The report is of the change from the volume's old map to the one that's saved.
  claim before volume.Volume.save_map(target, map) {
    last report(was, _, reported, _) returned _ and was == target.catalog and reported.map == map
  }

  claim if succeeds and not is_dry_run {
    last report(was, _, reported, _) returned shown
      and result == shown
      and (reported.map == was.map
        or last volume.Volume.save_map(_, map) returned _ and map == reported.map)
  }

  claim before Table.new(given, _) { given == allowance and Table.new.calls.size == 0 }

  claim if is_dry_run {
    volume.open_to_edit never called and volume.Volume.save_map never called
  }

  claim never uses files except [
    files.read,
    io.File.lock,
    volume.open_to_edit,
    volume.Volume.save_map,
  ]

  var opened = if is_dry_run { volume.open_to_read(image) } else { volume.open_to_edit(image) }
  found = survey.survey(opened, allowance, random_hash_key())
  planned = plan.plan(opened.catalog, found.labels, min_run)
  files = lay_out(opened.catalog.sites)
  if not audit.is_safe(opened.catalog.map, planned.map, found.labels) {
    panic("the plan would change what a file holds, so nothing was saved")
  }

  start = Start { files, map: opened.catalog.map, labels: found.labels, min_run }
  if not start.justifies(planned.steps, planned.map) {
    panic("the plan would share something that it should leave alone, so nothing was saved")
  }

  if not audit.pays_for_extents(
    files, opened.catalog.map, planned.map, opened.catalog.block_count, min_run,
  ) {
    panic("the plan would add more extents than it pays for, so nothing was saved")
  }

  var text = report(opened.catalog, files, planned, found)
  if is_dry_run {
    text.add(dry_run_line)
  } else if planned.map != opened.catalog.map {
    opened.save_map(planned.map)
  }

  text
}

fn random_hash_key() -> [u8; 16] {
  var key = [u8(0); 16]
  key.copy_from(Random.bytes(16))
  key
}

spec fn shares_only_what_it_may(
  before: Catalog,
  files: [PlacedFile],
  after: [Block],
  labels: [Block],
  min_run: MinRun,
) -> Bool {
  start = Start { files, map: before.map, labels, min_run }
  labels.size == before.block_count and start.leads_to(after) and start.spares_short_matches(after)
}

fn report(before: Catalog, files: [PlacedFile], planned: Plan, found: Survey) -> Text {
  proved require every block in planned.map { before.map.has(block) }
  claim last space.savings(_, _, _, _) returned by_site
    and by_site.sum()
      == space.free_total(planned.map, before.block_count)
        - space.free_total(before.map, before.block_count)

  sizes = before.sites.map(site => site.block_count())
  saved = space.savings(sizes, before.map, planned.map, before.block_count)
  var rows: List<List<Text>> = [["Site", "Blocks", "Freed", "Recovered"]]
  for at, site in before.sites { rows.push(row(site.name, sizes[at], saved[at])) }
  rows.push(row("Total", before.map.size, saved.sum()))

  free_before = space.count_free(before.map, before.block_count)
  free_after = space.count_free(planned.map, before.block_count)
  extents_before = volume_extent_count(files, before.map)
  extents_after = volume_extent_count(files, planned.map)
  table = unicode.format_table(rows, [:left, :right, :right, :right])
  whole_files = planned.whole_files.with_noun("whole file", "whole files")
  table_size = printf.format_size(found.table_bytes, :binary)
  """
    {table}
    Free blocks:  {change_text(free_before, free_after)}
    Extents:      {change_text(extents_before, extents_after)}
    Repointed:    {whole_files}, and runs in {planned.partial_files.with_commas()} more
    Scanned:      {found.passes.with_noun("pass", "passes")}, with a table of {table_size}

    """
}

fn row(name: Str, blocks: Size, freed: Int) -> List<Text> {
  [name, blocks.with_commas(), freed.with_commas(), printf.format_size(freed * block_size, :binary)]
}
