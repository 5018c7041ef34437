// The commands that change which sites a volume holds.
import io
import ./allocator { Allocator }
import ./catalog { Block, Catalog, Extent, PlacedFile }
import ./revision { Incoming, Request }
import ./sources { Cursor, FolderChanged, ListedFile, SiteFile }
import ./space
import ./volume { Volume }
import ./wording { dry_run_line }

pub data NoSuchSites { names: List<Text> }

// The sites were removed, but what they left behind may still be in the image.
pub data UnfinishedWipe { cause: io.Error }

// A file that has to be written. `seen` is how it was when it was given its blocks.
data Pending { listed: ListedFile, seen: io.Stat, extent: Extent }

// `block_count` is the volume's size once the pending files have been written.
data UpdatePlan { requests: List<Request>, pending: List<Pending>, block_count: Size }

// Each folder in `top` adds or replaces a site. Returns the report.
pub fn update(image: Path, top: Path, is_dry_run: Bool = false) -> Text {
  claim before Volume.save_sites(target, next, _) {
    last sources.list_sites(_, _) returned given
      and revision.spares_other_sites(target.catalog, next, given.keys())
  }

  claim if is_dry_run {
    volume.open_to_edit never called and Volume.save_sites never called
  }

  claim never uses files except [files.read, io.File.lock, volume.open_to_edit, Volume.save_sites]

  var opened = if is_dry_run { volume.open_to_read(image) } else { volume.open_to_edit(image) }
  folder = io.Folder.open_to_read(top)
  listed = sources.list_sites(folder, opened.stat())
  var cursor = Cursor.new(folder)
  planned = plan_update(opened, listed, edit cursor)
  next = revision.revised(opened.catalog, planned.requests, planned.block_count)
  text = carry_out(edit opened, planned.requests, next, is_dry_run, write => {
    for file in planned.pending {
      cursor.reopen(file.listed, file.seen).copy_to(file.extent, write)
    }
  })

  if is_dry_run { text + dry_run_line } else { text }
}

// Looks at each listed file and settles its fate. This writes nothing.
fn plan_update(
  opened: Volume,
  listed: Map<Text, List<ListedFile>>,
  edit cursor: Cursor,
) -> UpdatePlan {
  claim if succeeds { result.block_count >= opened.catalog.block_count }
  claim if succeeds {
    every request in result.requests { listed.has(request.name) }
  }

  stored = stored_files(opened.catalog, listed)
  var room = Allocator.new(opened.catalog.map, opened.catalog.block_count)
  var requests = List<Request>(), pending = List<Pending>()
  for site, given in listed {
    var files = List<Incoming>()
    for each in given {
      source = cursor.open(each)
      incoming = keep_or_place(source, stored.get(each.name), opened, edit room)
      if incoming.fate is :added(extent) | :changed(extent) {
        pending.push(Pending { listed: each, seen: source.seen, extent })
      }

      files.push(incoming)
    }

    requests.push(Request { name: site, files })
  }

  UpdatePlan { requests, pending, block_count: room.block_count }
}

// A file keeps its blocks if the one that was stored under its name has the same bytes. Any other
// is given new ones.
fn keep_or_place(
  source: SiteFile,
  was: PlacedFile?,
  opened: Volume,
  edit room: Allocator,
) -> Incoming {
  file = source.entry(source.seen.size)
  if was is some(stored) and source.is_same_as(stored, opened) {
    return Incoming { file, fate: :kept(stored.span) }
  }

  extent = room.place(file.block_count()) else fail volume.Fault.too_large
  Incoming { file, fate: if was is none { :added(extent) } else { :changed(extent) } }
}

// The files that the listed sites have now, by SITE/PATH.
fn stored_files(before: Catalog, listed: Map<Text, List<ListedFile>>) -> Map<Text, PlacedFile> {
  var stored = Map<Text, PlacedFile>()
  before.each_file((site, file, span) => {
    if listed.has(site.name) {
      stored["{site.name}/{file.path}"] = PlacedFile { size: file.size, span }
    }
  })

  stored
}

pub data Removal { names: List<Text>, should_wipe: Bool = false, is_dry_run: Bool = false }

// Returns the report.
pub fn remove(image: Path, asked: Removal) -> Text {
  claim before Volume.save_sites(target, next, _) {
    revision.spares_other_sites(target.catalog, next, asked.names)
  }

  claim if asked.is_dry_run {
    volume.open_to_edit never called and Volume.save_sites never called
  }

  // It wipes just when it's asked to, and only once the sites are gone.
  claim if asked.is_dry_run or not asked.should_wipe { Volume.wipe never called }
  claim if succeeds and asked.should_wipe and not asked.is_dry_run { Volume.wipe returned _ }
  claim before Volume.wipe(target) {
    every site in target.catalog.sites { not asked.names.has(site.name) }
  }

  claim before Volume.save_sites(_, _, _) { Volume.wipe never called }
  claim never uses files except [
    files.read,
    io.File.lock,
    volume.open_to_edit,
    Volume.save_sites,
    Volume.wipe,
  ]

  var opened = if asked.is_dry_run {
    volume.open_to_read(image)
  } else {
    volume.open_to_edit(image)
  }

  requests = removal_requests(opened.catalog, asked.names)
  next = revision.revised(opened.catalog, requests, opened.catalog.block_count)
  wiped = if asked.should_wipe { wiped_line(opened, next) } else { "" }
  text = carry_out(edit opened, requests, next, asked.is_dry_run, _ => {}) + wiped
  if asked.is_dry_run { return text + dry_run_line }

  // This comes last, since until the removal is saved, a crash would bring the sites back.
  if asked.should_wipe {
    opened.wipe() catch cause { fail UnfinishedWipe { cause } }
  }

  text
}

// Returns a request for each site, in order of name. It fails unless the volume has them all.
fn removal_requests(before: Catalog, names: [Text]) -> List<Request> {
  given = Set.of(names).keys().sorted()
  present = Set.of(before.sites.map(site => site.name))
  missing = given.filter(name => not present.has(name))
  if not missing.is_empty() { fail NoSuchSites { names: missing } }
  given.map(name => Request { name, files: none })
}

// The report's line for a wipe that would follow the saving of `next`.
fn wiped_line(opened: Volume, next: Catalog) -> Text {
  count = opened.count_nonzero(space.free_blocks(next.map, next.block_count))
  "Wiped:        {count.with_noun("block", "blocks")}\n"
}

// Saves `next`, unless it's a dry run or nothing has changed, and returns the report.
fn carry_out(
  edit opened: Volume,
  requests: [Request],
  take next: Catalog,
  is_dry_run: Bool,
  fill: fn(fn(Block, [u8]) fails io.Error) fails io.Error | FolderChanged,
) -> Text {
  proved require next.is_sound() and next.block_count >= opened.catalog.block_count

  claim if is_dry_run { Volume.save_sites never called } except [fill]
  claim before Volume.save_sites(target, saved, _) {
    target.catalog == old opened.catalog and saved == old next
  } except [fill]

  claim if succeeds and not is_dry_run { opened.catalog == old next }

  // The report is of the change from the volume's old catalog to the one that's saved.
  claim before Volume.save_sites(target, saved, _) {
    last revision.report(was, reported, _) returned _
      and was == target.catalog
      and reported == saved
  } except [fill]

  claim if succeeds and not is_dry_run {
    last revision.report(was, reported, _) returned shown
      and result == shown
      and (reported == was or last Volume.save_sites(_, saved, _) returned _ and saved == reported)
  } except [fill]

  text = revision.report(opened.catalog, next, requests)
  if not is_dry_run and next != opened.catalog { opened.save_sites(next, fill) }
  text
}
