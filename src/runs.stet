// Shares the runs that different versions of files have in common.
//
// Files are taken in order of preference. Each is matched against the copies that have been kept so
// far, and whatever it doesn't give up is kept for the files that follow.
import ./catalog { Block, Span, file_extent_count }
import ./matches { MinRun, Place, Run }
import ./steps { SharedRun }
import ./versions { Version }
import ./windows

// A block that's kept in very many places, such as a common header, would otherwise be tried
// against them all.
const max_kept_copies = 64

// A match of up to this many blocks is cheap enough to find again at every step.
const max_cheap_match = 256

// Repoints runs in each version's keeper, and returns them in order. The other copies are left for
// the caller to update.
pub fn share(
  all: [Version],
  edit map: [Block],
  labels: [Block],
  min_run: MinRun,
) -> List<SharedRun> {
  var users = List.filled(labels.size, u32(0)), shared = List<SharedRun>()
  for version in all {
    for block in version.keeper.of(map) { users[block] += 1 }
  }

  // Sharing one run can make another worthwhile, so this goes round until none is left. It ends
  // because each run frees a block.
  names = windows.name(all.map(version => labels_of(version, map, labels)), min_run)
  loop {
    more = share_round(all, names, edit map, edit users, labels, min_run)
    if more.is_empty() { return shared }
    shared.append(more)
  }
}

fn labels_of(version: Version, map: [Block], labels: [Block]) -> List<Block> {
  version.keeper.of(map).map(block => labels[block])
}

// Searches each file by its single blocks, and then by its windows of the minimum. Short matches
// may have crowded out all of a run's blocks, as empty pages do to a stretch of zeros, but they
// can't crowd out a window.
fn share_round(
  all: [Version],
  window_names: [List<u32>],
  edit map: [Block],
  edit users: [u32],
  labels: [Block],
  min_run: MinRun,
) -> List<SharedRun> {
  var by_label = KeptCopies.new(labels.size), by_window = KeptCopies.new(labels.size)
  var shared = List<SharedRun>()
  for at in by_preference(all, map, min_run) {
    version = all[at]
    own = labels_of(version, map, labels)
    shared += share_in_file(version, own, edit by_label, edit map, edit users, labels, min_run)
    names = window_names[at]
    shared += share_in_file(version, names, edit by_window, edit map, edit users, labels, min_run)
  }

  shared
}

// The least fragmented file is left whole. Next comes the one with the most copies, since they'd
// all be split with it, and then the one whose keeper is first. Returns indexes in `all`.
fn by_preference(all: [Version], map: [Block], min_run: MinRun) -> List<Size> {
  var ranked = List<(Size, Int, Size, Size)>()
  for at, version in all {
    file = version.keeper
    if file.size() < min_run { continue }
    ranked.push((file_extent_count(file.of(map)), -version.copy_count(), file.start, at))
  }

  ranked.sort()
  ranked.map(((_, _, _, at)) => at)
}

// Returns the runs that it shared. `names` are those of the file's blocks, or of its windows.
fn share_in_file(
  version: Version,
  names: [u32],
  edit kept: KeptCopies,
  edit map: [Block],
  edit users: [u32],
  labels: [Block],
  min_run: MinRun,
) -> List<SharedRun> {
  file = version.keeper
  names_end = file.start + names.size
  var at = file.start, shared = List<SharedRun>(), passed_over = List<Size>()
  var tried = LongMatches {}
  while at < names_end {
    // The search skips what a match has covered, even one that's left alone. A run that reaches
    // further is found from there, and extended back.
    name = names[at - file.start]
    (run, end) =
      share_at(at, name, version, kept, edit tried, edit map, edit users, labels, min_run)
    if run is some(done) { shared.push(done) } else if end > at { passed_over.push(at) }
    next = min(max(at + 1, end), names_end)
    for passed in at..next {
      kept.add(names[passed - file.start], Place { at: passed, file }, map[passed])
    }

    at = next
  }

  // A run costs less once the one after it has made the break between them. Trying those again from
  // the end shares a whole chain of them now, where each would otherwise take another round.
  if shared.is_empty() { return shared }
  tried = LongMatches {}
  for earlier in reverse passed_over {
    name = names[earlier - file.start]
    (run, _) =
      share_at(earlier, name, version, kept, edit tried, edit map, edit users, labels, min_run)
    if run is some(done) { shared.push(done) }
  }

  shared
}

// Shares the longest worthwhile run through this position, and returns it with its end. If there's
// none, the end is that of the furthest match, or else this position.
fn share_at(
  at: Size,
  name: u32,
  version: Version,
  kept: KeptCopies,
  edit tried: LongMatches,
  edit map: [Block],
  edit users: [u32],
  labels: [Block],
  min_run: MinRun,
) -> (SharedRun?, Size) {
  claim before repoint(run, _, _) { run.size >= min_run }

  if users[map[at]] != 1 { return (none, at) }
  file = version.keeper
  var furthest = at, longest: Run? = none
  kept.each_with(name, source => {
    if at <= source.at < file.end { return }  // A file only shares with its earlier parts.
    if tried.is_too_soon(source, at) { return }
    run = matches.extend(Place { at, file }, source, map, labels)
    tried.add(source, at, run)
    furthest = max(furthest, run.end())
    if run.size > (longest?.size else 0) and run.is_worth_sharing(version, map, users, min_run) {
      longest = run
    }
  })

  run = longest else return (none, furthest)
  repoint(run, edit map, edit users)
  targets = version.copies().map(each => Size(each.start + run.target - file.start))
  (SharedRun { targets, source: run.source, size: run.size }, run.end())
}

fn repoint(run: Run, edit map: [Block], edit users: [u32]) {
  for offset in 0..run.size {
    block = map[run.source + offset]
    users[block] += 1
    users[replace(edit map[run.target + offset], block)] -= 1
  }
}

// The latest long match that one search of a file has had with each kept place, by its position.
//
// Where blocks repeat, the same place can match all that's behind the search, or ahead of it, at
// every step. So it isn't tried again until the search has moved about as far as its match was
// long, and then each place costs no more in all than a pass or two over the file.
type LongMatches { by_source: Map<Size, LongMatch> = Map() }

data LongMatch { found_at: Size, size: Size }

fn LongMatches.add(edit self, source: Place, at: Size, run: Run) {
  if run.size > max_cheap_match {
    @by_source[source.at] = LongMatch { found_at: at, size: run.size }
  }
}

fn LongMatches.is_too_soon(self, source: Place, at: Size) -> Bool {
  @by_source.get(source.at) is some(last)
    and (at - last.found_at).abs() < last.size - max_cheap_match
}

// For each name, a linked list of the places where a block or a window with that name is kept,
// oldest first. A link is an index in `entries` plus one, or 0 at the end.
type KeptCopies { first: List<u32> = [], entries: List<Entry> = [], is_seen: List<Bool> }

// This is a Place in half the memory.
data Entry { at: u32, file_start: u32, file_end: u32, next: u32 = 0 }

fn KeptCopies.new(block_count: Size) -> KeptCopies {
  KeptCopies { is_seen: List.filled(block_count, false) }
}

// A block is listed once, however many files share it.
fn KeptCopies.add(edit self, name: u32, place: Place, block: Block) {
  if replace(edit @is_seen[block], true) { return }
  @first.grow_to(Int(name) + 1, 0)
  var last: u32 = 0, link = @first[name], count = 0
  while link != 0 {
    (last, link) = (link, @entries[link - 1].next)
    count += 1
  }

  if count == max_kept_copies { return }
  @entries.push(Entry {
    at: u32(place.at),
    file_start: u32(place.file.start),
    file_end: u32(place.file.end),
  })

  added = u32(@entries.size)
  if last == 0 { @first[name] = added } else { @entries[last - 1].next = added }
}

fn KeptCopies.each_with(self, name: u32, visit: fn(Place)) {
  var link = @first.get(name) else 0
  while link != 0 {
    entry = @entries[link - 1]
    visit(Place { at: entry.at, file: Span { start: entry.file_start, end: entry.file_end } })
    link = entry.next
  }
}
