// Shares the runs that different versions of files have in common.
//
// Files are taken in order of preference. Each is matched against the copies that have been kept so
// far, and whatever it doesn't give up is kept for the files that follow.
import ./catalog { Block, Span, count_extents, no_block }
import ./matches { MinRun, Place, Run }
import ./steps { SharedRun }
import ./versions { Version }
import ./windows

// A block that's kept in very many places, such as a common header, would otherwise be tried
// against them all.
const max_kept_copies = 64

// Repoints runs in each version's keeper, and returns them in order. The other copies are left for
// the caller to update.
pub fn share(
  all: [Version],
  edit map: [Block],
  labels: [Block],
  min_run: MinRun,
) -> List<SharedRun> {
  var users = List.filled(labels.size, u32(0)), shared = List<SharedRun>()
  for version in all {
    for block in version.keeper.of(map) { users[block] += 1 }
  }

  // Sharing one run can make another worthwhile, so this goes round until none is left. It ends
  // because each run frees a block.
  loop {
    var more = share_round(all, 1, edit map, edit users, labels, min_run)

    // Short matches may have crowded out all of a run's blocks, as empty pages do to a stretch of
    // zeros. They can't crowd out a window of the minimum.
    if more.is_empty() {
      more = share_round(all, min_run, edit map, edit users, labels, min_run)
    }

    if more.is_empty() { return shared }
    shared.append(more)
  }
}

// Takes each file once, and looks for runs wherever a window of `width` blocks matches.
fn share_round(
  all: [Version],
  width: Size,
  edit map: [Block],
  edit users: [u32],
  labels: [Block],
  min_run: MinRun,
) -> List<SharedRun> {
  order = by_preference(all, map, min_run)
  names = windows.name(order.map(at => all[at].keeper), map, labels, width)
  var kept = KeptCopies.new(names, labels.size), shared = List<SharedRun>()
  for at in order {
    shared.append(share_in_file(all[at], edit kept, edit map, edit users, labels, min_run))
  }

  shared
}

// The least fragmented file is left whole. Next comes the one with the most copies, since they'd
// all be split with it, and then the one whose keeper is first. Returns indexes in `all`.
fn by_preference(all: [Version], map: [Block], min_run: MinRun) -> List<Size> {
  var ranked = List<(Size, Int, Size, Size)>()
  for at, version in all {
    file = version.keeper
    if file.size() < min_run { continue }
    ranked.push((count_extents(file.of(map)), -version.copy_count(), file.start, at))
  }

  ranked.sort()
  ranked.map(((_, _, _, at)) => at)
}

// Returns the runs that it shared.
fn share_in_file(
  version: Version,
  edit kept: KeptCopies,
  edit map: [Block],
  edit users: [u32],
  labels: [Block],
  min_run: MinRun,
) -> List<SharedRun> {
  file = version.keeper
  var at = file.start, shared = List<SharedRun>(), passed_over = List<Size>()
  while at < file.end {
    // The search skips what a match has covered, even one that's left alone. A run that reaches
    // further is found from there, and extended back.
    (run, end) = share_at(at, version, kept, edit map, edit users, labels, min_run)
    if run is some(done) { shared.push(done) } else if end > at { passed_over.push(at) }
    next = max(at + 1, end)
    for passed in at..next { kept.add(Place { at: passed, file }, map[passed]) }
    at = next
  }

  // A run costs less once the one after it has made the break between them. Trying those again from
  // the end shares a whole chain of them now, where each would otherwise take another round.
  if shared.is_empty() { return shared }
  for earlier in reverse passed_over {
    (run, _) = share_at(earlier, version, kept, edit map, edit users, labels, min_run)
    if run is some(done) { shared.push(done) }
  }

  shared
}

// Shares the longest worthwhile run through this position, and returns it with its end. If there's
// none, the end is that of the furthest match, or else this position.
fn share_at(
  at: Size,
  version: Version,
  kept: KeptCopies,
  edit map: [Block],
  edit users: [u32],
  labels: [Block],
  min_run: MinRun,
) -> (SharedRun?, Size) {
  claim before repoint(run, _, _) { run.size >= min_run }

  if users[map[at]] != 1 { return (none, at) }
  file = version.keeper
  var furthest = at, longest: Run? = none
  kept.each_like(at, source => {
    if at <= source.at < file.end { return }  // A file only shares with its earlier parts.
    run = matches.extend(Place { at, file }, source, map, labels)
    furthest = max(furthest, run.end())
    if run.size > (longest?.size else 0) and run.is_worth_sharing(version, map, users, min_run) {
      longest = run
    }
  })

  run = longest else return (none, furthest)
  repoint(run, edit map, edit users)
  targets = version.copies().map(each => Size(each.start + run.target - file.start))
  (SharedRun { targets, source: run.source, size: run.size }, run.end())
}

fn repoint(run: Run, edit map: [Block], edit users: [u32]) {
  for offset in 0..run.size {
    block = map[run.source + offset]
    users[block] += 1
    users[replace(edit map[run.target + offset], block)] -= 1
  }
}

// For each window's name, a linked list of the places where it's kept, oldest first. A link is an
// index in `entries` plus one, or 0 at the end.
type KeptCopies {
  names: List<u32>,  // by position
  first: List<u32>,  // by name
  entries: List<Entry> = [],
  is_seen: List<Bool>,  // by block
}

// This is a Place in half the memory.
data Entry { at: u32, file_start: u32, file_end: u32, next: u32 = 0 }

fn KeptCopies.new(take names: List<u32>, block_count: Size) -> KeptCopies {
  KeptCopies {
    first: List.filled(max(names.size, block_count), u32(0)),
    is_seen: List.filled(block_count, false),
    names,
  }
}

// A block is listed once, however many files share it.
fn KeptCopies.add(edit self, place: Place, block: Block) {
  name = @names[place.at]
  if name == no_block or replace(edit @is_seen[block], true) { return }
  var last: u32 = 0, link = @first[name], count = 0
  while link != 0 {
    (last, link) = (link, @entries[link - 1].next)
    count += 1
  }

  if count == max_kept_copies { return }
  @entries.push(Entry {
    at: u32(place.at),
    file_start: u32(place.file.start),
    file_end: u32(place.file.end),
  })

  added = u32(@entries.size)
  if last == 0 { @first[name] = added } else { @entries[last - 1].next = added }
}

// Visits the places whose windows match the one at this position.
fn KeptCopies.each_like(self, at: Size, visit: fn(Place)) {
  if @names[at] == no_block { return }
  var link = @first[@names[at]]
  while link != 0 {
    entry = @entries[link - 1]
    visit(Place { at: entry.at, file: Span { start: entry.file_start, end: entry.file_end } })
    link = entry.next
  }
}
