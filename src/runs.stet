// Shares the runs that different versions of files have in common.
//
// Files are taken in order of preference. Each is matched against the copies that have been kept so
// far, and whatever it doesn't give up is kept for the files that follow.
import ./catalog { Block, Span, file_extent_count }
import ./matches { MinRun, Place, Run }
import ./steps { SharedRun }
import ./versions { Version }
import ./windows

// A block that's kept in very many places, such as a common header, would otherwise be tried
// against them all.
const max_kept_copies = 64

// A match of up to this many blocks is cheap enough to find again at every step.
const max_cheap_match = 256

// The map that's being merged. `users` says how many positions in keepers point at each block.
type Search { map: List<Block>, users: List<u32>, labels: [Block], min_run: MinRun }

// One pass over a version's keeper. `names` are those of its blocks, or of its windows.
type Sweep { version: read Version, names: [u32], tried: LongMatches = LongMatches {} }

// Repoints runs in each version's keeper, and returns the new map and the runs, in order. The other
// copies are left for the caller to update.
pub fn share(
  all: [Version],
  take map: List<Block>,
  labels: [Block],
  min_run: MinRun,
) -> (List<Block>, List<SharedRun>) {
  var search = Search.new(all, map, labels, min_run), shared = List<SharedRun>()
  names = search.window_names(all)

  // Sharing one run can make another worthwhile, so this goes round until none is left. It ends
  // because each run frees a block.
  loop {
    more = search.share_round(all, names)
    if more.is_empty() { return (take search.map, shared) }
    shared.append(more)
  }
}

fn Search.new(all: [Version], take map: List<Block>, labels: [Block], min_run: MinRun) -> Search {
  var users = List.filled(labels.size, u32(0))
  for version in all {
    for block in version.keeper.of(map) { users[block] += 1 }
  }

  Search { map, users, labels, min_run }
}

fn Search.labels_of(self, version: Version) -> List<Block> {
  version.keeper.of(@map).map(block => @labels[block])
}

fn Search.window_names(self, all: [Version]) -> List<List<u32>> {
  windows.name(all.map(version => @labels_of(version)), @min_run)
}

// Searches each file by its single blocks, and then by its windows of the minimum. Short matches
// may have crowded out all of a run's blocks, as empty pages do to a stretch of zeros, but they
// can't crowd out a window.
fn Search.share_round(edit self, all: [Version], window_names: [List<u32>]) -> List<SharedRun> {
  var by_label = KeptCopies.new(@labels.size), by_window = KeptCopies.new(@labels.size)
  var shared = List<SharedRun>()
  for at in @by_preference(all) {
    version = all[at]
    shared += @share_in_file(version, @labels_of(version), edit by_label)
    shared += @share_in_file(version, window_names[at], edit by_window)
  }

  shared
}

// The least fragmented file is left whole. Next comes the one with the most copies, since they'd
// all be split with it, and then the one whose keeper is first. Returns indexes in `all`.
fn Search.by_preference(self, all: [Version]) -> List<Size> {
  var ranked = List<(Size, Int, Size, Size)>()
  for at, version in all {
    file = version.keeper
    if file.size() < @min_run { continue }
    ranked.push((file_extent_count(file.of(@map)), -version.copy_count(), file.start, at))
  }

  ranked.sort()
  ranked.map(((_, _, _, at)) => at)
}

// Returns the runs that it shared.
fn Search.share_in_file(
  edit self,
  version: Version,
  names: [u32],
  edit kept: KeptCopies,
) -> List<SharedRun> {
  file = version.keeper
  names_end = file.start + names.size
  var at = file.start, shared = List<SharedRun>(), passed_over = List<Size>()
  var forward = Sweep { version, names }
  while at < names_end {
    // The search skips what a match has covered, even one that's left alone. A run that reaches
    // further is found from there, and extended back.
    (run, end) = @share_at(at, edit forward, kept)
    if run is some(done) { shared.push(done) } else if end > at { passed_over.push(at) }
    next = min(max(at + 1, end), names_end)
    for passed in at..next {
      kept.add(forward.name_at(passed), Place { at: passed, file }, @map[passed])
    }

    at = next
  }

  // A run costs less once the one after it has made the break between them. Trying those again from
  // the end shares a whole chain of them now, where each would otherwise take another round.
  if shared.is_empty() { return shared }
  var backward = Sweep { version, names }
  for earlier in reverse passed_over {
    (run, _) = @share_at(earlier, edit backward, kept)
    if run is some(done) { shared.push(done) }
  }

  shared
}

fn Sweep.name_at(self, at: Size) -> u32 { @names[at - @version.keeper.start] }

// Shares the longest worthwhile run through this position, and returns it with its end. If there's
// none, the end is that of the furthest match, or else this position.
fn Search.share_at(edit self, at: Size, edit sweep: Sweep, kept: KeptCopies) -> (SharedRun?, Size) {
  from constants  // Neither the search nor the sweep is left with a borrow of the other.
  claim before Search.repoint(_, run) { run.size >= old @min_run }

  if @users[@map[at]] != 1 { return (none, at) }
  version = sweep.version
  file = version.keeper
  var furthest = at, longest: Run? = none
  kept.each_with(sweep.name_at(at), source => {
    if at <= source.at < file.end { return }  // A file only shares with its earlier parts.
    if sweep.tried.is_too_soon(source, at) { return }
    run = matches.extend(Place { at, file }, source, @map, @labels)
    sweep.tried.add(source, at, run)
    furthest = max(furthest, run.end())
    if run.size > (longest?.size else 0) and run.is_worth_sharing(version, @map, @users, @min_run) {
      longest = run
    }
  })

  run = longest else return (none, furthest)
  @repoint(run)
  targets = version.copies().map(each => Size(each.start + run.target - file.start))
  (SharedRun { targets, source: run.source, size: run.size }, run.end())
}

fn Search.repoint(edit self, run: Run) {
  for offset in 0..run.size {
    block = @map[run.source + offset]
    @users[block] += 1
    @users[replace(edit @map[run.target + offset], block)] -= 1
  }
}

// The latest long match that one sweep has had with each kept place, by its position.
//
// Where blocks repeat, the same place can match all that's behind the search, or ahead of it, at
// every step. So it isn't tried again until the search has moved about as far as its match was
// long, and then each place costs no more in all than a pass or two over the file.
type LongMatches { by_source: Map<Size, LongMatch> = Map() }

data LongMatch { found_at: Size, size: Size }

fn LongMatches.add(edit self, source: Place, at: Size, run: Run) {
  if run.size > max_cheap_match {
    @by_source[source.at] = LongMatch { found_at: at, size: run.size }
  }
}

fn LongMatches.is_too_soon(self, source: Place, at: Size) -> Bool {
  @by_source.get(source.at) is some(last)
    and (at - last.found_at).abs() < last.size - max_cheap_match
}

// For each name, a linked list of the places where a block or a window with that name is kept,
// oldest first. A link is an index in `entries` plus one, or 0 at the end.
type KeptCopies { first: List<u32> = [], entries: List<Entry> = [], is_seen: List<Bool> }

// This is a Place in half the memory.
data Entry { at: u32, file_start: u32, file_end: u32, next: u32 = 0 }

fn KeptCopies.new(block_count: Size) -> KeptCopies {
  KeptCopies { is_seen: List.filled(block_count, false) }
}

// A block is listed once, however many files share it.
fn KeptCopies.add(edit self, name: u32, place: Place, block: Block) {
  if replace(edit @is_seen[block], true) { return }
  @first.grow_to(Int(name) + 1, 0)
  var last: u32 = 0, link = @first[name], count = 0
  while link != 0 {
    (last, link) = (link, @entries[link - 1].next)
    count += 1
  }

  if count == max_kept_copies { return }
  @entries.push(Entry {
    at: u32(place.at),
    file_start: u32(place.file.start),
    file_end: u32(place.file.end),
  })

  added = u32(@entries.size)
  if last == 0 { @first[name] = added } else { @entries[last - 1].next = added }
}

fn KeptCopies.each_with(self, name: u32, visit: fn(Place)) {
  var link = @first.get(name) else 0
  while link != 0 {
    entry = @entries[link - 1]
    visit(Place { at: entry.at, file: Span { start: entry.file_start, end: entry.file_end } })
    link = entry.next
  }
}
