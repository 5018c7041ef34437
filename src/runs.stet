// Shares the runs that different versions of files have in common.
//
// Files are taken in order of preference. Each is matched against the copies that have been kept so
// far, and whatever it doesn't give up is kept for the files that follow.
import ./catalog { Block, Span, count_extents }
import ./matches { MinRun, Place, Run }
import ./steps { SharedRun }
import ./versions { Version }

// A block that's kept in very many places, such as a common header, would otherwise be tried
// against them all. A run that has one is still found from its other blocks.
const max_kept_copies = 64

// Repoints runs in each version's keeper, and returns them in order. The other copies are left for
// the caller to update.
pub fn share(
  all: [Version],
  edit map: [Block],
  labels: [Block],
  min_run: MinRun,
) -> List<SharedRun> {
  var users = List.filled(labels.size, u32(0)), shared = List<SharedRun>()
  for version in all {
    for block in version.keeper.of(map) { users[block] += 1 }
  }

  // Sharing one run can make another worthwhile, so this goes round until none is left. It ends
  // because each run frees a block.
  loop {
    var kept = KeptCopies.new(labels.size)
    earlier = shared.size
    for at in by_preference(all, map, min_run) {
      shared.append(share_in_file(all[at], edit kept, edit map, edit users, labels, min_run))
    }

    if shared.size == earlier { return shared }
  }
}

// The least fragmented file is left whole. Next comes the one with the most copies, since they'd
// all be split with it, and then the one whose keeper is first. Returns indexes in `all`.
fn by_preference(all: [Version], map: [Block], min_run: MinRun) -> List<Size> {
  var ranked = List<(Size, Int, Size, Size)>()
  for at, version in all {
    file = version.keeper
    if file.size() < min_run { continue }
    ranked.push((count_extents(file.of(map)), -version.copy_count(), file.start, at))
  }

  ranked.sort()
  ranked.map(((_, _, _, at)) => at)
}

// Returns the runs that it shared.
fn share_in_file(
  version: Version,
  edit kept: KeptCopies,
  edit map: [Block],
  edit users: [u32],
  labels: [Block],
  min_run: MinRun,
) -> List<SharedRun> {
  claim before repoint(run, _, _) { run.size >= min_run }

  file = version.keeper
  var at = file.start, shared = List<SharedRun>()
  while at < file.end {
    // The search skips what a match has covered, even one that's left alone. A run that reaches
    // further is found from there, and extended back.
    var next = at + 1, longest: Run? = none
    if users[map[at]] == 1 {
      kept.each_with(labels[map[at]], source => {
        run = matches.extend(Place { at, file }, source, map, labels)
        next = max(next, run.end())
        if run.size > (longest?.size else 0)
            and run.is_worth_sharing(version, map, users, min_run) {
          longest = run
        }
      })
    }

    if longest is some(run) {
      repoint(run, edit map, edit users)
      targets = version.copies().map(each => Size(each.start + run.target - file.start))
      shared.push(SharedRun { targets, source: run.source, size: run.size })
      next = max(at + 1, run.end())
    }

    for passed in at..next { kept.add(Place { at: passed, file }, map[passed], labels) }
    at = next
  }

  shared
}

fn repoint(run: Run, edit map: [Block], edit users: [u32]) {
  for offset in 0..run.size {
    block = map[run.source + offset]
    users[block] += 1
    users[replace(edit map[run.target + offset], block)] -= 1
  }
}

// For each label, a linked list of the places where a block with that label is kept, oldest first.
// A link is an index in `entries` plus one, or 0 at the end.
type KeptCopies { first: List<u32>, entries: List<Entry> = [], is_seen: List<Bool> }

// This is a Place in half the memory.
data Entry { at: u32, file_start: u32, file_end: u32, next: u32 = 0 }

fn KeptCopies.new(block_count: Size) -> KeptCopies {
  KeptCopies { first: List.filled(block_count, u32(0)), is_seen: List.filled(block_count, false) }
}

// A block is listed once, however many files share it.
fn KeptCopies.add(edit self, place: Place, block: Block, labels: [Block]) {
  if replace(edit @is_seen[block], true) { return }
  var last: u32 = 0, link = @first[labels[block]], count = 0
  while link != 0 {
    (last, link) = (link, @entries[link - 1].next)
    count += 1
  }

  if count == max_kept_copies { return }
  @entries.push(Entry {
    at: u32(place.at),
    file_start: u32(place.file.start),
    file_end: u32(place.file.end),
  })

  added = u32(@entries.size)
  if last == 0 { @first[labels[block]] = added } else { @entries[last - 1].next = added }
}

fn KeptCopies.each_with(self, label: Block, visit: fn(Place)) {
  var link = @first[label]
  while link != 0 {
    entry = @entries[link - 1]
    visit(Place { at: entry.at, file: Span { start: entry.file_start, end: entry.file_end } })
    link = entry.next
  }
}
