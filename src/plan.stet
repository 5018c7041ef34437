// Works out the merged map. This only proposes it, and reads and writes nothing.
import ./catalog { Block, Catalog, Site, file_at, lay_out }
import ./matches { MinRun }
import ./runs
import ./steps { Steps }
import ./versions { Version }

pub data Plan {
  map: List<Block>,
  steps: Steps,
  whole_files: Size,    // repointed at an identical file whose blocks they didn't all share already
  partial_files: Size,  // the others whose blocks changed
}

pub fn plan(before: Catalog, labels: [Block], min_run: MinRun) -> Plan {
  claim is_settled(before.sites, result.map, labels, min_run)
  claim if is_settled(before.sites, before.map, labels, min_run) { result.map == before.map }

  var (map, taken) = merged_once(before.sites, before.map, labels, min_run)
  var is_changed = map != before.map

  // Once a version's copies are shared, a second merge keeps the first, and so may break a tie
  // between versions the other way. Whatever it would share has to be shared now.
  while is_changed {
    invariant is_changed or is_settled(before.sites, map, labels, min_run)

    (next, more) = merged_once(before.sites, map, labels, min_run)
    is_changed = next != map
    map = next
    taken.runs.append(more.runs)
  }

  files = lay_out(before.sites)
  var whole_files = 0, partial_files = 0
  for n, file in files {
    was = file.span.of(before.map)
    if file.span.of(map) == was { continue }
    if was == files[taken.kept[n]].span.of(before.map) {
      partial_files += 1
    } else {
      whole_files += 1
    }
  }

  Plan { map, steps: taken, whole_files, partial_files }
}

fn merged_once(
  sites: [Site],
  before: [Block],
  labels: [Block],
  min_run: MinRun,
) -> (List<Block>, Steps) {
  (all, kept) = find_versions(sites, before, labels)
  var (map, shared) = runs.share(all, copy before, labels, min_run)
  for version in all { version.share(edit map) }
  (map, Steps { kept, runs: shared })
}

// Also returns the number of each file's kept copy. The list of files is dropped here, since the
// search for runs is when a merge needs the most memory.
fn find_versions(sites: [Site], map: [Block], labels: [Block]) -> (List<Version>, List<Size>) {
  files = lay_out(sites)
  all = versions.group(files, map, labels)
  var kept = List.filled_by(files.size, n => Size(n))
  for version in all {
    keeper = file_at(files, version.keeper.start)
    for other in version.others { kept[file_at(files, other.start)] = keeper }
  }

  (all, kept)
}

// Whether a merge that starts from this map finds nothing to share.
pub fn is_settled(sites: [Site], map: [Block], labels: [Block], min_run: MinRun) -> Bool {
  merged_once(sites, map, labels, min_run).0 == map
}

pub proof fn a_second_merge_changes_nothing(before: Catalog, labels: [Block], min_run: MinRun) {
  claim if plan(before, labels, min_run) returns first {
    if plan(Catalog { ..before, map: first.map }, labels, min_run) returns second {
      second.map == first.map
    }
  }
}
