// Works out the merged map. This only proposes it, and reads and writes nothing.
import ./catalog { Block, Catalog, PlacedFile, file_at, lay_out }
import ./matches { MinRun }
import ./runs
import ./steps { SharedRun, Steps }
import ./versions { Version }

pub data Plan {
  map: List<Block>,
  steps: Steps,
  whole_files: Size,    // repointed at an identical file whose blocks they didn't all share already
  partial_files: Size,  // the others whose blocks changed
}

pub fn plan(before: Catalog, labels: [Block], min_run: MinRun) -> Plan {
  claim is_settled(lay_out(before.sites), result.map, labels, min_run)
  claim if is_settled(lay_out(before.sites), before.map, labels, min_run) {
    result.map == before.map
  }

  files = lay_out(before.sites)
  all = versions.group(files, before.map, labels)
  var (map, shared) = merged_once(all, before.map, labels, min_run)
  var is_changed = map != before.map

  // Once a version's copies are shared, a second merge keeps the first, and so may break a tie
  // between versions the other way. Whatever it would share has to be shared now.
  while is_changed {
    invariant is_changed or is_settled(files, map, labels, min_run)

    (next, more) = merged_once(versions.group(files, map, labels), map, labels, min_run)
    is_changed = next != map
    map = next
    shared.append(more)
  }

  var whole_files = 0, partial_files = 0
  for version in all {
    for file in version.copies() {
      was = file.of(before.map)
      if file.of(map) == was { continue }
      if was == version.keeper.of(before.map) { partial_files += 1 } else { whole_files += 1 }
    }
  }

  Plan {
    map,
    steps: Steps { kept: kept_files(files, all), runs: shared },
    whole_files,
    partial_files,
  }
}

fn kept_files(files: [PlacedFile], all: [Version]) -> List<Size> {
  var kept = List.filled_by(files.size, n => Size(n))
  for version in all {
    keeper = file_at(files, version.keeper.start)
    for other in version.others { kept[file_at(files, other.start)] = keeper }
  }

  kept
}

fn merged_once(
  all: [Version],
  before: [Block],
  labels: [Block],
  min_run: MinRun,
) -> (List<Block>, List<SharedRun>) {
  var map = copy before
  shared = runs.share(all, edit map, labels, min_run)
  for version in all { version.share(edit map) }
  (map, shared)
}

// Whether a merge that starts from this map finds nothing to share.
pub fn is_settled(files: [PlacedFile], map: [Block], labels: [Block], min_run: MinRun) -> Bool {
  merged_once(versions.group(files, map, labels), map, labels, min_run).0 == map
}

pub proof fn a_second_merge_changes_nothing(before: Catalog, labels: [Block], min_run: MinRun) {
  claim if plan(before, labels, min_run) returns first {
    if plan(Catalog { ..before, map: first.map }, labels, min_run) returns second {
      second.map == first.map
    }
  }
}
