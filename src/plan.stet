// Works out the merged map. This only proposes it, and reads and writes nothing.
import ./catalog { Block, Catalog, PlacedFile, lay_out }
import ./matches { MinRun }
import ./runs
import ./versions { Version }

pub data Plan {
  map: List<Block>,
  whole_files: Size,    // repointed at an identical file whose blocks they didn't all share already
  partial_files: Size,  // the others whose blocks changed
}

pub fn plan(before: Catalog, labels: [Block], min_run: MinRun) -> Plan {
  claim is_settled(lay_out(before.sites), result.map, labels, min_run)
  claim if is_settled(lay_out(before.sites), before.map, labels, min_run) {
    result.map == before.map
  }

  files = lay_out(before.sites)
  all = versions.group(files, before.map, labels)
  var map = merged_once(all, before.map, labels, min_run), is_changed = map != before.map

  // Once a version's copies are shared, a second merge keeps the first, and so may break a tie
  // between versions the other way. Whatever it would share has to be shared now.
  while is_changed {
    invariant is_changed or is_settled(files, map, labels, min_run)

    next = merged_once(versions.group(files, map, labels), map, labels, min_run)
    is_changed = next != map
    map = next
  }

  var whole_files = 0, partial_files = 0
  for version in all {
    for file in [version.keeper] + version.others {
      was = file.of(before.map)
      if file.of(map) == was { continue }
      if was == version.keeper.of(before.map) { partial_files += 1 } else { whole_files += 1 }
    }
  }

  Plan { map, whole_files, partial_files }
}

fn merged_once(all: [Version], before: [Block], labels: [Block], min_run: MinRun) -> List<Block> {
  var map = copy before
  runs.share(all, edit map, labels, min_run)
  for version in all { version.share(edit map) }
  map
}

// Whether a merge that starts from this map finds nothing to share.
pub fn is_settled(files: [PlacedFile], map: [Block], labels: [Block], min_run: MinRun) -> Bool {
  merged_once(versions.group(files, map, labels), map, labels, min_run) == map
}

pub proof fn a_second_merge_changes_nothing(before: Catalog, labels: [Block], min_run: MinRun) {
  claim if plan(before, labels, min_run) returns first {
    if plan(Catalog { ..before, map: first.map }, labels, min_run) returns second {
      second.map == first.map
    }
  }
}
