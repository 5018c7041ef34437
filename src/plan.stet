// Works out the merged map. This only proposes it, and reads and writes nothing.
import ./catalog { Block, Catalog }
import ./matches { MinRun }
import ./runs
import ./versions

pub data Plan {
  map: List<Block>,
  whole_files: Size,    // repointed at an identical file whose blocks they didn't all share already
  partial_files: Size,  // the others whose blocks changed
}

pub fn plan(files: Catalog, labels: [Block], min_run: MinRun) -> Plan {
  all = versions.group(files, labels)
  var map = copy files.map
  runs.share(all, edit map, labels, min_run)
  for version in all { version.share(edit map) }

  var whole_files = 0, partial_files = 0
  for version in all {
    for file in [version.keeper] + version.others {
      was = file.of(files.map)
      if file.of(map) == was { continue }
      if was == version.keeper.of(files.map) { partial_files += 1 } else { whole_files += 1 }
    }
  }

  Plan { map, whole_files, partial_files }
}
