// Works out the merged map. This only proposes it, and reads and writes nothing.
import ./catalog { Block, Catalog }
import ./matches { MinRun }
import ./runs
import ./versions

pub data Plan {
  map: List<Block>,
  whole_files: Size,    // repointed at an identical file
  partial_files: Size,  // the others that had a run repointed
}

pub fn plan(files: Catalog, labels: [Block], min_run: MinRun) -> Plan {
  all = versions.group(files, labels)
  var map = copy files.map
  runs.share(all, edit map, labels, min_run)
  for version in all { version.share(edit map) }
  Plan {
    whole_files: all.sum(
      version => version.others.count(file => file.of(map) != file.of(files.map))
    ),
    partial_files: all.count(version => version.keeper.of(map) != version.keeper.of(files.map)),
    map,
  }
}
