// Why allowed steps leave short matches alone: a run changes only its own positions.
part of steps

proof fn paste_changes_only_long_matches(
  start: Start,
  map: [Block],
  targets: [Size],
  source: Size,
  size: Size,
  blocks: [Block],
  at: Int,
) {
  require blocks.size == size, every target in targets { start.is_long_match(target, source, size) }
  claim pasted(map, targets, blocks).get(at) == map.get(at) or start.is_in_long_match(at)

  if targets.last() is some(target) {
    paste_changes_only_long_matches(
      start,
      map,
      targets[..targets.size - 1],
      source,
      size,
      blocks,
      at,
    )
  }
}

proof fn runs_change_only_long_matches(start: Start, map: [Block], runs: [SharedRun], at: Int) {
  require every run in runs { start.is_long_enough(run) }
  claim replayed(map, runs).get(at) == map.get(at) or start.is_in_long_match(at)

  if runs.last() is some(run) {
    runs_change_only_long_matches(start, map, runs[..runs.size - 1], at)
    earlier = replayed(map, runs[..runs.size - 1])
    if run.source + run.size <= earlier.size {
      paste_changes_only_long_matches(
        start,
        earlier,
        run.targets,
        run.source,
        run.size,
        earlier[run.source..run.source + run.size],
        at,
      )
    }
  }
}

proof fn steps_spare_short_matches(start: Start, midway: [Block], runs: [SharedRun]) {
  require start.leads_by(midway, runs)
  claim start.spares_short_matches(replayed(midway, runs))

  after = replayed(midway, runs)
  prove every at in 0..midway.size {
    after.get(at) == midway.get(at) or start.is_in_long_match(at)
  } by {
    runs_change_only_long_matches(start, midway, runs, at)
  }
}
