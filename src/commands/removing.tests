// `remove`, without `--wipe`.
import server/scenarios { CommandResult, check_all_or_nothing, read_file_bytes, run_command }
import ../main {
  copied_page, dry_run, expect_contents, failure, three_sites, with_merged_sites, with_volume,
}

test "removing a site frees only the blocks that no other file uses" with scenarios {
  with_merged_sites(() => {
    others = run_command("list v").stdout.lines()[2..].join("\n") + "\n"
    merged = read_file_bytes("v")
    report = """
      Site   Added  Changed  Removed  Kept  Written  Freed
      a.ie       0        0        2     0        0      2
      Total      0        0        2     0        0      2

      Free blocks:  6 -> 8
      Extents:      9 -> 7
      All blocks:   17 -> 17

      """
    expect run_command("remove v a.ie --dry-run") == dry_run(report)
    expect read_file_bytes("v") == merged
    expect run_command("remove v a.ie") == CommandResult { stdout: report }
    expect run_command("list v").stdout == others
    expect_contents(three_sites()[2..])
  })
}

test "every site can be removed, and a freed block counts for the first by name" with scenarios {
  with_merged_sites(() => {
    expect run_command("remove v c.ie a.ie b.ie c.ie").stdout == """
      Site   Added  Changed  Removed  Kept  Written  Freed
      a.ie       0        0        2     0        0      6
      b.ie       0        0        2     0        0      3
      c.ie       0        0        1     0        0      2
      Total      0        0        5     0        0     11

      Free blocks:  6 -> 17
      Extents:      9 -> 0
      All blocks:   17 -> 17

      """
    expect run_command("list v") == CommandResult {}
    expect run_command("dedupe v").stdout.contains("Free blocks:  17 -> 17\n")
  })
}

test "an empty file counts as removed, and frees nothing" with scenarios {
  with_volume(copied_page(), () => {
    expect run_command("remove v b.ie a.ie").stdout == """
      Site   Added  Changed  Removed  Kept  Written  Freed
      a.ie       0        0        2     0        0      2
      b.ie       0        0        2     0        0      3
      Total      0        0        4     0        0      5

      Free blocks:  0 -> 5
      Extents:      3 -> 0
      All blocks:   5 -> 5

      """
  })
}

test "with no site, remove suggests --wipe" with scenarios {
  with_volume(copied_page(), () => {
    done = run_command("remove v")
    expect done.exit_code == 2 and done.stdout == "" and done.stderr.contains("--wipe")
  })
}

test "nothing is removed unless every name is on the volume" with scenarios {
  with_merged_sites(() => {
    merged = read_file_bytes("v")
    expect run_command("remove v z.ie a.ie x.ie") == failure("the volume has no site x.ie or z.ie")
    expect run_command("remove v x.ie --dry-run") == failure("the volume has no site x.ie")
    expect run_command("remove v").exit_code == 2
    expect read_file_bytes("v") == merged
  })
}

test "whatever fails, the sites are all there or all removed" with scenarios {
  set_time_limit(120s)
  with_merged_sites(() => check_all_or_nothing("remove v a.ie c.ie", reads: ["list v", "sums v"]))
}
