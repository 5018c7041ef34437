// `remove --wipe`.
import server/scenarios {
  CommandResult, check_all_or_nothing, read_file_bytes, run_command, write_file,
}
import ../main {
  blocks, dry_run, expect_contents, failure, image_has, new_files, repeating_sites,
  with_merged_sites, with_volume, write_files,
}

const wipe_advice =
  "runmerge: if a site is gone, its data may still be in the image. To finish the job, "
    + "run remove --wipe with no site. If a site is still on the volume, name it again"

test "a wipe erases a departed customer, and later those who left without one" with scenarios {
  lib = "{"a".repeat(63)}\n".repeat(64) + "end of lib\n"
  kept: List<(Str, Text)> = [("a.ie/lib", lib), ("c.ie/lib", lib)]
  leaving: List<(Str, Text)> = [
    ("b.ie/conf", "password=hunter2\n"),
    ("b.ie/disk", blocks("\0") + "tail\n"),
    ("d.ie/conf", "password=swordfish\n"),
  ]

  with_volume(kept + leaving, () => {
    expect run_command("dedupe v").stdout.contains("Free blocks:  0 -> 2\n")
    merged = read_file_bytes("v")
    write_files("new", [("a.ie/lib", lib), ("a.ie/page", "hello\n")])
    expect run_command("update v new --dry-run") == dry_run("""
      Site   Added  Changed  Removed  Kept  Written  Freed
      a.ie       1        0        0     1        1      0
      Total      1        0        0     1        1      0

      Free blocks:  2 -> 1
      Extents:      5 -> 6
      All blocks:   8 -> 8

      """)
    report = """
      Site   Added  Changed  Removed  Kept  Written  Freed
      b.ie       0        0        2     0        0      3
      Total      0        0        2     0        0      3

      Free blocks:  2 -> 5
      Extents:      5 -> 3
      All blocks:   8 -> 8
      Wiped:        4 blocks

      """
    expect run_command("remove v b.ie --wipe --dry-run") == dry_run(report)
    expect run_command("remove v b.ie nowhere.ie --wipe")
      == failure("the volume has no site nowhere.ie\n{wipe_advice}")
    expect read_file_bytes("v") == merged
    expect run_command("remove v b.ie --wipe") == CommandResult { stdout: report }
    for gone in ["hunter2", "tail", "b.ie", "disk"] { expect not image_has(gone) }

    expect run_command("remove v d.ie").stdout == """
      Site   Added  Changed  Removed  Kept  Written  Freed
      d.ie       0        0        1     0        0      1
      Total      0        0        1     0        0      1

      Free blocks:  5 -> 6
      Extents:      3 -> 2
      All blocks:   8 -> 8

      """
    expect image_has("swordfish") and image_has("d.ie")
    expect run_command("remove v --wipe").stdout == """
      Site   Added  Changed  Removed  Kept  Written  Freed
      Total      0        0        0     0        0      0

      Free blocks:  6 -> 6
      Extents:      2 -> 2
      All blocks:   8 -> 8
      Wiped:        1 block

      """
    for gone in ["swordfish", "d.ie", "conf"] { expect not image_has(gone) }
    expect run_command("remove v --wipe").stdout.ends_with("Wiped:        0 blocks\n")
    expect_contents(kept)
  })
}

test "only remove can wipe, and only a wipe needs no site" with scenarios {
  with_merged_sites(() => {
    write_files("new", new_files())
    for command in [
      "update v new --wipe",
      "dedupe v --wipe",
      "remove v --dry-run",
      "remove --wipe",
    ] {
      expect run_command(command).exit_code == 2
    }
  })
}

test "a wipe that names a site that has already left changes nothing" with scenarios {
  with_volume(repeating_sites(), () => {
    write_file("new/x.ie/f", "hi")
    for command in ["dedupe v --min-run 2", "update v new"] {
      expect run_command(command).exit_code == 0
    }

    expect run_command("remove v a.ie").stdout == """
      Site   Added  Changed  Removed  Kept  Written  Freed
      a.ie       0        0        1     0        0      2
      Total      0        0        1     0        0      2

      Free blocks:  7 -> 9
      Extents:      10 -> 9
      All blocks:   16 -> 16

      """
    removed = read_file_bytes("v")
    expect run_command("remove v a.ie --wipe")
      == failure("the volume has no site a.ie\n{wipe_advice}")
    expect read_file_bytes("v") == removed
  })
}

test "whatever fails in a wipe, the sites are all there or all removed" with scenarios {
  set_time_limit(120s)
  command = each("remove v a.ie c.ie --wipe", "remove v --wipe")
  with_merged_sites(() => check_all_or_nothing(command, reads: ["list v", "sums v"]))
}

test "a wipe that fails after the removal says how to finish it" with scenarios {
  with_merged_sites(() => {
    // Mending the spare header takes two changes to the disk, and the removal takes seven.
    scenarios.main_host().edit_disk(disk => disk.failing_changes = [9])
    done = run_command("remove v b.ie --wipe")
    expect done.exit_code == 1
      and done.stdout == ""
      and done.stderr.starts_with("runmerge: \"v\": ")
    expect done.stderr.ends_with(
      ", so the wipe didn't finish. Any sites that you named are removed\n{wipe_advice}\n"
    )

    expect run_command("remove v b.ie --wipe")
      == failure("the volume has no site b.ie\n{wipe_advice}")
    expect image_has("b.ie") and run_command("remove v --wipe").exit_code == 0
    expect not image_has("zzz") and not image_has("b.ie")
  })
}

fn says_how_to_finish_wipe(done: CommandResult) -> Bool {
  done.stderr.contains("may still be in the image")
    and done.stderr.contains("run remove --wipe with no site")
}

test "a wipe that fails while its removal is saved says how to finish, as does a retry"
    with scenarios {
  with_volume([("a.ie/conf", "password"), ("b.ie/f", "one")], () => {
    // Mending the spare header takes two changes to the disk. The seventh is the new header's sync.
    scenarios.main_host().edit_disk(disk => disk.failing_changes = [6])
    done = run_command("remove v a.ie --wipe")
    expect run_command("list v").stdout == "b.ie/f\t3\t1\n" and image_has("password")
    expect done.exit_code == 1 and says_how_to_finish_wipe(done)

    again = run_command("remove v a.ie --wipe")
    expect again.exit_code == 1 and says_how_to_finish_wipe(again)
  })
}

// The site may have left earlier, without a wipe. With no failing call, the report can't be
// printed.
test "however a wipe fails, its message is true, and following it erases the site" with scenarios {
  set_time_limit(120s)
  (has_left, failing_call) = (each(false, true), each(0..=60))
  with_volume([("a.ie/conf", "password"), ("b.ie/f", "one")], () => {
    if has_left { expect run_command("remove v a.ie").exit_code == 0 }
    scenarios.main_host().edit_disk(disk => disk.failing_calls = [failing_call])
    process = scenarios.start_command("remove v a.ie --wipe", has_piped_output: true)
    process.close_output()
    done = CommandResult { exit_code: process.wait_for_exit(1m) else 0, stderr: process.stderr() }
    unused = scenarios.main_host().edit_disk(disk => replace(edit disk.failing_calls, []))
    if failing_call == 60 { expect not unused.is_empty() }  // So no call was left out.
    expect done.exit_code == 1 and says_how_to_finish_wipe(done)

    if each(false, true) { scenarios.power_loss() }
    is_listed = run_command("list v").stdout.contains("a.ie")
    if done.stderr.contains("removed") { expect not is_listed }
    expect run_command("remove v --wipe{if is_listed { " a.ie" } else { "" }}").exit_code == 0
    expect not image_has("password") and not image_has("a.ie")
  })
}
