// `update`, of folders that stay still. changing_folders.tests has those that don't.
import file_details
import system
import server/scenarios {
  CommandResult, check_all_or_nothing, read_file_bytes, run_command, write_file,
}
import ../main {
  blocks, failure, new_files, repeating_sites, with_merged_sites, with_volume, write_files,
}

test "an update skips what pack does, and the volume itself" with scenarios {
  with_volume([("a.ie/f", "one")], () => {
    expect run_command("pack sites/a.ie/w sites") == CommandResult {}
    write_file("sites/loose", "two")
    packed = read_file_bytes("sites/a.ie/w")
    done = run_command("update sites/a.ie/w sites")
    expect done.stdout.contains("a.ie       0        0        0     1        0      0\n")
    expect done.stderr == """
      runmerge: skipped a.ie/w: it's the volume itself
      runmerge: skipped loose: it isn't in a site's folder

      """
    expect read_file_bytes("sites/a.ie/w") == packed
  })
}

test "a volume that lies deep in one of its own sites is skipped" with scenarios {
  with_volume([("a.ie/album/1.jpg", "precious\n")], () => {
    expect run_command("pack sites/a.ie/album/v sites") == CommandResult {}
    expect run_command("update sites/a.ie/album/v sites") == CommandResult {
      stdout: """
        Site   Added  Changed  Removed  Kept  Written  Freed
        a.ie       0        0        0     1        0      0
        Total      0        0        0     1        0      0

        Free blocks:  0 -> 0
        Extents:      1 -> 1
        All blocks:   1 -> 1

        """,
      stderr: "runmerge: skipped a.ie/album/v: it's the volume itself\n",
    }
  })
}

test "an update stores a file that's 200 folders down" with scenarios {
  with_volume(repeating_sites(), () => {
    expect run_command("dedupe v --min-run 2").exit_code == 0
    deep = "x.ie/{"d/".repeat(200)}f"
    write_file("deep/{deep}", "hi")
    expect run_command("update v deep").stdout == """
      Site   Added  Changed  Removed  Kept  Written  Freed
      x.ie       1        0        0     0        1      0
      Total      1        0        0     0        1      0

      Free blocks:  8 -> 7
      Extents:      9 -> 10
      All blocks:   16 -> 16

      """
    expect run_command("cat v {deep}") == CommandResult { stdout: "hi" }
  })
}

test "whatever fails, the volume is as it was or fully updated" with scenarios {
  set_time_limit(120s)
  (is_growing, has_grown) = (each(false, true), each(false, true))
  with_merged_sites(() => {
    write_files("earlier", [("e.ie/f", blocks("fghij"))])
    if has_grown { expect run_command("update v earlier").exit_code == 0 }
    write_files("new", new_files()[if is_growing { 0 } else { 2 }..])
    check_all_or_nothing("update v new", reads: ["list v", "sums v", "status v"])
  })
}

fn set_mode(name: Str, mode: Int) {
  scenarios.main_host().edit_disk(disk => {
    with Fs, Disk, FileInfo, FileControl = edit disk {
      file_details.chmod(system.any_path(name), mode) catch _ { panic("the file is there") }
    }
  })
}

test "a file that can't be read, or a full disk, leaves the volume as it was" with scenarios {
  with_merged_sites(() => {
    write_files("new", new_files())
    sums = run_command("sums v")
    for name in ["new/a.ie/index", "new/d.ie/db", "new/d.ie"] {
      set_mode(name, 0)
      for options in ["", " --dry-run"] {
        expect run_command("update v new{options}") == failure("\"{name}\": access is denied")
      }

      set_mode(name, 0o700)
    }

    scenarios.main_host().edit_disk(disk => disk.free_bytes = 10_000)
    expect run_command("update v new") == failure("\"v\": the disk is full")
    expect run_command("sums v") == sums
  })
}
