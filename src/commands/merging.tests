// `dedupe`.
import random
import server/scenarios {
  CommandResult, check_all_or_nothing, read_file_bytes, run_command, write_file,
}
import ../main {
  blocks, copied_page, dry_run, expect_contents, failure, number_after, repeating_sites,
  three_sites, with_volume,
}

const first_report = """
  Site   Blocks  Freed  Recovered
  a.ie        6      0        0 B
  b.ie        7      4   16.0 KiB
  c.ie        4      0        0 B
  Total      17      4   16.0 KiB

  Free blocks:  0 -> 4
  Extents:      5 -> 7
  Repointed:    1 whole file, and runs in 1 more
  Scanned:      1 pass, with a table of 432 B

  """

test "a merge reports what it frees, and every file reads the same" with scenarios {
  with_volume(three_sites(), () => {
    expect run_command("dedupe v --min-run 3") == CommandResult { stdout: first_report }
    expect_contents(three_sites())
    expect run_command("status v").stdout.contains("Free:      4 blocks")
    expect run_command("list v").stdout.contains("b.ie/db\t20484\t6-7,1-3,11\n")

    // Only a lower minimum finds more.
    merged = read_file_bytes("v")
    expect run_command("dedupe v --min-run 3").stdout.contains("Free blocks:  4 -> 4\n")
    expect read_file_bytes("v") == merged
    expect run_command("dedupe v --min-run 2").stdout.contains("c.ie        4      2    8.0 KiB\n")
    expect run_command("dedupe v --min-run 1").stdout.contains("Free blocks:  6 -> 7\n")
    expect_contents(three_sites())
  })
}

test "a dry run gives the same report, and changes nothing" with scenarios {
  with_volume(three_sites(), () => {
    packed = read_file_bytes("v")
    expect run_command("dedupe v --min-run 3 --dry-run").stdout
      == first_report + "This was a dry run, so nothing was changed.\n"
    expect read_file_bytes("v") == packed
  })
}

test "the smallest allowance takes more passes to make the same volume" with scenarios {
  with_volume(three_sites(), () => {
    expect run_command("pack w sites") == CommandResult {}
    expect run_command("dedupe v --min-run 3").exit_code == 0
    expect run_command("dedupe w --min-run 3 --memory 24").stdout
      .ends_with("passes, with a table of 24 B\n")
    expect read_file_bytes("w") == read_file_bytes("v")
  })
}

test "a volume with no blocks has nothing to merge" with scenarios {
  with_volume([("a.ie/empty", "")], () => {
    expect run_command("dedupe v").stdout.contains("Free blocks:  0 -> 0\n")
  })
}

test "at a minimum of one, a file's only block is shared with a longer file" with scenarios {
  with_volume(copied_page(), () => {
    expect run_command("dedupe v --min-run 1 --dry-run") == dry_run("""
      Site   Blocks  Freed  Recovered
      a.ie        2      0        0 B
      b.ie        3      3   12.0 KiB
      Total       5      3   12.0 KiB

      Free blocks:  0 -> 3
      Extents:      3 -> 3
      Repointed:    1 whole file, and runs in 1 more
      Scanned:      1 pass, with a table of 144 B

      """)
  })
}

test "a block that repeats is shared within a file and between files" with scenarios {
  with_volume(repeating_sites(), () => {
    expect run_command("dedupe v --min-run 2").stdout == """
      Site   Blocks  Freed  Recovered
      a.ie        4      0        0 B
      b.ie        6      4   16.0 KiB
      c.ie        6      4   16.0 KiB
      Total      16      8   32.0 KiB

      Free blocks:  0 -> 8
      Extents:      3 -> 9
      Repointed:    0 whole files, and runs in 2 more
      Scanned:      1 pass, with a table of 408 B

      """
  })
}

// Two releases of a file, with two copies of each. Their run would free 4 blocks for 4 extents.
fn two_releases() -> List<(Str, Text)> {
  [
    ("a.ie/f", blocks("xabcdy")),
    ("b.ie/f", blocks("xabcdy")),
    ("c.ie/f", blocks("zabcdw")),
    ("d.ie/f", blocks("zabcdw")),
  ]
}

test "a run pays for the extents of copies that were shared earlier" with scenarios {
  with_volume(two_releases(), () => {
    expect run_command("dedupe v --min-run 4").stdout == """
      Site   Blocks  Freed  Recovered
      a.ie        6      0        0 B
      b.ie        6      6   24.0 KiB
      c.ie        6      0        0 B
      d.ie        6      6   24.0 KiB
      Total      24     12   48.0 KiB

      Free blocks:  0 -> 12
      Extents:      4 -> 4
      Repointed:    2 whole files, and runs in 0 more
      Scanned:      1 pass, with a table of 600 B

      """
    expect run_command("dedupe v --min-run 3").stdout == """
      Site   Blocks  Freed  Recovered
      a.ie        6      0        0 B
      b.ie        6      0        0 B
      c.ie        6      0        0 B
      d.ie        6      0        0 B
      Total      24      0        0 B

      Free blocks:  12 -> 12
      Extents:      4 -> 4
      Repointed:    0 whole files, and runs in 0 more
      Scanned:      1 pass, with a table of 600 B

      """
    expect run_command("dedupe v --min-run 2").stdout == """
      Site   Blocks  Freed  Recovered
      a.ie        6      0        0 B
      b.ie        6      0        0 B
      c.ie        6      4   16.0 KiB
      d.ie        6      0        0 B
      Total      24      4   16.0 KiB

      Free blocks:  12 -> 16
      Extents:      4 -> 8
      Repointed:    0 whole files, and runs in 2 more
      Scanned:      1 pass, with a table of 600 B

      """
    expect run_command("list v").stdout == """
      a.ie/f\t24576\t0-5
      b.ie/f\t24576\t0-5
      c.ie/f\t24576\t12,1-4,17
      d.ie/f\t24576\t12,1-4,17

      """
  })
}

// Each run would free 4 blocks. That's just enough to split two copies of g, but not three of h.
test "a run pays for the extents of copies that are shared in the same merge" with scenarios {
  files = [
    ("a.ie/g", blocks("abcdy")),
    ("b.ie/g", blocks("abcdy")),
    ("c.ie/g", blocks("abcdy")),
    ("d.ie/g", blocks("abcdw")),
    ("e.ie/g", blocks("abcdw")),
    ("a.ie/h", blocks("efghp")),
    ("b.ie/h", blocks("efghp")),
    ("c.ie/h", blocks("efghp")),
    ("d.ie/h", blocks("efghq")),
    ("e.ie/h", blocks("efghq")),
    ("f.ie/h", blocks("efghq")),
  ]

  with_volume(files, () => {
    expect run_command("dedupe v --min-run 4").stdout == """
      Site   Blocks  Freed  Recovered
      a.ie       10      0        0 B
      b.ie       10     10   40.0 KiB
      c.ie       10     10   40.0 KiB
      d.ie       10      4   16.0 KiB
      e.ie       10     10   40.0 KiB
      f.ie        5      5   20.0 KiB
      Total      55     39  156.0 KiB

      Free blocks:  0 -> 39
      Extents:      11 -> 13
      Repointed:    7 whole files, and runs in 1 more
      Scanned:      1 pass, with a table of 1.3 KiB

      """
    expect run_command("list v").stdout == """
      a.ie/g\t20480\t0-4
      a.ie/h\t20480\t5-9
      b.ie/g\t20480\t0-4
      b.ie/h\t20480\t5-9
      c.ie/g\t20480\t0-4
      c.ie/h\t20480\t5-9
      d.ie/g\t20480\t0-3,34
      d.ie/h\t20480\t35-39
      e.ie/g\t20480\t0-3,34
      e.ie/h\t20480\t35-39
      f.ie/h\t20480\t35-39

      """
  })
}

// Copies and near copies of a few pieces. A file may end in part of a block, or in zeros that look
// like the padding of one.
fn drawn_sites(seed: Int) -> List<(Str, Text)> {
  var rng = random.new(seed)
  names = ["a.ie/f", "a.ie/g", "b.ie/f", "b.ie/g", "c.ie/f", "c.ie/g", "d.ie/f", "d.ie/g"]
  names.map(name => {
    letters = ["", "x", "ab"][rng.below(3)] + "abcde"[rng.below(2)..5 - rng.below(2)]
    (name, blocks(letters) + ["", "end", "end\0"][rng.below(3)])
  })
}

test "on drawn sites, files read the same, savings are real and a second merge does nothing" (
  seed: u32,
) with scenarios {
  files = drawn_sites(seed)
  with_volume(files, () => {
    var free = 0
    for min_run in [5, 3, 1] {
      report = run_command("dedupe v --min-run {min_run} --memory 60").stdout
      expect_contents(files)

      saved = ["a.ie", "b.ie", "c.ie", "d.ie"].sum(site => number_after(site, report, 2))
      free += saved
      expect number_after("Total", report, 2) == saved
      expect number_after("Free:", run_command("status v").stdout, 1) == free

      merged = read_file_bytes("v")
      expect run_command("dedupe v --min-run {min_run}").exit_code == 0
      expect read_file_bytes("v") == merged
    }
  })
}

test "bad options and a missing volume are refused" with scenarios {
  with_volume(three_sites(), () => {
    for options in ["--min-run 0", "--memory 23", "--memory lots"] {
      expect run_command("dedupe v {options}").exit_code == 2
    }

    expect run_command("dedupe w") == failure("\"w\": no such file or folder")
    expect read_file_bytes("w") is none
  })
}

test "a file that isn't a volume is refused, and left alone" with scenarios {
  with_volume(copied_page(), () => {
    write_file("notes.txt", "not an image\n")
    expect run_command("dedupe notes.txt")
      == failure("the volume can't be used: it isn't a volume, or was never finished")
    expect scenarios.read_file("notes.txt") == "not an image\n"
  })
}

// Successive merges take turns with the two headers, and with where the catalog goes.
test "whatever fails, the volume is as it was or fully merged" with scenarios {
  set_time_limit(120s)
  earlier_merges = each(0..3)
  with_volume(three_sites(), () => {
    for min_run in [3, 2][..earlier_merges] {
      expect run_command("dedupe v --min-run {min_run}").exit_code == 0
    }

    check_all_or_nothing("dedupe v --min-run 1", reads: ["list v", "sums v"])
  })
}
