// Several commands on one volume, in turn and at once.
import random { Rng }
import server/scenarios {
  CommandResult, check_concurrent, read_file_bytes, run_command, write_file,
}
import ../main {
  blocks, dry_run, expect_contents, failure, new_files, number_after, three_sites, with_volume,
  write_files,
}
import ../model { Model, ModelFile }

test "sites join, change and leave, and a newcomer doesn't displace a shared copy" with scenarios {
  (core, logo) = (blocks("abc") + "d".repeat(1000), blocks("lm"))
  packed: List<(Str, Text)> = [
    ("b.ie/conf", "user=bee\n"),
    ("b.ie/core", core),
    ("c.ie/conf", "user=sea\n"),
    ("c.ie/core", core),
    ("c.ie/logo", logo),
    ("d.ie/core", core),
    ("d.ie/logo", logo),
    ("d.ie/old", "gone soon\n"),
    ("e.ie/logo", logo),
  ]

  given: List<(Str, Text)> = [
    ("a.ie/core", core),
    ("a.ie/empty", ""),
    ("a.ie/video", blocks("tuvwxy") + "z"),
    ("b.ie/conf", "user=BEE\n"),
    ("b.ie/core", blocks("abc") + "d".repeat(999) + "D"),
    ("d.ie/core", core),
    ("d.ie/page", blocks("p") + "q"),
  ]

  with_volume(packed, () => {
    write_files("new", given)
    expect run_command("dedupe v").stdout.contains("Free blocks:  0 -> 12\nExtents:      9 -> 9\n")
    report = """
      Site   Added  Changed  Removed  Kept  Written  Freed
      a.ie       3        0        0     0       11      0
      b.ie       0        2        0     0        5      1
      d.ie       1        0        2     1        2      1
      Total      4        2        2     1       18      2

      Free blocks:  12 -> 3
      Extents:      9 -> 10
      All blocks:   21 -> 28

      """
    merged = read_file_bytes("v")
    expect run_command("update v new --dry-run") == dry_run(report)
    expect read_file_bytes("v") == merged
    expect run_command("update v new") == CommandResult { stdout: report }
    expect run_command("dedupe v --memory 600").stdout == """
      Site   Blocks  Freed  Recovered
      a.ie       11      4   16.0 KiB
      b.ie        5      0        0 B
      c.ie        7      0        0 B
      d.ie        6      0        0 B
      e.ie        2      0        0 B
      Total      31      4   16.0 KiB

      Free blocks:  3 -> 7
      Extents:      10 -> 10
      Repointed:    1 whole file, and runs in 0 more
      Scanned:      1 pass, with a table of 600 B

      """
    expect run_command("remove v b.ie nowhere.ie") == failure("the volume has no site nowhere.ie")
    expect run_command("remove v e.ie c.ie e.ie").stdout == """
      Site   Added  Changed  Removed  Kept  Written  Freed
      c.ie       0        0        3     0        0      3
      e.ie       0        0        1     0        0      0
      Total      0        0        4     0        0      3

      Free blocks:  7 -> 10
      Extents:      10 -> 6
      All blocks:   28 -> 28

      """
    expect run_command("list v").stdout == """
      a.ie/core\t13288\t1-4
      a.ie/empty\t0\t
      a.ie/video\t24577\t19-25
      b.ie/conf\t9\t12
      b.ie/core\t13288\t13-16
      d.ie/core\t13288\t1-4
      d.ie/page\t4097\t26-27

      """
    expect_contents(given)
  })
}

// Often a file is as it was. A name with a dash sorts between a shorter one and what's inside that.
fn drawn_files(site: Str, had: [ModelFile], edit rng: Rng) -> List<ModelFile> {
  var files = List<ModelFile>()
  for path in ["d-e", "d/e", "f"] {
    if rng.chance(0.3) { continue }
    letters = ["", "x", "ab", "\0"][rng.below(4)] + "abcde"[rng.below(3)..5 - rng.below(4)]
    var contents = blocks(letters) + ["", "end", "End", "end\0"][rng.below(4)]
    was = had.first_where(file => file.site == site and file.path == path)
    if was is some(same) and rng.chance(0.5) { contents = same.contents }
    files.push(ModelFile { site, path, contents })
  }

  files
}

fn make_folder(path: Str) {
  scenarios.main_host().edit_disk(disk => disk.folders[path] = true)
}

// Just the model's blocks hold anything but zeros. After a wipe, each site is named only once.
fn expect_image(expected: Model, sites_after_wipe: Size?) {
  image = read_file_bytes("v") else panic("it's there")
  for block in 0..expected.block_count {
    expect (image[(2 + block) * 4096..][..4096] != blocks("\0").bytes)
      == expected.nonzero.has(block)
  }

  if sites_after_wipe is some(count) {
    expect image[(2 + expected.block_count) * 4096..].utf8_lossy().count(".ie") == count
  }
}

test "through drawn updates, removals, wipes and merges, the volume is as a plain model says" (
  seed: u32,
) with scenarios {
  with_volume([("a.ie/f", "")], () => {
    var rng = random.new(seed), present: Set<Text> = Set.of(["a.ie"])
    var expected = Model { files: [ModelFile { site: "a.ie", path: "f", contents: "" }] }
    for step in 0..8 {
      names: List<Text> = ["b.ie", "a.ie-x", "a.ie", "c.ie"]
      var sites = names.filter(_ => rng.chance(0.5))
      is_wipe = rng.chance(0.3)
      var command = "update v new{step}", given = List<ModelFile>()
      if is_wipe {
        sites.retain(site => present.has(site))
        command = (["remove v --wipe"] + sites).join(" ")
        present.retain(site => not sites.has(site))
      } else if not sites.is_empty() and present.has_all(Set.of(sites)) and rng.chance(0.5) {
        command = "remove v {sites.join(" ")}"
        present.retain(site => not sites.has(site))
      } else {
        present.extend(sites)
        for site in sites { given += drawn_files(site, expected.files, edit rng) }
        for file in given {
          write_file("new{step}/{file.site}/{file.path}", file.contents)
        }

        for site in sites + [""] { make_folder("new{step}/{site}".trim_suffix("/")) }
      }

      var report = expected.change(sites, given)
      if is_wipe { report += expected.wipe() }
      expect run_command("{command} --dry-run") == dry_run(report)
      expect run_command(command) == CommandResult { stdout: report }
      expect run_command("list v").stdout == expected.listing()
      expect number_after("Sites:", run_command("status v").stdout, 1) == present.size
      expect_image(expected, if is_wipe { present.size } else { none })
      if rng.chance(0.6) {
        expect run_command("dedupe v --min-run {rng.between(1, 4)}").exit_code == 0
        expected.adopt(run_command("list v").stdout)
      }

      for file in expected.files {
        expect run_command("cat v {file.site}/{file.path}").stdout == file.contents
      }
    }
  })
}

table Concurrent | arguments: Str {
  merge          | "dedupe v --min-run 3"
  merge_more     | "dedupe v --min-run 1"
  list           | "list v"
  update         | "update v new"
  remove         | "remove v a.ie"
  wipe           | "remove v c.ie --wipe"
}

test "two commands at once act as if one ran after the other" with scenarios {
  set_time_limit(120s)
  (first, second) = (each(Concurrent.all), each(Concurrent.all))
  with_volume(three_sites(), () => {
    write_files("new", new_files())
    check_concurrent(first.arguments, second.arguments, reads: ["list v", "sums v"])
  })
}
