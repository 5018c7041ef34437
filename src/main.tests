// These tests run the real main on a simulated machine.
import random { Rng }
import sim
import server/scenarios {
  CommandResult, check_all_or_nothing, check_concurrent, read_file_bytes, run_command, write_file,
}
import ./model { Model, ModelFile }

// Returns a file's contents, with a whole block for each letter.
pub fn blocks(letters: Str) -> Text {
  var contents = ""
  for letter in letters.chars { contents.add("{letter}".repeat(4096)) }
  contents
}

// The second site has one whole file to share, and a run of three. The third has a run of two.
pub fn three_sites() -> List<(Str, Text)> {
  [
    ("a.ie/db", blocks("xabcy")),
    ("a.ie/index", "hello"),
    ("b.ie/db", blocks("zzabc") + "tail"),
    ("b.ie/index", "hello"),
    ("c.ie/db", blocks("qbcr")),
  ]
}

// Each file has one block several times over.
pub fn repeating_sites() -> List<(Str, Text)> {
  [
    ("a.ie/db", blocks("a00") + "end a\n"),
    ("b.ie/db", blocks("b0000") + "end b\n"),
    ("c.ie/db", blocks("c0000") + "end c\n"),
  ]
}

// On the merged sites, these change a file that others share, keep one, reuse a free stretch and
// make the volume grow.
pub fn new_files() -> List<(Str, Text)> {
  [("a.ie/db", blocks("xaBcy")), ("a.ie/index", "hello"), ("d.ie/db", blocks("de"))]
}

// Runs a scene on a machine where these files, named as SITE/PATH, are packed in the volume `v`.
pub fn with_volume(files: [(Str, Text)], scene: fn()) {
  scenarios.run(main, autostart: false, () => {
    write_files("sites", files)
    expect run_command("pack v sites") == CommandResult {}
    scene()
  })
}

// Runs a scene on three_sites, merged so that each shares blocks with a.ie.
pub fn with_merged_sites(scene: fn()) {
  with_volume(three_sites(), () => {
    expect run_command("dedupe v --min-run 2").exit_code == 0
    scene()
  })
}

pub fn write_files(folder: Str, files: [(Str, Text)]) {
  for (name, contents) in files { write_file("{folder}/{name}", contents) }
}

pub fn expect_contents(files: [(Str, Text)]) {
  for (name, contents) in files {
    expect run_command("cat v {name}") == CommandResult { stdout: contents }
  }
}

pub fn image_has(text: Str) -> Bool {
  (read_file_bytes("v") else panic("it's there")).contains(text)
}

pub fn number_after(label: Str, text: Str, column: Size) -> Int {
  line = text.lines().first_where(each => each.starts_with(label)) else panic("it has no {label}")
  line.words().list()[column].to_int() else panic("it isn't a number")
}

pub fn failure(message: Str) -> CommandResult {
  CommandResult { exit_code: 1, stderr: "runmerge: {message}\n" }
}

pub fn dry_run(report: Str) -> CommandResult {
  CommandResult { stdout: "{report}This was a dry run, so nothing was changed.\n" }
}

// One of a command's file operations, counted from 1.
pub data Operation { number: Int, is_last_tried: Bool }

// The test is run once for each. `count` has to be more than the command makes.
pub fn each_operation(count: Int = 100) -> Operation {
  number = each(1..=count)
  Operation { number, is_last_tried: number == count }
}

// Runs a command, and makes a change just before this operation.
pub fn run_with_change(command: Str, at: Operation, change: concurrent fn()) -> CommandResult {
  (done, changed) =
    sim.pause_at_file_operation(at.number, 1m, () => run_command(command), _ => change())
  if at.is_last_tried { expect changed is none }  // So no operation was left out.
  done
}

table Concurrent | arguments: Str {
  merge          | "dedupe v --min-run 3"
  merge_more     | "dedupe v --min-run 1"
  list           | "list v"
  update         | "update v new"
  remove         | "remove v a.ie"
  wipe           | "remove v c.ie --wipe"
}

test "two commands at once act as if one ran after the other" with scenarios {
  set_time_limit(120s)
  (first, second) = (each(Concurrent.all), each(Concurrent.all))
  with_volume(three_sites(), () => {
    write_files("new", new_files())
    check_concurrent(first.arguments, second.arguments, reads: ["list v", "sums v"])
  })
}

test "sites join, change and leave, and a newcomer doesn't displace a shared copy" with scenarios {
  (core, logo) = (blocks("abc") + "d".repeat(1000), blocks("lm"))
  packed: List<(Str, Text)> = [
    ("b.ie/conf", "user=bee\n"),
    ("b.ie/core", core),
    ("c.ie/conf", "user=sea\n"),
    ("c.ie/core", core),
    ("c.ie/logo", logo),
    ("d.ie/core", core),
    ("d.ie/logo", logo),
    ("d.ie/old", "gone soon\n"),
    ("e.ie/logo", logo),
  ]

  given: List<(Str, Text)> = [
    ("a.ie/core", core),
    ("a.ie/empty", ""),
    ("a.ie/video", blocks("tuvwxy") + "z"),
    ("b.ie/conf", "user=BEE\n"),
    ("b.ie/core", blocks("abc") + "d".repeat(999) + "D"),
    ("d.ie/core", core),
    ("d.ie/page", blocks("p") + "q"),
  ]

  with_volume(packed, () => {
    write_files("new", given)
    expect run_command("dedupe v").stdout.contains("Free blocks:  0 -> 12\nExtents:      9 -> 9\n")
    report = """
      Site   Added  Changed  Removed  Kept  Written  Freed
      a.ie       3        0        0     0       11      0
      b.ie       0        2        0     0        5      1
      d.ie       1        0        2     1        2      1
      Total      4        2        2     1       18      2

      Free blocks:  12 -> 3
      Extents:      9 -> 10
      All blocks:   21 -> 28

      """
    merged = read_file_bytes("v")
    expect run_command("update v new --dry-run") == dry_run(report)
    expect read_file_bytes("v") == merged
    expect run_command("update v new") == CommandResult { stdout: report }
    expect run_command("dedupe v --memory 600").stdout == """
      Site   Blocks  Freed  Recovered
      a.ie       11      4   16.0 KiB
      b.ie        5      0        0 B
      c.ie        7      0        0 B
      d.ie        6      0        0 B
      e.ie        2      0        0 B
      Total      31      4   16.0 KiB

      Free blocks:  3 -> 7
      Extents:      10 -> 10
      Repointed:    1 whole file, and runs in 0 more
      Scanned:      1 pass, with a table of 600 B

      """
    expect run_command("remove v b.ie nowhere.ie") == failure("the volume has no site nowhere.ie")
    expect run_command("remove v e.ie c.ie e.ie").stdout == """
      Site   Added  Changed  Removed  Kept  Written  Freed
      c.ie       0        0        3     0        0      3
      e.ie       0        0        1     0        0      0
      Total      0        0        4     0        0      3

      Free blocks:  7 -> 10
      Extents:      10 -> 6
      All blocks:   28 -> 28

      """
    expect run_command("list v").stdout == """
      a.ie/core\t13288\t1-4
      a.ie/empty\t0\t
      a.ie/video\t24577\t19-25
      b.ie/conf\t9\t12
      b.ie/core\t13288\t13-16
      d.ie/core\t13288\t1-4
      d.ie/page\t4097\t26-27

      """
    expect_contents(given)
  })
}

// Often a file is as it was. A name with a dash sorts between a shorter one and what's inside that.
fn drawn_files(site: Str, had: [ModelFile], edit rng: Rng) -> List<ModelFile> {
  var files = List<ModelFile>()
  for path in ["d-e", "d/e", "f"] {
    if rng.chance(0.3) { continue }
    letters = ["", "x", "ab", "\0"][rng.below(4)] + "abcde"[rng.below(3)..5 - rng.below(4)]
    var contents = blocks(letters) + ["", "end", "End", "end\0"][rng.below(4)]
    was = had.first_where(file => file.site == site and file.path == path)
    if was is some(same) and rng.chance(0.5) { contents = same.contents }
    files.push(ModelFile { site, path, contents })
  }

  files
}

test "through drawn updates, removals, wipes and merges, the volume is as a plain model says" (
  seed: u32,
) with scenarios {
  with_volume([("a.ie/f", "")], () => {
    var rng = random.new(seed), present: Set<Text> = Set.of(["a.ie"])
    var expected = Model { files: [ModelFile { site: "a.ie", path: "f", contents: "" }] }
    for step in 0..8 {
      names: List<Text> = ["b.ie", "a.ie-x", "a.ie", "c.ie"]
      var sites = names.filter(_ => rng.chance(0.5))
      is_wipe = rng.chance(0.3)
      var command = "update v new{step}", given = List<ModelFile>()
      if is_wipe {
        sites.retain(site => present.has(site))
        command = (["remove v --wipe"] + sites).join(" ")
        present.retain(site => not sites.has(site))
      } else if not sites.is_empty() and present.has_all(Set.of(sites)) and rng.chance(0.5) {
        command = "remove v {sites.join(" ")}"
        present.retain(site => not sites.has(site))
      } else {
        present.extend(sites)
        for site in sites { given += drawn_files(site, expected.files, edit rng) }
        for file in given {
          write_file("new{step}/{file.site}/{file.path}", file.contents)
        }

        for site in sites + [""] { make_folder("new{step}/{site}".trim_suffix("/")) }
      }

      var report = expected.change(sites, given)
      if is_wipe { report += expected.wipe() }
      expect run_command("{command} --dry-run") == dry_run(report)
      expect run_command(command) == CommandResult { stdout: report }
      expect run_command("list v").stdout == expected.listing()
      expect number_after("Sites:", run_command("status v").stdout, 1) == present.size
      expect_image(expected, if is_wipe { present.size } else { none })
      if rng.chance(0.6) {
        expect run_command("dedupe v --min-run {rng.between(1, 4)}").exit_code == 0
        expected.adopt(run_command("list v").stdout)
      }

      for file in expected.files {
        expect run_command("cat v {file.site}/{file.path}").stdout == file.contents
      }
    }
  })
}

// Just the model's blocks hold anything but zeros. After a wipe, each site is named only once.
fn expect_image(expected: Model, sites_after_wipe: Size?) {
  image = read_file_bytes("v") else panic("it's there")
  for block in 0..expected.block_count {
    expect (image[(2 + block) * 4096..][..4096] != blocks("\0").bytes)
      == expected.nonzero.has(block)
  }

  if sites_after_wipe is some(count) {
    expect image[(2 + expected.block_count) * 4096..].utf8_lossy().count(".ie") == count
  }
}

fn make_folder(path: Str) {
  scenarios.main_host().edit_disk(disk => disk.folders[path] = true)
}

test "a file that changes at any point is stored whole, or else fails the update" with scenarios {
  set_time_limit(120s)
  (was, given) = (blocks("a".repeat(65)), blocks(each("a", "b").repeat(65)))
  changed = blocks("c".repeat(each(64, 65, 66)))
  with_volume([("a.ie/f", was)], () => {
    write_file("new/a.ie/f", given)
    at = each_operation(70)
    done = run_with_change("update v new", at, () => write_file("new/a.ie/f", changed))
    stored = run_command("cat v a.ie/f").stdout
    if done.exit_code == 0 {
      expect stored == given or stored == changed
    } else {
      expect done == failure("\"new/a.ie/f\": it has changed since it was read")
      expect stored == was
    }
  })
}

fn move(from: Str, to: Str) {
  scenarios.main_host().edit_disk(disk => {
    with Fs, Disk, FileInfo, FileControl = edit disk {
      expect Fs.rename(:path(system.any_path(from)), :path(system.any_path(to))) is :done
    }
  })
}

fn moved_failure(folder: Str, file: Str) -> CommandResult {
  failure(
    "the folder \"{folder}\" has changed since it was listed: "
      + "\"{file}\" was moved, removed or replaced"
  )
}

test "a folder that's renamed at any point is stored, or is named in a failure" with scenarios {
  set_time_limit(120s)
  (command, image) = each(("update", "v"), ("pack", "w"))
  (from, to) = ("a.ie/archive/album", each("a.ie/archive/album-2026", "a.ie/cache/album"))
  photo = "{from}/1.jpg"
  with_volume([(photo[..], "precious"), ("a.ie/cache/page", "")], () => {
    packed = read_file_bytes("v")
    done = run_with_change("{command} {image} sites", each_operation(), () => {
      move("sites/{from}", "sites/{to}")
    })

    if done.exit_code == 0 {
      expect [from, to].count(at => run_command("cat {image} {at}/1.jpg").stdout == "precious") == 1
    } else {
      expect done == moved_failure("sites/{from}", "sites/{photo}")
      expect read_file_bytes("v") == packed and read_file_bytes("w") is none
    }
  })
}

test "a site that's renamed at any point is stored, or is named in a failure" with scenarios {
  set_time_limit(120s)
  with_volume([("a.ie/album/1.jpg", "precious")], () => {
    done = run_with_change("update v sites", each_operation(), () => {
      move("sites/a.ie", "sites/z.ie")
    })

    if done.exit_code != 0 {
      expect done == moved_failure("sites/a.ie", "sites/a.ie/album/1.jpg")
    }

    expect_contents([("a.ie/album/1.jpg", "precious")])
  })
}

test "a file that's added at any point fails nothing, even beside the volume" with scenarios {
  set_time_limit(120s)
  command = each("update sites/a.ie/v sites", "pack sites/a.ie/w sites")
  with_volume([("a.ie/f", "one")], () => {
    move("v", "sites/a.ie/v")
    done = run_with_change(command, each_operation(), () => write_file("sites/a.ie/new", "two"))
    expect done.exit_code == 0
  })
}

test "a file that's replaced partway through its copy fails the update" with scenarios {
  set_time_limit(120s)
  with_volume([("a.ie/f", "one")], () => {
    write_file("new/c.ie/db", blocks("x".repeat(64)) + "last")
    write_file("newdb", "new")
    done = run_with_change("update v new", each_operation(), () => {
      if image_has("xxxx") and not image_has("last") { move("newdb", "new/c.ie/db") }
    })

    if read_file_bytes("newdb") is none {
      expect done == failure("\"new/c.ie/db\": it has changed since it was read")
      expect run_command("list v").stdout == "a.ie/f\t3\t0\n"
    } else {
      expect done.exit_code == 0
    }
  })
}

type Replacement = moved_over | made_again | folder_swapped

fn Replacement.make(self, top: Str) {
  write_file("{top}-next/f", "new")
  match self {
    :moved_over => move("{top}-next/f", "{top}/a.ie/f")
    :made_again => {
      scenarios.remove_file("{top}/a.ie/f")
      write_file("{top}/a.ie/f", "new")
    }
    :folder_swapped => {
      move("{top}/a.ie", "{top}-previous")
      move("{top}-next", "{top}/a.ie")
    }
  }
}

// Two like commands are changed at the same operation. The file is to be written, or to be kept.
test "at any point where writing to a file fails a command, so does replacing it" with scenarios {
  set_time_limit(120s)
  (command, given) = each(("pack", "one"), ("update", "one"), ("update", "two"))
  (replacement, at) = (each(Replacement.all), each_operation(80))
  with_volume([("a.ie/f", "one")], () => {
    for top in ["written", "replaced"] {
      write_file("{top}/a.ie/f", given)
      if command == "update" { expect run_command("pack {top}.img sites").exit_code == 0 }
    }

    before = run_command("sums replaced.img")
    written = run_with_change("{command} written.img written", at, () => {
      write_file("written/a.ie/f", "longer")
    })

    replaced =
      run_with_change("{command} replaced.img replaced", at, () => { replacement.make("replaced") })

    if written.exit_code != 0 or replaced.exit_code != 0 {
      expect replaced.exit_code == 1 and replaced.stderr.contains("\"replaced/a.ie/f\"")
      expect run_command("sums replaced.img") == before
    }
  })
}
