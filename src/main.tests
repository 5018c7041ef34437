// What the tests in commands/ share. They run the real main on a simulated machine.
import server/scenarios { CommandResult, read_file_bytes, run_command, write_file }

// Returns a file's contents, with a whole block for each letter.
pub fn blocks(letters: Str) -> Text {
  var contents = ""
  for letter in letters.chars { contents.add("{letter}".repeat(4096)) }
  contents
}

// The second site has one whole file to share, and a run of three. The third has a run of two.
pub fn three_sites() -> List<(Str, Text)> {
  [
    ("a.ie/db", blocks("xabcy")),
    ("a.ie/index", "hello"),
    ("b.ie/db", blocks("zzabc") + "tail"),
    ("b.ie/index", "hello"),
    ("c.ie/db", blocks("qbcr")),
  ]
}

// b.ie has a copy of a.ie's page, and a file that's just the page's first block.
pub fn copied_page() -> List<(Str, Text)> {
  page = blocks("x") + "end\n"
  [("a.ie/empty", ""), ("a.ie/page", page), ("b.ie/copy", page), ("b.ie/head", blocks("x"))]
}

// Each file has one block several times over.
pub fn repeating_sites() -> List<(Str, Text)> {
  [
    ("a.ie/db", blocks("a00") + "end a\n"),
    ("b.ie/db", blocks("b0000") + "end b\n"),
    ("c.ie/db", blocks("c0000") + "end c\n"),
  ]
}

// On the merged sites, these change a file that others share, keep one, reuse a free stretch and
// make the volume grow.
pub fn new_files() -> List<(Str, Text)> {
  [("a.ie/db", blocks("xaBcy")), ("a.ie/index", "hello"), ("d.ie/db", blocks("de"))]
}

// Runs a scene on a machine where these files, named as SITE/PATH, are packed in the volume `v`.
pub fn with_volume(files: [(Str, Text)], scene: fn()) {
  scenarios.run(main, autostart: false, () => {
    write_files("sites", files)
    expect run_command("pack v sites") == CommandResult {}
    scene()
  })
}

// Runs a scene on three_sites, merged so that each shares blocks with a.ie.
pub fn with_merged_sites(scene: fn()) {
  with_volume(three_sites(), () => {
    expect run_command("dedupe v --min-run 2").exit_code == 0
    scene()
  })
}

pub fn write_files(folder: Str, files: [(Str, Text)]) {
  for (name, contents) in files { write_file("{folder}/{name}", contents) }
}

pub fn expect_contents(files: [(Str, Text)]) {
  for (name, contents) in files {
    expect run_command("cat v {name}") == CommandResult { stdout: contents }
  }
}

pub fn image_has(text: Str) -> Bool {
  (read_file_bytes("v") else panic("it's there")).contains(text)
}

pub fn number_after(label: Str, text: Str, column: Size) -> Int {
  line = text.lines().first_where(each => each.starts_with(label)) else panic("it has no {label}")
  line.words().list()[column].to_int() else panic("it isn't a number")
}

pub fn failure(message: Str) -> CommandResult {
  CommandResult { exit_code: 1, stderr: "runmerge: {message}\n" }
}

pub fn dry_run(report: Str) -> CommandResult {
  CommandResult { stdout: "{report}This was a dry run, so nothing was changed.\n" }
}
