// `pack`, and the commands that read back what it stored.
import server/scenarios { CommandResult, read_file_bytes, run_command, write_file }
import ../main { blocks, copied_page, expect_contents, failure, three_sites, with_volume }

test "packed files read back, whatever their size" with scenarios {
  files = [
    ("a.ie/empty", ""),
    ("a.ie/deep/er/short", "hello"),
    ("a.ie/exact", blocks("ab")),
    ("b.ie/long", blocks("abcdefg".repeat(10)) + "tail"),
  ]

  with_volume(files, () => {
    expect_contents(files)
    expect run_command("cat v b.ie/exact") == failure("the volume has no file b.ie/exact")
    expect run_command("cat v a.ie") == failure("the volume has no file a.ie")
  })
}

test "pack names what it skips, and never replaces a file" with scenarios {
  with_volume([("a.ie/f", "one")], () => {
    write_file("sites/loose", "two")
    skipped = "runmerge: skipped loose: it isn't in a site's folder\n"
    expect run_command("pack w sites") == CommandResult { stderr: skipped }

    write_file("other/a.ie/f", "three")
    expect run_command("pack v other") == failure("\"v\": it already exists")
    expect_contents([("a.ie/f", "one")])
  })
}

test "a pack that fails leaves no volume behind" with scenarios {
  with_volume(three_sites(), () => {
    scenarios.main_host().edit_disk(disk => disk.free_bytes = 20_000)
    expect run_command("pack w sites").exit_code == 1
    expect read_file_bytes("w") is none
  })
}

test "status, list and sums describe a volume" with scenarios {
  with_volume([("a.ie/f", blocks("ab") + "c"), ("b.ie/g", "")], () => {
    expect run_command("status v").stdout == """
      Sites:     2
      Files:     2
      Extents:   1
      Contents:  3 blocks (12.0 KiB)
      Used:      3 blocks (12.0 KiB)
      Free:      0 blocks (0 B)

      """
    expect run_command("list v").stdout == "a.ie/f\t8193\t0-2\nb.ie/g\t0\t\n"
    expect run_command("sums v").stdout == """
      9fda7335478fcdf096fc37da3300545a8bf1d0ed6db8b04d33089821d53b75ab  a.ie/f
      e3b0c44298fc1c149afbf4c8996fb92427ae41e4649b934ca495991b7852b855  b.ie/g

      """
  })
}

test "a packed volume shares nothing, and each file is only in its own site" with scenarios {
  with_volume(copied_page(), () => {
    expect run_command("status v").stdout == """
      Sites:     2
      Files:     4
      Extents:   3
      Contents:  5 blocks (20.0 KiB)
      Used:      5 blocks (20.0 KiB)
      Free:      0 blocks (0 B)

      """
    expect run_command("cat v a.ie/copy") == failure("the volume has no file a.ie/copy")
  })
}

test "a damaged volume is refused" with scenarios {
  with_volume([("a.ie/f", "one")], () => {
    var image = read_file_bytes("v") else panic("it was just packed")
    write_file("short", image[..image.size - 1])
    write_file("text", "hello")
    image[image.size - 1] ^= 1
    write_file("flipped", image)

    for (name, reason) in [
      ("short", "it has been cut short"),
      ("text", "it isn't a volume, or was never finished"),
      ("flipped", "its catalog is damaged"),
    ] {
      expect run_command("cat {name} a.ie/f") == failure("the volume can't be used: {reason}")
    }
  })
}
