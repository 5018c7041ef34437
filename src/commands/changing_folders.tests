// `update` and `pack`, while a customer writes to files or moves them.
import sim
import system
import server/scenarios { CommandResult, read_file_bytes, run_command, write_file }
import ../main { blocks, expect_contents, failure, image_has, with_volume }

// One of a command's file operations, counted from 1.
data Operation { number: Int, is_last_tried: Bool }

// The test is run once for each. `count` has to be more than the command makes.
fn each_operation(count: Int = 100) -> Operation {
  number = each(1..=count)
  Operation { number, is_last_tried: number == count }
}

// Runs a command, and makes a change just before this operation.
fn run_with_change(command: Str, at: Operation, change: concurrent fn()) -> CommandResult {
  (done, changed) =
    sim.pause_at_file_operation(at.number, 1m, () => run_command(command), _ => change())
  if at.is_last_tried { expect changed is none }  // So no operation was left out.
  done
}

fn move(from: Str, to: Str) {
  scenarios.main_host().edit_disk(disk => {
    with Fs, Disk, FileInfo, FileControl = edit disk {
      expect Fs.rename(:path(system.any_path(from)), :path(system.any_path(to))) is :done
    }
  })
}

fn moved_failure(folder: Str, file: Str) -> CommandResult {
  failure(
    "the folder \"{folder}\" has changed since it was listed: "
      + "\"{file}\" was moved, removed or replaced"
  )
}

test "a folder that's renamed at any point is stored, or is named in a failure" with scenarios {
  set_time_limit(120s)
  (command, image) = each(("update", "v"), ("pack", "w"))
  (from, to) = ("a.ie/archive/album", each("a.ie/archive/album-2026", "a.ie/cache/album"))
  photo = "{from}/1.jpg"
  with_volume([(photo[..], "precious"), ("a.ie/cache/page", "")], () => {
    packed = read_file_bytes("v")
    done = run_with_change("{command} {image} sites", each_operation(), () => {
      move("sites/{from}", "sites/{to}")
    })

    if done.exit_code == 0 {
      expect [from, to].count(at => run_command("cat {image} {at}/1.jpg").stdout == "precious") == 1
    } else {
      expect done == moved_failure("sites/{from}", "sites/{photo}")
      expect read_file_bytes("v") == packed and read_file_bytes("w") is none
    }
  })
}

test "a site that's renamed at any point is stored, or is named in a failure" with scenarios {
  set_time_limit(120s)
  with_volume([("a.ie/album/1.jpg", "precious")], () => {
    done = run_with_change("update v sites", each_operation(), () => {
      move("sites/a.ie", "sites/z.ie")
    })

    if done.exit_code != 0 {
      expect done == moved_failure("sites/a.ie", "sites/a.ie/album/1.jpg")
    }

    expect_contents([("a.ie/album/1.jpg", "precious")])
  })
}

test "a file that's added at any point fails nothing, even beside the volume" with scenarios {
  set_time_limit(120s)
  command = each("update sites/a.ie/v sites", "pack sites/a.ie/w sites")
  with_volume([("a.ie/f", "one")], () => {
    move("v", "sites/a.ie/v")
    done = run_with_change(command, each_operation(), () => write_file("sites/a.ie/new", "two"))
    expect done.exit_code == 0
  })
}

test "a file that changes at any point is stored whole, or else fails the update" with scenarios {
  set_time_limit(120s)
  (was, given) = (blocks("a".repeat(65)), blocks(each("a", "b").repeat(65)))
  changed = blocks("c".repeat(each(64, 65, 66)))
  with_volume([("a.ie/f", was)], () => {
    write_file("new/a.ie/f", given)
    at = each_operation(70)
    done = run_with_change("update v new", at, () => write_file("new/a.ie/f", changed))
    stored = run_command("cat v a.ie/f").stdout
    if done.exit_code == 0 {
      expect stored == given or stored == changed
    } else {
      expect done == failure("\"new/a.ie/f\": it has changed since it was read")
      expect stored == was
    }
  })
}

test "a file that's replaced partway through its copy fails the update" with scenarios {
  set_time_limit(120s)
  with_volume([("a.ie/f", "one")], () => {
    write_file("new/c.ie/db", blocks("x".repeat(64)) + "last")
    write_file("newdb", "new")
    done = run_with_change("update v new", each_operation(), () => {
      if image_has("xxxx") and not image_has("last") { move("newdb", "new/c.ie/db") }
    })

    if read_file_bytes("newdb") is none {
      expect done == failure("\"new/c.ie/db\": it has changed since it was read")
      expect run_command("list v").stdout == "a.ie/f\t3\t0\n"
    } else {
      expect done.exit_code == 0
    }
  })
}

type Replacement = moved_over | made_again | folder_swapped

fn Replacement.make(self, top: Str) {
  write_file("{top}-next/f", "new")
  match self {
    :moved_over => move("{top}-next/f", "{top}/a.ie/f")
    :made_again => {
      scenarios.remove_file("{top}/a.ie/f")
      write_file("{top}/a.ie/f", "new")
    }
    :folder_swapped => {
      move("{top}/a.ie", "{top}-previous")
      move("{top}-next", "{top}/a.ie")
    }
  }
}

// Two like commands are changed at the same operation. The file is to be written, or to be kept.
test "at any point where writing to a file fails a command, so does replacing it" with scenarios {
  set_time_limit(120s)
  (command, given) = each(("pack", "one"), ("update", "one"), ("update", "two"))
  (replacement, at) = (each(Replacement.all), each_operation(80))
  with_volume([("a.ie/f", "one")], () => {
    for top in ["written", "replaced"] {
      write_file("{top}/a.ie/f", given)
      if command == "update" { expect run_command("pack {top}.img sites").exit_code == 0 }
    }

    before = run_command("sums replaced.img")
    written = run_with_change("{command} written.img written", at, () => {
      write_file("written/a.ie/f", "longer")
    })

    replaced =
      run_with_change("{command} replaced.img replaced", at, () => { replacement.make("replaced") })

    if written.exit_code != 0 or replaced.exit_code != 0 {
      expect replaced.exit_code == 1 and replaced.stderr.contains("\"replaced/a.ie/f\"")
      expect run_command("sums replaced.img") == before
    }
  })
}
