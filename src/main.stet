// The command line, and the messages for what can go wrong.
import cli
import io
import settings
import system
import ./dedupe
import ./fingerprints { Allowance }
import ./inspect
import ./matches { MinRun }
import ./pack
import ./sample
import ./sources
import ./update
import ./volume

// No other command changes a volume, so the rules that these keep hold of the whole program.
claim never uses files except [
  files.read,
  io.File.lock,
  volume.create,
  dedupe.dedupe,
  update.update,
  update.remove,
]

// No command opens a site's file without making sure that it's the one that was listed.
claim never uses io.Folder.open except [sources.Cursor.open]

// Finds repeated runs of blocks in a simulated hosting volume, and shares them.
type Command =
  | dedupe(volume: cli.File, Dedupe)  // share repeated runs, and report what each site recovers
  // make a volume from a folder with a folder for each site
  | pack(volume: cli.File, sites: cli.File)
  // add or replace a site for each folder in a folder
  | update(volume: cli.File, sites: cli.File, Update)
  | remove(volume: cli.File, Remove)      // remove sites
  | generate(volume: cli.File, Generate)  // make a volume of made-up sites
  | status(volume: cli.File)              // count the used and free blocks
  | list(volume: cli.File)                // list each file's size and blocks
  | sums(volume: cli.File)                // print each file's SHA-256
  | cat(volume: cli.File, file: Text)     // print a file, named as SITE/PATH

data Dedupe {
  min_run: MinRun = 8,  // the shortest partial-file match to share, in 4 KiB blocks
  memory: Memory = Memory { bytes: 64 << 20 },  // the most that the fingerprint table may take
  dry_run: Bool,  // report, but change nothing
}

data Update {
  dry_run: Bool,  // report, but change nothing
}

data Remove {
  sites: List<Text>,
  wipe: Bool,     // also zero every free block, and erase old names. No site need be named
  dry_run: Bool,  // report, but change nothing
} where wipe or not sites.is_empty(), "name a site to remove, or give --wipe"

// A size such as 4096, 512K or 64M.
type Memory { bytes: Allowance }

Memory is Shown {
  fn text(self) -> Text {
    if @bytes % (1 << 20) == 0 { "{@bytes >> 20}M" } else { "{@bytes}" }
  }
}

Memory is FromText {
  misfit = "must be a size of at least 24 bytes, such as 512K or 64M"
  fn read(text: Str) -> Memory? {
    Memory { bytes: try Allowance.of(try settings.SizeBase.binary.parse_size(text)) }
  }
}

data Generate {
  sites: u32 = 300,  // how many sites, of about 13 MiB each
  seed: u64 = 1,     // the same seed gives the same volume
}

Command is cli.Cli
Dedupe is cli.Cli { min_run as "--min-run BLOCKS", memory as "--memory SIZE" }
Remove is cli.Cli { sites as "SITE" }
Generate is cli.Cli { sites as "--sites N", seed as "--seed N" }

fn run(command: Command) {
  claim before dedupe.dedupe(_, min_run, allowance, is_dry_run) {
    command is :dedupe(_, asked)
      and min_run == asked.min_run
      and allowance == asked.memory.bytes
      and is_dry_run == asked.dry_run
  }

  claim before update.update(_, _, is_dry_run) {
    command is :update(_, _, asked) and is_dry_run == asked.dry_run
  }

  claim before update.remove(_, removal) {
    command is :remove(_, asked)
      and removal.names == asked.sites
      and removal.should_wipe == asked.wipe
      and removal.is_dry_run == asked.dry_run
  }

  match command {
    :dedupe(image, options) => io.write_stdout(
      dedupe.dedupe(image.path(), options.min_run, options.memory.bytes, options.dry_run)
    )
    :pack(image, sites) => pack.pack(sites.path(), image.path())
    :update(image, sites, options) =>
      io.write_stdout(update.update(image.path(), sites.path(), options.dry_run))
    :remove(image, options) => {
      removal = update.Removal {
        names: options.sites,
        should_wipe: options.wipe,
        is_dry_run: options.dry_run,
      }

      io.write_stdout(update.remove(image.path(), removal))
    }
    :generate(image, options) => sample.generate(image.path(), options.sites, options.seed)
    :status(image) => io.write_stdout(inspect.status(volume.open_to_read(image.path()).catalog))
    :list(image) => inspect.print_files(volume.open_to_read(image.path()).catalog)
    :sums(image) => inspect.print_sums(volume.open_to_read(image.path()))
    :cat(image, name) => inspect.print_file(volume.open_to_read(image.path()), name)
  }
}

const wipe_advice =
  "runmerge: if a site is gone, its data may still be in the image. To finish the job, "
    + "run remove --wipe with no site. If a site is still on the volume, name it again"

fn main() -> u8 {
  command = cli.read<Command>("runmerge") catch e { return cli.report(e) }
  run_and_report(command)
}

// Returns the exit code.
fn run_and_report(command: Command) -> u8 {
  // Whatever went wrong, a site may be gone and not yet erased, by this run or an earlier one.
  claim if command is :remove(_, asked) and asked.wipe and result != 0 {
    io.print_error(wipe_advice) called
  }

  claim if result == 0 { run returned _ }

  run(command) catch e {
    message = match e {
      io.Error(failure) => "{failure}"
      volume.Fault(fault) => "the volume can't be used: {fault.message}"
      inspect.NoSuchFile(missing) => "the volume has no file {missing.name}"
      sources.FolderChanged(changed) =>
        "the folder \"{changed.folder}\" has changed since it was listed: "
          + "\"{changed.file}\" was moved, removed or replaced"
      update.NoSuchSites(missing) => "the volume has no site {missing.names.join(" or ")}"
      update.UnfinishedWipe(stopped) =>
        "{stopped.cause}, so the wipe didn't finish. Any sites that you named are removed"
    }

    code = io.report(1, "runmerge: {system.unquoted_line(message)}")
    if command is :remove(_, asked) and asked.wipe { io.print_error(wipe_advice) }
    return code
  }

  0
}
