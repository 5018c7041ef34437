// Makes up a reseller's volume: many installations of one web application, each slightly different.
import random { Rng }
import xxh
import ./catalog { Block, Catalog, File, Site, block_size, max_blocks }
import ./volume

const core_files = 400
const releases = 3
const plugins = 12
const files_per_plugin = 20
const database_pages = 256

// A site that has aged has its blocks scattered, in pieces of this many.
const scattered_piece = 16

// A block holds `size` random bytes that depend only on `key`, and then zeros.
data Recipe { key: u64, size: Size } where size <= block_size

data SampleFile { path: Text, blocks: List<Recipe> }

pub fn generate(image: Path, site_count: Size, seed: u64) {
  volume.create(image, add => {
    var made = Catalog { sites: [], map: [], block_count: 0 }
    for number in 1..=site_count {
      var rng = random.stream(seed, number)
      files = site_files(seed, edit rng)
      recipes = files.flat_map(file => file.blocks)
      if made.block_count + recipes.size > max_blocks { fail volume.Fault.too_large }

      made.map.grow_by(recipes.size, 0)
      for offset, index in writing_order(recipes.size, edit rng) {
        add(recipes[index].bytes())
        made.map[made.block_count + index] = Block(made.block_count + offset)
      }

      made.block_count += recipes.size
      name = "site{number.zero_pad("{site_count}".size)}.ie"
      made.sites.push(Site { name, files: files.map(file => file.entry()) })
    }

    made
  })
}

fn Recipe.bytes(self) -> List<u8> {
  var rng = random.new(@key)
  var bytes = rng.bytes(@size)
  bytes.grow_to(block_size, 0)
  bytes
}

fn SampleFile.entry(self) -> File { File { path: @path, size: @blocks.sum(block => block.size) } }

// One site in three has aged.
fn writing_order(count: Size, edit rng: Rng) -> List<Int> {
  var starts = List.filled_by(count.ceil_div(scattered_piece), piece => piece * scattered_piece)
  if rng.below(3) == 0 { rng.shuffle(edit starts) }
  starts.flat_map(start => List.filled_by(min(scattered_piece, count - start), at => start + at))
}

fn site_files(seed: u64, edit rng: Rng) -> List<SampleFile> {
  release = rng.below(releases)
  var files = List.filled_by(core_files, n => shipped_file("core/module{n}.php", release, seed))
  for plugin in 0..plugins {
    if not rng.chance(0.4) { continue }
    version = rng.below(releases)
    for n in 0..files_per_plugin {
      files.push(shipped_file("plugins/plugin{plugin}/part{n}.php", version, seed))
    }
  }

  files.push(SampleFile { path: "config.php", blocks: fresh(rng.between(300, 3000), edit rng) })
  for n in 0..rng.between(2, 20) {
    photo = fresh(rng.between(20_000, 300_000), edit rng)
    files.push(SampleFile { path: "uploads/photo{n}.jpg", blocks: photo })
  }

  // A backup holds the database again, further into a file.
  pages = database(seed, edit rng)
  if rng.chance(0.25) {
    files.push(SampleFile { path: "backup.tar", blocks: fresh(block_size, edit rng) + pages })
  }

  files.push(SampleFile { path: "site.db", blocks: pages })
  files
}

// Returns a file that's the same on every site with this release. A release patches one block in
// some of the files.
fn shipped_file(path: Str, release: Int, seed: u64) -> SampleFile {
  var rng = random.new(xxh.xxh64(path, seed))
  largest = if rng.chance(0.05) { 400_000 } else { 16_000 }
  var blocks = fresh(rng.between(200, largest), edit rng)
  for _ in 0..release {
    if rng.chance(0.15) { blocks[rng.below(blocks.size)].key = rng.next() }
  }

  SampleFile { path, blocks }
}

// Every database starts from one template. A busier site has rewritten more of its pages.
fn database(seed: u64, edit rng: Rng) -> List<Recipe> {
  var template = random.new(xxh.xxh64("site.db", seed))
  var pages = fresh(database_pages * block_size, edit template)
  busyness = 0.25 * rng.float()
  for edit page in pages {
    if rng.chance(busyness) { page.key = rng.next() }
  }

  pages + fresh(rng.below(32) * block_size, edit rng)
}

fn fresh(size: Size, edit rng: Rng) -> List<Recipe> {
  var blocks = List<Recipe>()
  for at in 0..size by block_size {
    blocks.push(Recipe { key: rng.next(), size: min(size - at, block_size) })
  }

  blocks
}

test "every block is written once" (count: u8, seed: u8) {
  var rng = random.new(seed)
  expect writing_order(count, edit rng).sorted() == List.filled_by(count, at => at)
}
