// Reads back what a test has stored in the volume `v`.
import ./volume

pub data StoredFile { name: Text, text: Text }

// Each file's name, as SITE/PATH, and its bytes without their padding. They're in `list`'s order.
pub fn files() -> List<StoredFile> {
  opened = volume.open_to_read("v")
  var found = List<StoredFile>()
  opened.catalog.each_file((site, file, span) => {
    var text = ""
    opened.read_file(file, span, bytes => text.add(bytes.utf8_lossy()))
    found.push(StoredFile { name: "{site.name}/{file.path}", text })
  })

  found
}

pub fn names() -> List<Text> { files().map(file => file.name) }

pub fn texts() -> List<Text> { files().map(file => file.text) }
