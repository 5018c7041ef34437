import ./catalog { lay_out }
import ./examples { example }

type Letter = u8 where 'a' <= it <= 'b'
type Width = Int where 1 <= it <= 7

test "windows have the same name exactly when they hold the same bytes" (
  letters: [List<Letter>; 3],
  width: Width,
) {
  texts = letters.map(file => file.map(letter => u8(letter)).utf8_lossy())
  given = example(texts.map(text => text[..]))
  files = lay_out(given.catalog.sites).map(file => file.span)
  names = name(files, given.catalog.map, given.labels, width)

  var by_bytes = Map<Text, u32>()
  for n, text in texts {
    for at in 0..text.size {
      found = names[files[n].start + at]
      expect (found == no_block) == (at + width > text.size)
      if found != no_block {
        expect by_bytes.get_or_insert(text[at..at + width], found) == found
      }
    }
  }

  expect Set.of(by_bytes.values()).size == by_bytes.size
}
