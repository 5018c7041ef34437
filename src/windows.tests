type Label = u32 where it < 2
type Width = Int where 1 <= it <= 7

test "windows have the same name exactly when they hold the same bytes" (
  labels: [List<Label>; 3],
  width: Width,
) {
  files = labels.map(file => file.map(label => Block(label)))
  names = name(files, width)
  var by_bytes = Map<List<Block>, u32>()
  for n, file in files {
    expect names[n].size == max(file.size - width + 1, 0)
    for at, found in names[n] {
      expect by_bytes.get_or_insert(file[at..at + width], found) == found
    }
  }

  expect Set.of(by_bytes.values()).size == by_bytes.size
}
