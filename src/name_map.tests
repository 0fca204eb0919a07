test "a map gives the line of every byte, even after it was used for another file" (
  files: [List<u8>; 2],
) {
  var map = NameMap.new()
  for line_sizes in files {
    lines = line_sizes.map(size => "x".repeat(size % 100))
    text = lines.join("\n")
    map.draw(text, :c)
    var at = 0
    for index, line in lines {
      expect map.line_at(at) == index + 1 and map.line_at(at + line.size) == index + 1
      first = at.round_down(stretch_size)
      expect map.stretch(text.bytes, first).name(u16(at - first)).size == line.size
      at += line.size + 1
    }
  }
}
