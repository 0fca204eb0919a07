test "each name reads back, with padding after it" (names: List<Text>) {
  list = NameList.of(names.map(name => name[..]))
  for position, name in names {
    expect list.text_at(position) == name and list.at(position).run_on.size >= name.size + padding
  }
}

test "bounds read back past 4 GB" {
  bounds = [5, (1 << 32) - 1, 1 << 32, (1 << 32) + 5, 4 << 32, (4 << 32) + 1]
  var list = Bounds.new()
  for bound in bounds { list.push(bound) }
  for index, bound in bounds { expect list.at(index + 1) == bound }
}
