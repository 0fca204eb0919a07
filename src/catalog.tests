test "it agrees with a plain list, as batches are added" (batches: List<List<u8>>) {
  var catalog = Catalog.new(), model = List<Text>()
  for numbers in batches {
    names = numbers.map(number => "{"n".repeat(number % 40)}_{number}")
    more = Spellings.of(names.map(name => name[..]))
    for at, position in catalog.add_all(more) {
      model.push_unique(more.at(at))
      expect Int(position) == model.find(more.at(at))
    }
  }

  expect List.filled_by(catalog.names.count(), at => "{catalog.names.text_at(at)}") == model
}

test "names with the same hash are kept apart" {
  var catalog = Catalog.new()
  catalog.make_room(3)
  hash = each(u64(0), u64.max_value())
  for at, name in ["a", "b", "c", "a", "b", "c"] {
    expect catalog.add(Name.of(name), hash, catalog.probe(catalog.home(hash), hash)) == at % 3
  }
}
