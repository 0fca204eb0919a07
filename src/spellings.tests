test "it agrees with a plain list" (names: List<Text>, repeats: List<u8>) {
  var spellings = Spellings.new(), model = List<Text>()
  for name in names + repeats.map(number => "name_number_{number % 40}") {
    expect spellings.find(name) == model.find(name)
    model.push_unique(name)
    expect spellings.add(name) == model.find(name)
  }

  expect spellings.count() == model.size
  for position, name in model { expect spellings.at(position) == name }
}

test "no spelling is lost as the table grows" {
  var spellings = Spellings.new()
  for number in 0..5_000 { expect spellings.add("n{number}") == number }
  for number in 0..5_000 { expect spellings.find("n{number}") == number }
  expect spellings.find("n5000") is none
}
