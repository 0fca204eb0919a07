test "the table of spellings agrees with a plain list" (names: List<Text>, repeats: List<u8>) {
  var spellings = Spellings.new(), model = List<Text>()
  for name in names + repeats.map(number => "name_number_{number % 40}") {
    expect spellings.find(Name.of(name)) == model.find(name)
    model.push_unique(name)
    expect spellings.add(Name.of(name)) == model.find(name)
  }

  expect spellings.count() == model.size
  for position, name in model { expect spellings.at(position) == name }
}

test "no spelling is lost as the table grows" {
  var spellings = Spellings.new()
  for number in 0..5_000 { expect spellings.add(Name.of("n{number}")) == number }
  for number in 0..5_000 { expect spellings.find(Name.of("n{number}")) == number }
  expect spellings.find(Name.of("n5000")) is none
}

test "what follows a name makes no difference, and each of its own bytes does" {
  size = each(1, 7, 8, 9, 15, 16, 17, 32, 33, 70)
  text = "n".repeat(size)
  var spellings = Spellings.of([text])
  for rest in ["", "_", "_".repeat(40)] {
    expect spellings.add(Name { run_on: (text + rest).bytes, size }) == 0
  }

  for at in 0..size {
    expect spellings.add(Name.of("{text[..at]}m{text[at + 1..]}")) == at + 1
  }
}

test "the table of spellings agrees with a plain list, as batches are added" (
  batches: List<List<u8>>,
) {
  var spellings = Spellings.new(), model = List<Text>()
  for numbers in batches {
    names = numbers.map(number => "{"n".repeat(number % 40)}_{number}")
    for at, position in spellings.add_all(NameList.of(names.map(name => name[..]))) {
      model.push_unique(names[at])
      expect Int(position) == model.find(names[at])
    }
  }

  expect List.filled_by(spellings.count(), at => "{spellings.at(at)}") == model
}

test "names with the same hash are kept apart" {
  var spellings = Spellings.new(3)
  hash = each(u64(0), u64.max_value())
  for at, name in ["a", "b", "c", "a", "b", "c"] {
    expect spellings.add_hashed(Name.of(name), hash) == at % 3
  }
}
