import ./model

test "spellings that sound alike are grouped, and the rest are left out" {
  names = Spellings.of(["a_b", "cfg", "ab", "aB", "Config", "A_B", "_", "__"])
  expect find(names, Rules.parse("")) == [["a_b", "aB", "A_B"], ["_", "__"]]
  expect find(names, Rules.parse("word cfg = config\nword _ = line"))
    == [["cfg", "Config"], ["a_b", "A_B"]]
}

test "an equal hash doesn't group names" {
  names = Spellings.of(["a_b", "ab", "c", "aB", "C"])
  expect representatives(names, Rules.parse(""), _ => 7) == [0, 1, 2, 0, 2]
}

test "it finds the model's clashes" (generated: List<model.Name>, chosen: List<model.Rule>) {
  names = generated.map(name => model.spelled(name))
  source = model.rules_text(chosen)
  found = find(Spellings.of(names.map(name => name[..])), Rules.parse(source))
  expect found.map(clash => clash.sorted()).sorted() == model.clashes(names, source)
}
