import ./model
import ./spellings { Spellings }

fn spelled_clashes(names: [Str], source: Str) -> List<List<Text>> {
  spellings = Spellings.of(names)
  find(spellings.list, Rules.parse(source))
    .map(clash => clash.map(position => "{spellings.at(position)}"))
}

test "spellings that sound alike are grouped, and the rest are left out" {
  names = ["a_b", "cfg", "ab", "aB", "Config", "A_B", "_", "__"]
  expect spelled_clashes(names, "") == [["a_b", "aB", "A_B"], ["_", "__"]]
  expect spelled_clashes(names, "word cfg = config\nword _ = line")
    == [["cfg", "Config"], ["a_b", "A_B"]]
}

test "an equal hash doesn't group names" {
  names = NameList.of(["a_b", "ab", "c", "aB", "C"])
  expect repeats(names, [7; 5], Rules.parse(""))
    == [Repeat { position: 3, first: 0 }, Repeat { position: 4, first: 2 }]
}

test "the clashes that are found are the model's" (
  generated: List<model.Name>,
  chosen: List<model.Rule>,
) {
  names = generated.map(name => model.spelled(name))
  source = model.rules_text(chosen)
  found = spelled_clashes(names.map(name => name[..]), source)
  expect found.map(clash => clash.sorted()).sorted() == model.clashes(names, source)
}

test "clashes from every share come out in the order of their second spellings" {
  names = List.filled_by(2_500, n => "n{n}") + List.filled_by(2_500, n => "N{2_499 - n}")
  found = find(NameList.of(names.map(name => name[..])), Rules.parse(""))
  expect found.size == 2_500
  for n, clash in found { expect clash == [2_499 - n, 2_500 + n] }
}
