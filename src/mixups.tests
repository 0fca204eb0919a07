import random
import ./model
import ./rules { parsed }
import ./templates { TooMuchWork }
import ./words

fn created_by(
  lines: [Text],
  names: Str,
  source: Str = "",
  budget: Int = 1_000_000,
) -> List<List<Size>> {
  created(parsed(lines), NameList.of(names.words().list()), Rules.parse(source), budget)
    .map(mixup => mixup.overrides.sorted())
}

fn left_by(lines: [Text], names: Str, source: Str = "") -> List<List<Size>> {
  left(parsed(lines), NameList.of(names.words().list()), Rules.parse(source), 1_000_000)
    .map(mixup => mixup.overrides.sorted())
}

test "a marker that names are spoken with is only at fault if it makes a clash" {
  lines: List<Text> = ["name Url = big url", "{each("name", "exact")} Body = big body"]
  expect created_by(lines, "url Url body Body big bodyBig") == []
  expect created_by(lines, "url Url body Body big_body") == [[1]]
  expect created_by(lines, "url Url body Body x", "{each("name", "word")} x = big url") == [[0]]
}

test "an override for a piece changes every name that has it" {
  expect created_by(["exact Int = big int"], "int Int bigInt") == []
  expect created_by(["name Int = big int"], "int Int bigInt") == [[0]]
}

test "a clash that takes some of the overrides, but not all, is found" {
  lines: List<Text> = ["exact _ = bar", "name Body = big body"]
  expect created_by(lines, "Body big_body") == [[1]] and left_by(lines, "Body big_body") == []
  expect created_by(["exact A = big a", "exact B = big b"], "A_big_b big_a_B") == [[0, 1]]
}

test "a clash that's left is put down to the overrides that should have ended it" {
  lines: List<Text> = ["exact _ = bar", "exact Url = big url", "exact URL = big url"]
  expect left_by(lines, "a_url a_Url a_URL") == [[1, 2]]
  expect created_by(lines, "a_url a_Url a_URL") == []
}

test "words that only share a key aren't taken for each other" {
  expect words.key(Name.of("dé")) == words.key(Name.of("mà"))
  expect created_by(["name Dé = big dé"], "dé Dé mà big_mà") == []
}

test "the spellings of one sound cost none of the budget" {
  expect created_by(["exact A = big a"], "a_a a_A A_a A_A", budget: 0) == []
  expect created_by(["exact A = big a"], "a_a a_A a_a_big", budget: 0) fails TooMuchWork {}
}

test "by the model, a mixup is found just if there is one, and each is real" (
  generated: List<model.Name>,
  chosen: List<model.Rule>,
  seed: u64,
) {
  var rng = random.new(seed)
  names =
    Set.of(generated.first_items(6).map(name => model.spelled(name)) + ["Ab", "cAb", "c_ab"]).keys()
  source = model.rules_text(chosen.first_items(3))
  markers = ["c", "ab", "cap", "big"]
  var lines = ["_", "Ab", "C"].map(
    piece => "exact {piece} = {markers[rng.below(4)]} {model.spoken(piece, source)}"
  )
  for name in names[..2] {
    lines.push("name {name} = {markers[rng.below(4)]} {model.spoken(name, source)}")
  }

  found = created_by(lines, names.join(" "), source)
  expect found.is_empty()
    != model.choices(lines).any(choice => model.has_new_clash(names, source, choice))
  for mixup in found {
    expect model.has_new_clash(names, source, mixup.map(index => lines[index]))
  }

  expect left_by(lines, names.join(" "), source).size
    == model.clashes(names, source + lines.join("\n")).sum(clash => clash.size - 1)

  (overrides, rules) = (parsed(lines), Rules.parse(source))
  list = NameList.of(names.map(name => name[..]))
  for mixup in created(overrides, list, rules, 1_000_000)
      + left(overrides, list, rules, 1_000_000) {
    (one, other) = (names[mixup.names.0], names[mixup.names.1])
    adopted = source + mixup.overrides.map(index => lines[index]).join("\n")
    expect one != other and model.spoken(one, adopted) == model.spoken(other, adopted)
  }
}
