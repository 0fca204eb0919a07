import random
import ./model
import ./spellings { Spellings }

fn proposed(names: [Str], source: Str = "") -> List<Text> {
  spellings = Spellings.of(names).list
  rules = Rules.parse(source)
  propose(spellings, rules, clashes.find(spellings, rules))
}

test "the plainest spelling keeps its sound" {
  expect proposed(["a", "b"]) == []
  expect proposed(["MAX", "max"]) == ["name MAX = uppercase max"]
  expect proposed(["cfg", "config"], "word cfg = config") == ["name cfg = respelled config"]
  expect proposed(["_", "__"]) == ["name __ = underscore underscore"]
}

test "one override for a piece can settle many clashes" {
  names = ["user_name", "userName", "max_size", "maxSize", "size", "SIZE"]
  expect proposed(names) == ["exact _ = underscore", "name SIZE = uppercase size"]
  expect proposed(["aB", "AB_", "Ab", "ab", "AbC", "abC"])
    == ["exact Ab = cap ab", "name AB_ = uppercase ab underscore"]
}

test "spellings that markers can't tell apart are numbered" {
  expect proposed(["a", "b", "c"], "name a =\nname b =\nname c =")
    == ["name b = respelled", "name c = respelled variant 2"]
}

test "the obvious override isn't proposed if another name sounds like that" {
  expect proposed(["size", "Size", "cap_size"]) == ["name Size = capital size"]
}

test "no override is proposed for names that the order of their markers tells apart" {
  expect proposed(["_", "__", "_m", "_m_", "mM_", "mM__"], "word m =").size == 2
}

test "by the model, all the overrides end every clash, and no choice of them makes one" (
  generated: List<model.Name>,
  chosen: List<model.Rule>,
  adopted: u64,
) {
  names = generated.map(name => model.spelled(name)) + ["ab", "Ab", "ab_c", "abC", "c"]
  source = model.rules_text(chosen)
  before = model.clashes(names, source)
  lines = proposed(names.map(name => name[..]), source)
  expect lines.size <= before.sum(clash => clash.size - 1)
  expect model.clashes(names, source + lines.join("\n")) == []

  var choices = copy lines, mixture = ""
  for index, line in lines {
    if (adopted >> (index % 64)) & 1 == 1 { mixture.add("{line}\n") }
  }

  choices.push(mixture)
  for choice in choices {
    for clash in model.clashes(names, source + choice) {
      expect before.any(old_clash => clash.all(name => old_clash.has(name)))
    }
  }
}

test "overrides for names in any script read back" (parts: List<Char>) {
  var name = "_"
  for char in parts {
    if pieces.is_name("_{char}") { name.push_char(char) }
  }

  expect proposed([name, "{name}_"]).size == 1
}

// Few sets of names have overrides that overlap, so each run tries several.
test "by the model, each override for a piece saves at least two for names" (seed: u64) {
  var rng = random.new(seed)
  parts = ["_", "Ab", "CD", "2"]
  for _ in 0..20 {
    names =
      List.filled_by(8, _ => "x" + List.filled_by(rng.below(4), _ => parts[rng.below(4)]).join(""))
    source = ["word ab =\nword cd =\nword 2 =\n", "word ab =\n", ""][rng.below(3)]
    lines = proposed(names.map(name => name[..]), source)
    expect model.clashes(names, source + lines.join("\n")) == []
    for line in lines {
      left = model.clashes(names, source + lines.filter(other => other != line).join("\n"))
      expect left.sum(clash => clash.size - 1) >= if line.starts_with("exact") { 2 } else { 1 }
    }
  }
}
