import random
import ./model
import ./spellings { Spellings }

fn lines_for(names: [Str], source: Str = "") -> List<Text> { proposed(names, source).lines }

fn proposed(names: [Str], source: Str) -> Proposed {
  spellings = Spellings.of(names).list
  rules = Rules.parse(source)
  propose(spellings, rules, clashes.find(spellings, rules))
}

test "the plainest spelling keeps its sound" {
  expect lines_for(["a", "b"]) == []
  expect lines_for(["MAX", "max"]) == ["name MAX = uppercase max"]
  expect lines_for(["cfg", "config"], "word cfg = config") == ["name cfg = respelled config"]
  expect lines_for(["_", "__"]) == ["name __ = underscore underscore"]
}

test "one override for a piece can settle many clashes" {
  names = ["user_name", "userName", "max_size", "maxSize", "size", "SIZE"]
  expect lines_for(names) == ["exact _ = underscore", "name SIZE = uppercase size"]
  expect lines_for(["aB", "AB_", "Ab", "ab", "AbC", "abC"])
    == ["exact Ab = cap ab", "name AB_ = uppercase ab underscore"]
}

test "spellings that markers can't tell apart are numbered" {
  expect lines_for(["a", "b", "c"], "name a =\nname b =\nname c =")
    == ["name b = respelled", "name c = respelled variant 2"]
}

test "the obvious override isn't proposed if another name sounds like that" {
  expect lines_for(["size", "Size", "cap_size"]) == ["name Size = capital size"]
}

test "no override is proposed for names that the order of their markers tells apart" {
  expect lines_for(["_", "__", "_m", "_m_", "mM_", "mM__"], "word m =").size == 2
}

test "by the model, all the overrides end every clash, and no choice of them makes one" (
  generated: List<model.Name>,
  chosen: List<model.Rule>,
  adopted: u64,
) {
  names = generated.map(name => model.spelled(name)) + ["ab", "Ab", "ab_c", "abC", "c"]
  source = model.rules_text(chosen)
  before = model.clashes(names, source)
  lines = lines_for(names.map(name => name[..]), source)
  expect lines.size <= before.sum(clash => clash.size - 1)
  expect model.clashes(names, source + lines.join("\n")) == []

  var choices = copy lines, mixture = ""
  for index, line in lines {
    if (adopted >> (index % 64)) & 1 == 1 { mixture.add("{line}\n") }
  }

  choices.push(mixture)
  for choice in choices {
    for clash in model.clashes(names, source + choice) {
      expect before.any(old_clash => clash.all(name => old_clash.has(name)))
    }
  }
}

test "overrides for names in any script read back" (parts: List<Char>) {
  var name = "_"
  for char in parts {
    if pieces.is_name("_{char}") { name.push_char(char) }
  }

  expect lines_for([name, "{name}_"]).size == 1
}

test "an override for a name with the accent that's heard as a letter reads back" {
  expect lines_for(["密\u{345}", "密\u{345}_"]) == ["name 密\u{345}_ = 密 ι underscore"]
}

// Few sets of names have overrides that overlap, so each run tries several.
test "by the model, each override for a piece saves at least two for names" (seed: u64) {
  var rng = random.new(seed)
  parts = ["_", "Ab", "CD", "2"]
  for _ in 0..20 {
    names =
      List.filled_by(8, _ => "x" + List.filled_by(rng.below(4), _ => parts[rng.below(4)]).join(""))
    source = ["word ab =\nword cd =\nword 2 =\n", "word ab =\n", ""][rng.below(3)]
    lines = lines_for(names.map(name => name[..]), source)
    expect model.clashes(names, source + lines.join("\n")) == []
    for line in lines {
      left = model.clashes(names, source + lines.filter(other => other != line).join("\n"))
      expect left.sum(clash => clash.size - 1) >= if line.starts_with("exact") { 2 } else { 1 }
    }
  }
}

test "each marker can be the user's own word, which no rule changes" {
  source = "marker underscore = u\nmarker cap = c\nmarker uppercase = s\nmarker respelled = r\n"
    + "marker numeral = n\nmarker lowercase = l\nmarker variant = v\nword c = sea\n"
  expect lines_for(["ab", "Ab", "AB", "ab_"], source)
    == ["name Ab = c ab", "name AB = s ab", "name ab_ = ab u"]
  expect lines_for(["x", "y", "z"], source + "word y = x\nword z = x")
    == ["name y = r x", "name z = r x v 2"]
  expect lines_for(["a2", "b2", "x", "y"], source + "name x = a 2\nname y = b 2")
    == ["exact 2 = n 2"]
  expect lines_for(["a1", "a2", "x", "y"], source + "name x = a 1\nname y = a 2")
    == ["exact a = l a"]
}

test "the user's word replaces only the marker, and is used though names are spoken with it" {
  expect lines_for(["cap", "Cap", "big", "Big", "bigInt"], "marker cap = big")
    == ["name Cap = big cap", "name Big = big big"]
  expect lines_for(["a", "A", "cap"], "marker cap = cap") == ["name A = cap a"]
  expect lines_for(["a", "A", "b", "B"], "marker cap = big\nname A = big a") == ["name B = big b"]
  expect lines_for(["a", "A", "b", "b_"], "marker cap = underscore")
    == ["name A = underscore a", "name b_ = b underscore"]
}

test "just the override that would create a clash keeps its usual words" {
  expect lines_for(["body", "Body", "url", "Url", "big_body", "cap"], "marker cap = big")
    == ["name Body = capital body", "name Url = big url"]
}

test "two markers can have one word, until that would leave a clash" {
  source = "marker cap = big\nmarker uppercase = big"
  expect lines_for(["url", "Url", "URL", "max", "MAX"], source)
    == ["name Url = big url", "name URL = uppercase url", "name MAX = big max"]
  expect lines_for(["url", "Url", "URL"], "marker cap = uppercase")
    == ["name Url = cap url", "name URL = uppercase url"]
}

test "going back to the usual words leaves no clash" {
  source = "marker cap = big\nmarker uppercase = cap"
  expect lines_for(["url", "Url", "URL", "big_url"], source)
    == ["name Url = cap url", "name URL = uppercase url"]
  expect proposed(["url", "Url", "URL", "big_url"], source).kept
    == Kept { count: 2, reason: :alike("Url", "big_url") }
}

fn sound_alike(one: Str, other: Str, source: Str, adopted: [Text]) -> Bool {
  all = source + adopted.join("\n")
  model.spoken(one, all) == model.spoken(other, all)
}

fn are_harmless(lines: [Text], names: [Text], source: Str) -> Bool {
  model.clashes(names, source + lines.join("\n")).is_empty()
    and not model.choices(lines).any(choice => model.has_new_clash(names, source, choice))
}

test "by the model, any words of the user's do no harm, are all used if they can be, or are told of" (
  chosen: List<model.Rule>,
  seed: u64,
) {
  set_time_limit(120s)
  var rng = random.new(seed)
  parts = ["ab", "Ab", "AB", "c", "C", "_", "_2"]
  names =
    List.filled_by(7, _ => List.filled_by(1 + rng.below(2), _ => parts[rng.below(7)]).join(""))
  source = model.rules_text(chosen.first_items(2))
  usual = lines_for(names.map(name => name[..]), source)

  var marker_lines = "", swaps = Map<Text, Text>()
  usual_words = Markers.choose(NameList.of(names.map(name => name[..])), Rules.parse(source))
  for mark in markers.Mark.all {
    own = ["ab", "c", "c", "cap", "underscore", "big"].get(rng.below(7)) else continue
    marker_lines.add("marker {mark.name} = {own}\n")
    swaps[usual_words.word(mark)] = own
  }

  wanted = usual.map(line => line.words().map(word => "{swaps.get(word) else word}").join(" "))
  Proposed { lines, kept, .. } = proposed(names.map(name => name[..]), marker_lines + source)
  expect are_harmless(lines, names, source)
  expect lines == wanted or not are_harmless(wanted, names, source)
  expect lines.size == usual.size
  for at, line in lines { expect line == wanted[at] or line == usual[at] }

  expect (kept?.count else 0) == lines.count(line => not wanted.has(line))
  reason = kept?.reason else return
  :alike(one, other) = reason else panic("so few names don't make the search give up")
  expect one != other and names.has(one) and names.has(other)
  if sound_alike(one, other, source, []) {
    expect sound_alike(one, other, source, wanted)
  } else {
    expect model.choices(wanted).any(choice => sound_alike(one, other, source, choice))
  }
}
