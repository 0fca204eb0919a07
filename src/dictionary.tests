import ./plain/plain_speech
import ./plain/samples

fn entries(names: [Str], source: Str) -> List<Text> {
  (list, rules) = (NameList.of(names), Rules.parse(source))
  changed_names(list, rules).map(name => "{name}: {words_for(name, rules).join(" ")}")
}

test "a name gets an entry just if the rules change its sound" {
  source = "word api = A P I\nword size = Size\nword tmp =\nname iOS = eye oh ess\nname a_b = a b"
  expect entries(["tmp", "size", "api", "a_b", "_", "ApiKey"], source)
    == ["ApiKey: a p i key", "api: a p i", "tmp: "]
  expect entries(["aB"], "word a =\nword b = a b") == []
  expect entries(["ab"], "word ab = a b") == ["ab: a b"]
}

test "entries are in the order of their characters' codes" {
  expect entries(["\u{10428}2", "\u{ff41}2", "é2", "z2", "_2", "Z2"], "word 2 =")
    == ["Z2: z", "_2: ", "z2: z", "é2: é", "\u{ff41}2: \u{ff41}", "\u{10428}2: \u{10428}"]
}

test "the entries agree with plain speech" (
  generated: List<samples.Parts>,
  chosen: List<samples.Rule>,
) {
  names = Set.of(generated.map(parts => samples.spelled(parts))).keys()
  source = samples.rules_text(chosen)
  (mine, no_rules) = (plain_speech.Rules.parse(source), plain_speech.Rules.parse(""))
  expected = names.sorted()
    .filter(name => plain_speech.text(name, mine) != plain_speech.text(name, no_rules))
    .map(name => "{name}: {plain_speech.text(name, mine)}")
  expect entries(names.map(name => name[..]), source) == expected
}

fn order_of(names: [Str], source: Str) -> List<Text> {
  make(NameList.of(names), Rules.parse(source)).map(entry => entry.name)
}

test "an entry comes after those for its words, but not for its own name or another spelling" {
  source = "word api = a p i\nword i = eye\nword zip = zip file\nname P = pea"
  expect order_of(["zip", "api", "i", "p", "Api"], source) == ["i", "Api", "api", "zip"]
  expect order_of(["A", "P"], "name A = p\nname P = pea") == ["A", "P"]
}

test "names that are spoken with each other have no order" {
  source = "word left = not right\nword right = not left\nword back = left turn"
  expect order_of(["back", "left", "right"], source) fails NoOrder { circle: ["left", "right"] }
  expect order_of(["back", "left", "Right"], source) == ["left", "Right", "back"]
}
