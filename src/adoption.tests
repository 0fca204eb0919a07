import ./rules { parsed, read_back }

fn are_accepted(lines: [Text]) -> Bool {
  rules = Rules.parse("word cfg = config file\nname iOS = apple")
  are_safe(parsed(lines), rules, Markers.choose(NameList.of(["a", "A", "cap"]), rules))
}

test "the check refuses overrides that leave a clash, make one, or can't be read" {
  names = NameList.of(["a", "A", "b"])
  rules = Rules.parse("word c = d # with no newline")
  expect leave_no_clash(parsed(["name A = cap a"]), names, rules)
  expect not leave_no_clash([], names, rules)
  expect not leave_no_clash(parsed(["name A = b"]), names, rules)
  expect read_back("name A") is none
}

test "overrides that only add markers are accepted" {
  expect are_accepted([
    "exact _ = underscore",
    "exact Cfg = capital respelled config file",
    "name a_cfg = a underscore respelled config file",
    "name iOS = respelled apple variant 2",
  ])
}

test "an override that adds another word, or drops or moves one, is refused" {
  line: Text = each(
    "name A = b",
    "name A = cap a",
    "name A = capital",
    "name A = a a",
    "name A = variant 2",
    "name iOS = i uppercase os",
    "exact cfg = file config",
    "exact A = a variant 2",
    "word a = capital a",
  )

  expect not are_accepted(["name B = capital b", line])
}

test "overrides that are harmless together are refused if one alone would create a clash" {
  lines: List<Text> = ["name A = b", "name b = lowercase b"]
  (names, rules) = (NameList.of(["a", "A", "b"]), Rules.parse(""))
  expect leave_no_clash(parsed(lines), names, rules)
  expect not are_safe(parsed(lines), rules, Markers.choose(names, rules))
}
