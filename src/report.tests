import ./model

test "a description says what the name's sound leaves out" {
  rules = Rules.parse("word cfg = config\nname iOS = apple")
  expect description("userName", rules) == "user, cap name"
  expect description("_MAX_x2", rules) == "underscore, all caps max, underscore, x, 2"
  expect description("CfgPath", rules) == "cap c f g, cap path"
  expect description("iOS", rules) == "i, all caps o s"
}

test "different spellings have different descriptions" (
  generated: List<model.Name>,
  chosen: List<model.Rule>,
) {
  rules = Rules.parse(model.rules_text(chosen))
  names = Set.of(generated.map(name => model.spelled(name)) + ["_", "underscore"])
  heard = Set.of(names.map(name => description(name, rules).lower_ascii()))
  expect heard.size == names.size
}

test "names with no words are called silent" {
  expect paragraph(1, ["_", "__"], Rules.parse("")).contains("2 names are silent")
}
