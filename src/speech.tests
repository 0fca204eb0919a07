import ./model

test "capitals and underscores aren't heard" {
  rules = Rules.parse("")
  name = each("userName", "UserName", "USER_NAME", "_user__name_")
  expect text(name, rules) == "user name"
  expect sound_alike(name, "user_name", rules) and hash(name, rules) == hash("user_name", rules)
}

test "the whole form has to match, word for word" {
  rules = Rules.parse("")
  expect not sound_alike("now_here", "no_where", rules)
  expect not sound_alike("now_here", "nowhere", rules)
  expect not sound_alike("user", "user_name", rules) and not sound_alike("user_name", "user", rules)
  expect not sound_alike("v1_2", "v12", rules)
}

test "a rule's words match the same words in a name" {
  rules = Rules.parse("word filename = file name\nword m =\nname fn2 = file name")
  name = each("FILENAME", "m_fileName", "fn2")
  expect sound_alike(name, "file_name", rules) and hash(name, rules) == hash("file_name", rules)
}

test "rules aren't applied to what a rule says" {
  expect text("a_b", Rules.parse("word a = b\nword b = a")) == "b a"
}

test "it agrees with the model" (first: model.Name, second: model.Name, chosen: List<model.Rule>) {
  source = model.rules_text(chosen)
  rules = Rules.parse(source)
  (one, other) = (model.spelled(first), model.spelled(second))
  is_alike = model.spoken(one, source) == model.spoken(other, source)
  expect text(one, rules) == model.spoken(one, source)
  expect sound_alike(one, other, rules) == is_alike
  if is_alike { expect hash(one, rules) == hash(other, rules) }
}
