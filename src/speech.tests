import ./model
import ./name_list { NameList }
import ./plain/plain_speech
import ./plain/samples

// Names are put in a list, as they are in a run, which lets them take the fast paths.
fn spoken(name: Str, rules: Rules) -> Text {
  list = NameList.of([name])
  pushed = words_of(list.at(0), rules).map(word => pieces.folded(word.name.text()))
  expect words_of(list.at(0), rules).all(word => word.key == words.key(word.name))

  // The hash is of those same words, however it was worked out.
  var state: u64 = 1
  for word in pushed { state = Step.of_word(words.key(Name.of(word))).apply(state) }
  expect hash(list.at(0), rules) == finish(state)
  pushed.join(" ")
}

fn hashed(name: Str, rules: Rules) -> u32 { hash(NameList.of([name]).at(0), rules) }

fn are_alike(first: Str, second: Str, rules: Rules) -> Bool {
  list = NameList.of([first, second])
  sound_alike(list.at(0), list.at(1), rules)
}

test "capitals and underscores aren't heard" {
  rules = Rules.parse("")
  name = each("userName", "UserName", "USER_NAME", "_user__name_")
  expect spoken(name, rules) == "user name"
  expect are_alike(name, "user_name", rules) and hashed(name, rules) == hashed("user_name", rules)
}

test "the whole form has to match, word for word" {
  rules = Rules.parse("")
  expect not are_alike("now_here", "no_where", rules)
  expect not are_alike("now_here", "nowhere", rules)
  expect not are_alike("user", "user_name", rules) and not are_alike("user_name", "user", rules)
  expect not are_alike("v1_2", "v12", rules)
}

test "a rule's words match the same words in a name" {
  rules = Rules.parse("word filename = file name\nword m =\nname fn2 = file name")
  name = each("FILENAME", "m_fileName", "fn2")
  expect are_alike(name, "file_name", rules) and hashed(name, rules) == hashed("file_name", rules)
}

test "rules aren't applied to what a rule says" {
  expect spoken("a_b", Rules.parse("word a = b\nword b = a")) == "b a"
}

test "speech agrees with the model" (
  first: model.Name,
  second: model.Name,
  chosen: List<model.Rule>,
) {
  source = model.rules_text(chosen)
  rules = Rules.parse(source)
  (one, other) = (model.spelled(first), model.spelled(second))
  is_alike = model.spoken(one, source) == model.spoken(other, source)
  expect spoken(one, rules) == model.spoken(one, source)
  expect are_alike(one, other, rules) == is_alike
  if is_alike { expect hashed(one, rules) == hashed(other, rules) }
}

test "speech agrees with the plain version, for long names and other scripts too" (
  generated: [samples.Parts; 6],
  chosen: List<samples.Rule>,
) {
  source = samples.rules_text(chosen)
  (rules, plain_rules) = (Rules.parse(source), plain_speech.Rules.parse(source))
  names = generated.map(parts => samples.spelled(parts))
  for one in names {
    expected = plain_speech.text(one, plain_rules)
    expect spoken(one, rules) == expected and hash(Name.of(one), rules) == hashed(one, rules)
    for other in names {
      is_alike = plain_speech.text(other, plain_rules) == expected
      expect are_alike(one, other, rules) == is_alike
      if is_alike { expect hashed(one, rules) == hashed(other, rules) }
    }
  }
}
