test "a word rule ignores capitals, and the other two don't" {
  rules = Rules.parse("word CFG = config\nexact ID = I D\nname iOS = eye oh ess")
  expect ["cfg", "Cfg", "CFG"].all(piece => rules.for_piece(piece) == "config")
  expect rules.for_piece("ID") == "i d" and rules.for_piece("Id") is none
  expect rules.for_name("iOS") == "eye oh ess" and rules.for_name("IOS") is none
  expect rules.for_name("cfg") is none
}

test "an exact rule wins over a word rule, and otherwise the later rule wins" {
  rules = Rules.parse("exact A = one\nexact A = two\nword a = three\nword A = four")
  expect rules.for_piece("A") == "two" and rules.for_piece("a") == "four"
  expect Rules.parse("name a = one\nname a = two").for_name("a") == "two"
}

test "underscores and digits can have rules, and a rule can be silent" {
  rules = Rules.parse("word _ = line\nword 2 = to\nword m =\nword u = UTF8  fileName")
  expect rules.for_piece("_") == "line" and rules.for_piece("2") == "to"
  expect rules.for_piece("m") == ""
  expect rules.for_piece("u") == "utf 8 file name"
}

test "comments, blank lines and what Windows editors add are passed over" {
  rules = Rules.parse("\u{feff}# Mine\r\n\r\n\tword a=b # why\r\n")
  expect rules.for_piece("a") == "b"
}

test "a bad rule is refused, with its line" {
  expect Rules.parse("\nword a b") fails BadRule { line_number: 2, problem: :no_equals_sign }
  expect Rules.parse(each("a = b", "say a = b", "word a b = c", "word = b")) fails BadRule {
    problem: :bad_scope,
    ..,
  }

  expect Rules.parse(each("word fileName = b", "exact a_ = b", "word - = dash")) fails BadRule {
    problem: :not_a_piece,
    ..,
  }

  expect Rules.parse(each("name 1a = b", "name a.b = c")) fails BadRule { problem: :not_a_name, .. }
  expect Rules.parse(each("word a = b_c", "word a = b = c", "word a = it's")) fails BadRule {
    problem: :not_words,
    ..,
  }
}

test "any text is read or refused, without a panic" (written: Text, said: Text) {
  _ = Rules.parse("{each("word", "exact", "name")} {written} = {said}") catch _ { return }
}
