fn fully_marked(name: Str, others: [Str], source: Str = "") -> Text {
  rules = Rules.parse(source)
  Markers.choose(NameList.of(others), rules).speak(name, rules, _ => true).join(" ")
}

test "markers say how each piece is written" {
  expect fully_marked("getURL_2Go", []) == "lowercase get uppercase url underscore numeral 2 cap go"
  expect fully_marked("cfgCfg", [], "word cfg = config") == "respelled config cap respelled config"
}

test "a word that some name is spoken with isn't used as a marker" {
  expect fully_marked("A", ["bottleCap"]) == "capital a"
  expect fully_marked("A", ["hat"], "word hat = cap") == "capital a"
  expect fully_marked("A", ["hat"], "name hat = CAP capital") == "capitalized a"
  expect fully_marked("A", ["cap_capital_capitalized", "capitalizedish"]) == "capitalizedishish a"
}

test "no two marks can have the same word, and each word is one piece" {
  choices = Mark.all.flat_map(mark => mark.choices.words().list())
  expect Set.of(choices).size == choices.size
  expect choices.all(
    word => word.bytes.all(byte => byte is 'a'..='z') and not word.ends_with("ish")
  )
}

test "every choice is noticed, and so is a word that's made up from one" {
  mark = each(Mark.all)
  var taken = mark.choices.words().map(word => word.upper_ascii())
  last = taken[taken.size - 1]
  taken.push("{last}ISH")
  chosen = Markers.choose(NameList.of(taken.map(word => word[..])), Rules.parse(""))
  expect chosen.word(mark) == "{last.lower_ascii()}ishish"
}

test "a word is noticed in any chunk of the names" {
  var names = List.filled(2 * chunk_size + 1, "a")
  names[each(0, chunk_size - 1, chunk_size, 2 * chunk_size)] = "cap"
  expect fully_marked("A", names.map(name => name[..])) == "capital a"
}
