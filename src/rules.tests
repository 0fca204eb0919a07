pub fn parsed(lines: [Text]) -> List<Written> {
  lines.map(line => read_back(line) else panic("the lines are rules"))
}

fn Rules.piece_text(self, piece: Str) -> Text? {
  @said_by(try @for_piece(Name.of(piece))).join(" ")
}

fn Rules.name_text(self, name: Str) -> Text? { @said_by(try @for_name(Name.of(name))).join(" ") }

test "a word rule ignores capitals, and the other two don't" {
  rules = Rules.parse("word CFG = config\nexact ID = I D\nname iOS = eye oh ess")
  expect ["cfg", "Cfg", "CFG"].all(piece => rules.piece_text(piece) == "config")
  expect rules.piece_text("ID") == "i d" and rules.piece_text("Id") is none
  expect rules.name_text("iOS") == "eye oh ess" and rules.name_text("IOS") is none
  expect rules.name_text("cfg") is none
}

test "an exact rule wins over a word rule, and otherwise the later rule wins" {
  rules = Rules.parse("exact A = one\nexact A = two\nword a = three\nword A = four")
  expect rules.piece_text("A") == "two" and rules.piece_text("a") == "four"
  expect Rules.parse("name a = one\nname a = two").name_text("a") == "two"
}

test "underscores and digits can have rules, and a rule can be silent" {
  rules = Rules.parse("word _ = line\nword 2 = to\nword m =\nword u = UTF8  fileName")
  expect rules.piece_text("_") == "line" and rules.piece_text("2") == "to"
  expect rules.piece_text("m") == ""
  expect rules.piece_text("u") == "utf 8 file name"
}

test "comments, blank lines and what Windows editors add are passed over" {
  rules = Rules.parse("\u{feff}# Mine\r\n\r\n\tword a=b # why\r\n")
  expect rules.piece_text("a") == "b"
}

test "a bad rule is refused, with its line" {
  expect Rules.parse("\nword a b") fails BadRule { line_number: 2, problem: :no_equals_sign }
  expect Rules.parse(each("a = b", "say a = b", "word a b = c", "word = b")) fails BadRule {
    problem: :bad_scope,
    ..,
  }

  expect Rules.parse(each("word fileName = b", "exact a_ = b", "word - = dash")) fails BadRule {
    problem: :not_a_piece,
    ..,
  }

  expect Rules.parse(each("name 1a = b", "name a.b = c")) fails BadRule { problem: :not_a_name, .. }
  expect Rules.parse(each("word a = b_c", "word a = b = c", "word a = it's")) fails BadRule {
    problem: :not_words,
    ..,
  }
}

test "a line reads back only if it's one pronunciation" {
  expect read_back("exact ID = I D # mine")
    == Written { scope: :exact, spelling: "ID", words: ["i", "d"] }
  expect read_back(each("", "# name A = a", "marker cap = big", "name A = a\nb")) is none
}

test "letters with case and without are several pieces in a rule too" {
  mixed = each("api密钥", "Api密钥", "用户id")
  expect Rules.parse("{each("word", "exact")} {mixed} = a") fails BadRule {
    problem: :not_a_piece,
    ..,
  }

  expect Rules.parse("marker cap = {mixed}") fails BadRule { problem: :not_one_word, .. }
  expect Rules.parse("name {mixed} = API密钥").name_text(mixed) == "api 密钥"
}

test "any text is read or refused, without a panic" (written: Text, said: Text) {
  _ = Rules.parse("{each("word", "exact", "name", "marker")} {written} = {said}") catch _ { return }
}

test "no rule is lost as the tables grow" {
  scope = each("word", "exact")
  rules = Rules.parse(List.filled_by(100, n => "{scope} {n} = is {n}\nname n{n} = {n}").join("\n"))
  for n in 0..100 {
    expect rules.piece_text("{n}") == "is {n}" and rules.name_text("n{n}") == "{n}"
  }
}

test "each of the seven markers can have a word" {
  name = each("underscore", "cap", "uppercase", "respelled", "numeral", "lowercase", "variant")
  own = Rules.parse("marker {name} = mine").own_words
  expect own.map((mark, word) => "{mark.name} {word}") == ["{name} mine"]
}

test "a marker's word is one piece in any script, and is kept in small letters" {
  (written, kept) = each(
    ("Big", "big"),
    ("BIG", "big"),
    ("ÉLEVÉ", "élevé"),
    ("e\u{301}", "e\u{301}"),
    ("大", "大"),
    ("बड़ा", "बड़ा"),
  )

  expect Rules.parse("marker cap = {written}").own_words.values() == [kept]
}

test "the later line for a marker wins, and neither is a pronunciation" {
  rules = Rules.parse("\u{feff}marker cap = big\r\n\t marker  cap=tall# why\r\nword tall = high")
  expect rules.own_words.values() == ["tall"]
  expect rules.piece_text("cap") is none and rules.name_text("cap") is none
  expect Rules.parse("word marker = pen").piece_text("marker") == "pen"
}

test "an unknown marker is refused" {
  name = each("", "Cap", "capital", "cap uppercase", "_", "ca")
  expect Rules.parse("\nmarker {name} = big") fails BadRule {
    line_number: 2,
    problem: :not_a_marker,
  }
}

test "a marker needs just one word, even if a later line would replace it" {
  word = each("", "# big", "a b", "bigOne", "BIg", "2", "big2", "٢", "_", "big_", "it's", "a=b")
  expect Rules.parse("marker cap = {word}\nmarker cap = big") fails BadRule {
    line_number: 1,
    problem: :not_one_word,
  }
}

test "any text is a marker's word just if it's letters that make one piece" (chars: List<Char>) {
  word = chars.filter(char => char is not '#' | '\n').map(char => "{char}").join("")
  is_word = pieces.of(word.trim()).count() == 1
    and pieces.kind_at(word.trim(), 0).0 is :capital | :small | :caseless | :accent
  own = Rules.parse("marker cap = {word}").own_words.values() catch _ { [] }
  expect own == if is_word { [pieces.folded(word.trim())] } else { [] }
}
