// The plain version of the whole report, which the program has to match byte for byte.
import unicode
import ../pieces
import ./plain_overrides
import ./plain_places { File, Located }
import ./plain_speech { Rules }

pub fn of(files: [File], rules_text: Str) -> Text {
  rules = Rules.parse(rules_text)
  mentions = plain_places.mentions_in(files)
  names = Set.of(mentions.map(mention => mention.name)).keys()
  found = plain_places.clashes(names, rules)
  clashes = if found.is_empty() { "no clashes" } else { found.size.with_noun("clash", "clashes") }
  var text =
    "Found {clashes} among {names.size.with_noun("name")} in {files.size.with_noun("file")}.\n"
  for index, clash in plain_places.rank(found, mentions, files) {
    text.add(paragraph(index + 1, clash, files, rules))
  }

  lines = plain_overrides.propose(names, found, rules)
  if lines.is_empty() { return text }
  text.add("\n{lines.size.with_noun("override")} would make every name sound different. ")
  text.add("Add {if lines.size == 1 { "it" } else { "them" }} to the end of your rules:\n")
  "{text}{lines.join("\n")}\n"
}

fn paragraph(number: Int, clash: Located, files: [File], rules: Rules) -> Text {
  spoken = plain_speech.text(clash.mentions[0].name, rules)
  sound = if spoken.is_empty() { "are silent" } else { "sound like \"{spoken}\"" }
  home = clash.mentions[0].file
  var text = "\nClash {number}: {clash.mentions.size} names {sound}, "
  if clash.mentions.size > 2 { text.add("with the nearest two ") }
  text.add(match (clash.is_across_files, clash.gap) {
    (false, 0) => "on the same line of {files[home].name}.\n"
    (false, count) => "{count.with_noun("line")} apart in {files[home].name}.\n"
    (true, 0) => "in different files of one folder.\n"
    (true, count) => "in files {count.with_noun("folder")} apart.\n"
  })

  for mention in clash.mentions {
    text.add("{mention.name}, on line {mention.line}")
    if clash.is_across_files or mention.file != home { text.add(" of {files[mention.file].name}") }
    text.add(", is written: {description(mention.name, rules)}.\n")
  }

  text
}

fn description(name: Str, rules: Rules) -> Text {
  has_own_rule = rules.for_name(name) is not none
  pieces.of(name)
    .map(piece => describe_piece(piece, has_own_rule or rules.for_piece(piece) is not none))
    .join(", ")
}

fn describe_piece(piece: Str, has_rule: Bool) -> Text {
  if piece == "_" { return "underscore" }
  word = pieces.folded(piece)
  is_spelled_out =
    has_rule or word == "underscore" or not piece.char_list().all(char => is_usual(char))
  letters = if is_spelled_out {
    piece.char_list().map(char => letter(char)).join(" ")
  } else {
    word
  }

  match pieces.shape(piece) {
    :capitalized => "cap {letters}"
    :all_capitals => "all caps {letters}"
    :small | :digits | :underscore => letters
  }
}

fn is_usual(char: Char) -> Bool {
  char == pieces.fold(char) or char == unicode.upper_char(pieces.fold(char))
}

fn letter(char: Char) -> Text {
  if is_usual(char) { "{pieces.fold(char)}" } else { "{pieces.fold(char)} with code {Int(char)}" }
}
