// Words the results as plain sentences, to be read aloud.
import printf
import unicode
import ./name_list { Name, NameList }
import ./nearness { Located }
import ./pieces
import ./rules { Rules }
import ./speech

pub fn summary(clash_count: Size, name_count: Size, file_count: Size) -> Text {
  found = if clash_count == 0 { "no clashes" } else { clash_count.with_noun("clash", "clashes") }
  names = name_count.with_noun("name", "names")
  "Found {found} among {names} in {file_count.with_noun("file", "files")}.\n"
}

pub fn paragraph(
  number: Int,
  clash: Located,
  names: NameList,
  file_names: [Str],
  rules: Rules,
) -> Text {
  spoken = speech.text(names.at(clash.mentions[0].spelling), rules)
  sound = if spoken.is_empty() { "are silent" } else { "sound like \"{spoken}\"" }
  home = clash.mentions[0].place.file
  var text = "\nClash {number}: {clash.mentions.size} names {sound}, "
  text.add("{nearness(clash, printable(file_names[home]))}.\n")
  for mention in clash.mentions {
    (name, place) = (names.text_at(mention.spelling), mention.place)
    is_home = clash.distance is :lines(_) and place.file == home
    file = if is_home { "" } else { " of {printable(file_names[place.file])}" }
    text.add("{name}, on line {place.line}{file}, ")
    text.add("is written: {description(name, rules)}.\n")
  }

  text
}

pub fn advice(overrides: [Text]) -> Text {
  if overrides.is_empty() { return "" }
  count = overrides.size.with_noun("override")
  them = if overrides.size == 1 { "it" } else { "them" }
  "\n{count} would make every name sound different. Add {them} to the end of your rules:\n"
    + "{overrides.join("\n")}\n"
}

// It starts with a comment, which is harmless even after a last rule that has no newline.
pub fn overrides_alone(overrides: [Text]) -> Text {
  if overrides.is_empty() { return "" }
  "# Overrides proposed by soundalike.\n{overrides.join("\n")}\n"
}

fn nearness(clash: Located, file_name: Str) -> Text {
  subject = if clash.mentions.size > 2 { "with the nearest two " } else { "" }
  subject + match clash.distance {
    :lines(0) => "on the same line of {file_name}"
    :lines(count) => "{count.with_noun("line")} apart in {file_name}"
    :folders(0) => "in different files of one folder"
    :folders(count) => "in files {count.with_noun("folder")} apart"
  }
}

// A file's name could otherwise add lines to the report, or send commands to the terminal.
fn printable(file_name: Str) -> Text { printf.replace_control_chars(file_name) }

// The names in a clash sound the same in the report too, so each is described in words that don't.
fn description(name: Str, rules: Rules) -> Text {
  has_own_rule = rules.for_name(Name.of(name)) is not none
  pieces.of(name)
    .map(
      piece => describe_piece(piece, has_own_rule or rules.for_piece(Name.of(piece)) is not none)
    )
    .join(", ")
}

// A piece that a rule would turn into something else is given letter by letter.
fn describe_piece(piece: Str, has_rule: Bool) -> Text {
  if piece == "_" { return "underscore" }
  word = pieces.folded(piece)
  is_spelled_out =
    has_rule or word == "underscore" or not piece.char_list().all(char => is_usual(char))
  letters = if is_spelled_out {
    piece.char_list().map(char => letter(char)).join(" ")
  } else {
    word
  }

  match pieces.shape(piece) {
    :capitalized => "cap {letters}"
    :all_capitals => "all caps {letters}"
    :small | :digits | :underscore => letters
  }
}

// Some letters have a third form, as the micro sign is of the Greek mu. Only its code sets it
// apart.
fn is_usual(char: Char) -> Bool {
  char == pieces.fold(char) or char == unicode.upper_char(pieces.fold(char))
}

fn letter(char: Char) -> Text {
  if is_usual(char) { "{pieces.fold(char)}" } else { "{pieces.fold(char)} with code {Int(char)}" }
}
