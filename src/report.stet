// Words the results as plain sentences, to be read aloud.
import ./clashes { Clash }
import ./pieces
import ./rules { Rules }
import ./speech

pub fn summary(clash_count: Size, name_count: Size, file_count: Size) -> Text {
  found = if clash_count == 0 { "no clashes" } else { clash_count.with_noun("clash", "clashes") }
  names = name_count.with_noun("name", "names")
  "Found {found} among {names} in {file_count.with_noun("file", "files")}.\n"
}

pub fn paragraph(number: Int, clash: Clash, rules: Rules) -> Text {
  spoken = speech.text(clash[0], rules)
  sound = if spoken.is_empty() { "are silent" } else { "sound like \"{spoken}\"" }
  var text = "\nClash {number}: {clash.size} names {sound}.\n"
  for name in clash { text.add("{name} is written: {description(name, rules)}.\n") }
  text
}

// The names in a clash sound the same in the report too, so each is described in words that don't.
// A piece that a rule would turn into something else is given letter by letter.
fn description(name: Str, rules: Rules) -> Text {
  has_own_rule = rules.for_name(name) is not none
  pieces.of(name)
    .map(piece => {
      if piece == "_" { return "underscore" }
      word = pieces.folded(piece)
      is_respelled = has_own_rule or rules.for_piece(piece) is not none or word == "underscore"
      letters = if is_respelled { word.char_list().map(char => "{char}").join(" ") } else { word }
      match pieces.shape(piece) {
        :capitalized => "cap {letters}"
        :all_capitals => "all caps {letters}"
        :small | :digits | :underscore => letters
      }
    })
    .join(", ")
}
