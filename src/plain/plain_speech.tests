// Plain speech, for names in any script. It builds each spoken form, a character at a time.
import ../pieces

pub type Rules { said: Map<(Text, Text), Text> }

// The rules have to be valid.
pub fn Rules.parse(text: Str) -> Rules {
  var said = Map<(Text, Text), Text>()
  for line in text.lines() {
    (left, some(right)) = line.cut('#').0.cut('=') else continue
    [scope, written] = left.words().list() else panic("the rule is valid")
    words = right.words().list().flat_map(part => pieces.of(part).map(word => pieces.folded(word)))
    said[(scope, if scope == "word" { pieces.folded(written) } else { written })] = words.join(" ")
  }

  Rules { said }
}

fn Rules.get(self, scope: Str, written: Str) -> Text? { copy try @said.get((scope, written)) }

pub fn Rules.for_name(self, name: Str) -> Text? { @get("name", name) }

pub fn Rules.for_piece(self, piece: Str) -> Text? {
  @get("exact", piece) else @get("word", pieces.folded(piece))
}

pub fn Rules.for_marker(self, name: Str) -> Text? { @get("marker", name) }

pub fn piece_words(piece: Str, rules: Rules) -> List<Text> {
  said = rules.for_piece(piece) else pieces.folded(piece).replace("_", "")
  said.words().map(word => "{word}")
}

pub fn text(name: Str, rules: Rules) -> Text {
  rules.for_name(name)
    else pieces.of(name).list().flat_map(piece => piece_words(piece, rules)).join(" ")
}
