// The words that overrides add to a name's sound, such as "cap" in "user cap name".
//
// An override only ever inserts markers, and no scanned name is spoken with one. Taking the markers
// out of a name's new sound gives back its old one, so two names that sound alike afterward already
// did before. That's why no choice of overrides can create a clash.
import ./name_list { Name, NameList }
import ./pieces
import ./rules { Rules }
import ./speech

// The choices are in order of preference.
pub table Mark | choices: Str {
  underscore   | "underscore underline underbar lowline"
  capitalized  | "cap capital capitalized"
  all_capitals | "uppercase shouted shouting"
  respelled    | "respelled alias nickname"
  digits       | "numeral figures"
  small        | "lowercase whispered"
  // This one ends a name's sound, and the number after it counts as part of the marker.
  variant      | "variant variation"
}

pub type Markers { words: List<Text> }

pub fn Markers.choose(names: NameList, rules: Rules) -> Markers {
  var heard = Set<Text>()
  for position in 0..names.count() {
    speech.each_word(names.at(position), rules, (word, _) => {
      _ = heard.add(pieces.folded(word.text()))
    })
  }

  Markers { words: Mark.all.map(mark => unheard_word(mark.choices, heard)) }
}

// If every choice is taken, it makes a word up from the last one.
fn unheard_word(choices: Str, heard: Set<Text>) -> Text {
  claim not heard.has(result)

  var word = ""
  for choice in choices.words() {
    word = "{choice}"
    if not heard.has(word) { return word }
  }

  while heard.has(word) { word.add("ish") }
  word
}

pub fn Markers.word(self, mark: Mark) -> Str { @words[Int(mark)] }

// The marks that say how a piece is written: one, and perhaps `respelled` after it.
pub data Marks { first: Mark, then_respelled: Bool = false }

pub fn marks(piece: Name, rules: Rules) -> Marks {
  has_rule = rules.for_piece(piece) is not none
  match pieces.shape(piece.text()) {
    :underscore => Marks { first: :underscore }
    :capitalized => Marks { first: :capitalized, then_respelled: has_rule }
    :all_capitals => Marks { first: :all_capitals, then_respelled: has_rule }
    :digits => Marks { first: if has_rule { :respelled } else { :digits } }
    :small => Marks { first: if has_rule { :respelled } else { :small } }
  }
}

// Returns true if the piece is spoken just as it's written.
pub fn is_plain(piece: Str, rules: Rules) -> Bool {
  marks(Name.of(piece), rules).first is :digits | :small
}

// Returns how the name's pieces are spoken, with markers before those that `is_marked` picks.
pub fn Markers.speak(self, name: Str, rules: Rules, is_marked: fn(Str) -> Bool) -> Text {
  var words = List<Text>()
  for piece in pieces.of(name) {
    if is_marked(piece) {
      own = marks(Name.of(piece), rules)
      words.push(@word(own.first))
      if own.then_respelled { words.push(@word(:respelled)) }
    }

    for word in speech.for_piece(piece, rules).words() { words.push(pieces.folded(word)) }
  }

  words.join(" ")
}
