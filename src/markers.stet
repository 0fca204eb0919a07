// The words that overrides add to a name's sound, such as "cap" in "user cap name".
//
// An override only ever inserts markers, and no scanned name is spoken with one. Taking the markers
// out of a name's new sound gives back its old one, so two names that sound alike afterward already
// did before. That's why no choice of overrides can create a clash.
import parallel
import ./key_filter { KeyFilter }
import ./name_list { Name, NameList }
import ./pieces
import ./rules { Rules }
import ./speech
import ./words

// The choices are in order of preference.
pub table Mark | choices: Str {
  underscore   | "underscore underline underbar lowline"
  capitalized  | "cap capital capitalized"
  all_capitals | "uppercase shouted shouting"
  respelled    | "respelled alias nickname"
  digits       | "numeral figures"
  small        | "lowercase whispered"
  // This one ends a name's sound, and the number after it counts as part of the marker.
  variant      | "variant variation"
}

pub type Markers { words: List<Text> }

// A core listens to this many names at once.
const chunk_size = 8192

pub fn Markers.choose(names: NameList, rules: Rules) -> Markers {
  var choices = KeyFilter.new()
  for mark in Mark.all {
    for choice in mark.choices.words() { choices.add(words.key(Name.of(choice))) }
  }

  chunks = parallel.filled_by(names.count().ceil_div(chunk_size), chunk => {
    start = chunk * chunk_size
    possible_markers(names, start, min(start + chunk_size, names.count()), rules, choices)
  })

  var heard = Set<Text>()
  for chunk in chunks { heard.add_all(chunk) }
  Markers { words: Mark.all.map(mark => unheard_word(mark.choices, heard)) }
}

// Of the words that these names are spoken with, returns any that a marker could be, and a few
// more.
simd fn possible_markers(
  names: NameList,
  start: Size,
  end: Size,
  rules: Rules,
  choices: KeyFilter,
) -> Set<Text> {
  var heard = Set<Text>()
  for position in start..end {
    for word in speech.words_of(names.at(position), rules) {
      if choices.may_have(word.key) or could_be_made_up(word.name) {
        _ = heard.add(pieces.folded(word.name.text()))
      }
    }
  }

  heard
}

// A made-up word is long, and ends in "ish".
inline fn could_be_made_up(word: Name) -> Bool {
  word.size > 8 and (word.run_on[word.size - 1] is 'h' | 'H' or word.run_on[word.size - 1] >= 128)
}

// If every choice is taken, it makes a word up from the last one.
fn unheard_word(choices: Str, heard: Set<Text>) -> Text {
  claim not heard.has(result)

  var word = ""
  for choice in choices.words() {
    word = "{choice}"
    if not heard.has(word) { return word }
  }

  while heard.has(word) { word.add("ish") }
  word
}

pub fn Markers.word(self, mark: Mark) -> Str { @words[Int(mark)] }

// The marks that say how a piece is written: one, and perhaps `respelled` after it.
pub data Marks { first: Mark, then_respelled: Bool = false }

pub fn marks(piece: Name, rules: Rules) -> Marks {
  has_rule = rules.for_piece(piece) is not none
  match pieces.shape(piece.text()) {
    :underscore => Marks { first: :underscore }
    :capitalized => Marks { first: :capitalized, then_respelled: has_rule }
    :all_capitals => Marks { first: :all_capitals, then_respelled: has_rule }
    :digits => Marks { first: if has_rule { :respelled } else { :digits } }
    :small => Marks { first: if has_rule { :respelled } else { :small } }
  }
}

// Returns true if the piece is spoken just as it's written.
pub fn is_plain(piece: Str, rules: Rules) -> Bool {
  marks(Name.of(piece), rules).first is :digits | :small
}

// Returns how the name's pieces are spoken, with markers before those that `is_marked` picks.
pub fn Markers.speak(self, name: Str, rules: Rules, is_marked: fn(Str) -> Bool) -> Text {
  var said = List<Text>()
  for piece in pieces.of(name) {
    if is_marked(piece) {
      own = marks(Name.of(piece), rules)
      said.push(@word(own.first))
      if own.then_respelled { said.push(@word(:respelled)) }
    }

    for word in speech.for_piece(piece, rules).words() { said.push(pieces.folded(word)) }
  }

  said.join(" ")
}
