// The words that overrides add to a name's sound, such as "cap" in "user cap name".
import parallel
import ./key_filter { KeyFilter }
import ./name_list { Name, NameList }
import ./pieces { heard }
import ./rules { Rules }
import ./speech
import ./spoken { Sound }
import ./words { key_of }

// A marker line names a mark just as it's named here. The choices for its usual word are in order
// of preference.
pub table Mark | choices: Str {
  underscore   | "underscore underline underbar lowline"
  cap          | "cap capital capitalized"
  uppercase    | "uppercase shouted shouting"
  respelled    | "respelled alias nickname"
  numeral      | "numeral figures"
  lowercase    | "lowercase whispered"
  // This one ends a name's sound, and the number after it counts as part of the marker.
  variant      | "variant variation"
}

// The usual word for each mark.
pub type Markers { words: List<Text> }

// A core listens to this many names at once.
const chunk_size = 8192

// Each marker as it's heard.
pub spec fn Markers.heard(self) -> Sound { @words.map(word => heard(word)) }

// Whether a spoken form has none of these words.
pub spec fn lacks(form: Sound, markers: Sound) -> Bool {
  every word in form { not markers.has(word) }
}

pub fn Markers.choose(names: NameList, rules: Rules) -> Markers {
  spec forms = speech.forms(names, rules)
  claim every form in forms { lacks(form, result.heard()) }

  choices = Mark.all.map(mark => mark.choices.words().map(choice => "{choice}"))
  filter = filter_for(choices)
  chunks = parallel.filled_by(names.count().ceil_div(chunk_size), chunk => {
    start = chunk * chunk_size
    possible_markers(names, start, min(start + chunk_size, names.count()), rules, filter)
  })

  var taken = Set<Text>()
  for index, chunk in chunks {
    invariant every position in 0..min(index * chunk_size, forms.size) {
      is_noted(forms[position], filter, taken)
    }

    prove every position in index * chunk_size..min((index + 1) * chunk_size, forms.size) {
      is_noted(forms[position], filter, chunk)
    }

    taken.add_all(chunk)
  }

  var chosen = List<Text>()
  for own in choices {
    invariant every word in chosen {
      is_possible(heard(word), filter) and not is_taken(heard(word), taken)
    }

    chosen.push(unheard_word(own, taken, proof_only(filter)))
  }

  Markers { words: chosen }
}

fn filter_for(choices: [List<Text>]) -> KeyFilter {
  claim every own in choices { passes(own, result) }

  var filter = KeyFilter.new()
  for index, own in choices {
    for at, choice in own {
      invariant passes(own[..at], filter)
        and every done in 0..index { passes(choices[done], filter) }

      filter.add(words.key(Name.of(choice)))
    }
  }

  filter
}

spec fn passes(choices: [Text], filter: KeyFilter) -> Bool {
  every choice in choices { filter.may_have(key_of(heard(choice))) }
}

// A marker is one of the choices, or else it's made up. Then it's long, and ends in "ish".
spec fn is_possible(word: [u32], filter: KeyFilter) -> Bool {
  filter.may_have(key_of(word)) or (word.size > 8 and word[word.size - 1] == 'h')
}

spec fn is_taken(word: [u32], taken: Set<Text>) -> Bool {
  any text in taken { utf8_chars(text) == word }
}

spec fn is_noted(form: Sound, filter: KeyFilter, taken: Set<Text>) -> Bool {
  every word in form {
    if is_possible(word, filter) { is_taken(word, taken) }
  }
}

// Of the words that these names are spoken with, returns any that a marker could be, and a few
// more.
simd fn possible_markers(
  names: NameList,
  start: Size,
  end: Size,
  rules: Rules,
  filter: KeyFilter,
) -> Set<Text> {
  spec forms = speech.forms(names, rules)
  proved require end <= forms.size
  claim every position in start..end { is_noted(forms[position], filter, result) }

  var taken = Set<Text>()
  for position in start..end {
    invariant every done in start..position { is_noted(forms[done], filter, taken) }

    spec var said: Sound = []
    for word in speech.words_of(names.at(position), rules) {
      invariant every done in start..position { is_noted(forms[done], filter, taken) }
      invariant said + _rest.remaining() == forms[position] and is_noted(said, filter, taken)

      spec said = said + [heard(word.name.spelled())]
      if filter.may_have(word.key) or could_be_made_up(word.name) {
        _ = taken.add(pieces.folded(word.name.text()))
      }
    }
  }

  taken
}

inline fn could_be_made_up(word: Name) -> Bool {
  spec codes = heard(word.spelled())
  proved require is_utf8(word.spelled())
  claim if codes.size > 8 and codes[codes.size - 1] == 'h' { result }

  proof last_heard(word.spelled())
  word.size > 8 and (word.run_on[word.size - 1] is 'h' | 'H' or word.run_on[word.size - 1] >= 128)
}

proof fn last_heard(word: [u8]) {
  require is_utf8(word)
  claim heard(word).size == word.char_count() and heard(word).size <= word.size
  claim if word.last() is some(last) and last < 128 {
    heard(word).last() == u32(last.lower_ascii())
  }

  utf8_chars_size(word)
  if word.last() is some(last) and last < 128 { utf8_chars_cut(word, word.size - 1) }
}

// If every choice is taken, it makes a word up from the last one.
fn unheard_word(choices: [Text], taken: Set<Text>, filter: ProofOnly<KeyFilter>) -> Text {
  proved require passes(choices, filter)
  claim is_possible(heard(result), filter) and not is_taken(heard(result), taken)

  for choice in choices {
    if is_free(choice, taken) { return choice }
  }

  var word = choices[choices.size - 1]
  loop {
    word.add("ish")
    proof last_heard(word)
    if word.char_count() > 8 and is_free(word, taken) { return word }
  }
}

fn is_free(word: Str, taken: Set<Text>) -> Bool {
  claim result == not is_taken(heard(word), taken)

  folded = pieces.folded(word)
  prove every text in taken { (utf8_chars(text) == heard(word)) == (text == folded) } by {
    utf8_back(text, folded)
  }

  not taken.has(folded)
}

pub fn Markers.word(self, mark: Mark) -> Str {
  claim @heard().has(heard(result))

  @words[Int(mark)]
}

pub fn Markers.has(self, word: Name) -> Bool {
  claim result == @heard().has(heard(word.spelled()))

  for marker in @words {
    if words.are_same(Name.of(marker), word) { return true }
  }

  false
}

// Returns the user's own word if this is a marker that has one, and otherwise the same word.
pub fn Markers.reworded(self, word: Str, rules: Rules) -> Text {
  for mark, own in rules.own_words {
    if word == @word(mark) { return own }
  }

  word
}

// The marks that say how a piece is written: one, and perhaps `respelled` after it.
pub data Marks { first: Mark, then_respelled: Bool = false }

pub fn marks(piece: Name, rules: Rules) -> Marks {
  has_rule = rules.for_piece(piece) is not none
  match pieces.shape(piece.text()) {
    :underscore => Marks { first: :underscore }
    :capitalized => Marks { first: :cap, then_respelled: has_rule }
    :all_capitals => Marks { first: :uppercase, then_respelled: has_rule }
    :digits => Marks { first: if has_rule { :respelled } else { :numeral } }
    :small => Marks { first: if has_rule { :respelled } else { :lowercase } }
  }
}

// Returns true if the piece is spoken just as it's written.
pub fn is_plain(piece: Str, rules: Rules) -> Bool {
  marks(Name.of(piece), rules).first is :numeral | :lowercase
}

// Returns the words for the name's pieces, with markers before those that `is_marked` picks.
pub fn Markers.speak(self, name: Str, rules: Rules, is_marked: fn(Str) -> Bool) -> List<Text> {
  var said = List<Text>()
  for piece in pieces.of(name) {
    if is_marked(piece) {
      own = marks(Name.of(piece), rules)
      said.push(@word(own.first))
      if own.then_respelled { said.push(@word(:respelled)) }
    }

    for word in speech.piece_words(Name.of(piece), rules) { said.push(pieces.folded(word.text())) }
  }

  said
}
