// Works out the step that each rule adds to a hash, and lists those for short pieces.
import ./name_list { Name, head_of }
import ./pieces { heard, is_regular }
import ./rule_book { RuleBook, Saying }
import ./spoken { Rule, rule_for, rule_for_piece }
import ./steps { Shortcut, Step }
import ./words { is_ascii }

pub fn step_of(book: RuleBook, saying: Saying) -> Step {
  proved require saying.first <= saying.end <= book.said.sound.size
  claim result.stands_for(book.said.sound[saying.first..saying.end])

  var step = Step {}
  for position in saying.first..saying.end {
    invariant step.stands_for(book.said.sound[saying.first..position])

    step = step.then(Step.of_word(book.said.keys[position]))
  }

  step
}

// Such a piece is known by its `Name.head`.
pub spec fn is_short(piece: [u8]) -> Bool {
  0 < piece.size <= 8 and is_ascii(piece) and every at in 1..piece.size { piece[at] != 0 }
}

// Each shortcut has the step for its piece's rule.
pub spec fn are_right(found: [Shortcut], rules: [Rule]) -> Bool {
  every shortcut in found {
    every piece: List<u8> {
      if is_short(piece) and head_of(piece) == shortcut.piece {
        rule_for_piece(rules, piece) is some(said) and shortcut.step.stands_for(said)
      }
    }
  }
}

// Each short piece that has a rule has a shortcut.
pub spec fn are_complete(found: [Shortcut], rules: [Rule]) -> Bool {
  every piece: List<u8> {
    if is_regular(piece) { covers(found, piece, rules) }
  }
}

spec fn covers(found: [Shortcut], piece: [u8], rules: [Rule]) -> Bool {
  if is_short(piece) and rule_for_piece(rules, piece) is not none {
    any shortcut in found { shortcut.piece == head_of(piece) }
  }
}

pub fn all(book: RuleBook) -> List<Shortcut> {
  claim are_right(result, book.listed) and are_complete(result, book.listed)

  var found = List<Shortcut>()
  (exact, any_case) = (book.exact_spellings(), book.word_spellings())
  for position in 0..exact.count() {
    invariant every done in 0..position { covers(found, exact.spelled[done], book.listed) }

    add(edit found, exact.at(position), book)
  }

  for position in 0..any_case.count() {
    invariant every piece: List<u8> {
      if rule_for(book.listed, :exact, piece) is not none { covers(found, piece, book.listed) }
    }

    invariant every done in 0..position {
      every piece: List<u8> {
        if is_regular(piece) and heard(piece) == heard(any_case.spelled[done]) {
          covers(found, piece, book.listed)
        }
      }
    }

    add_each_case(edit found, any_case.at(position), book)
  }

  found
}

fn add_each_case(edit found: List<Shortcut>, written: Name, book: RuleBook) {
  proved require are_right(found, book.listed)
  claim are_right(found, book.listed) and (old found).is_prefix_of(found)
  claim every piece: List<u8> {
    if is_regular(piece) and heard(piece) == heard(written.spelled()) {
      covers(found, piece, book.listed) or rule_for(book.listed, :exact, piece) is not none
    }
  }

  word = pieces.folded(written.text())
  prove every piece: List<u8> {
    if is_short(piece) and heard(piece) == heard(written.spelled()) { is_lowered(piece, word) }
  } by {
    folds_bytewise(piece, word)
  }

  if not (0 < word.size <= 8 and word.bytes.is_ascii()) { return }
  forms = cases_of(word)
  for index, form in forms {
    invariant every done in 0..index {
      covers(found, forms[done], book.listed)
        or rule_for(book.listed, :exact, forms[done]) is not none
    }

    if not book.has_exact(Name.of(form)) { add(edit found, Name.of(form), book) }
  }
}

spec fn is_lowered(piece: [u8], word: [u8]) -> Bool {
  piece.size == word.size and every at, byte in piece { word[at] == byte.lower_ascii() }
}

proof fn folds_bytewise(piece: [u8], word: Str) {
  require is_ascii(piece), heard(piece) == utf8_chars(word)
  claim is_lowered(piece, word)

  small = piece.map(byte => byte.lower_ascii())
  pieces.ascii_is_bytewise(piece)
  pieces.ascii_is_bytewise(small)
  utf8_back(small, word)
}

// Returns the word in small letters, in capitals and capitalized.
fn cases_of(word: Str) -> List<Text> {
  proved require word.size > 0, is_ascii(word)
  claim every piece: List<u8> {
    if is_regular(piece) and is_ascii(piece) and is_lowered(piece, word) {
      any form in result { form.bytes == piece }
    }
  }

  (capitals, capitalized) = (word.upper_ascii(), word[..1].upper_ascii() + word[1..])

  var forms: List<Text> = [word]
  forms.push_unique(capitals)
  forms.push_unique(capitalized)
  forms
}

fn add(edit found: List<Shortcut>, piece: Name, book: RuleBook) {
  proved require are_right(found, book.listed)
  claim are_right(found, book.listed) and (old found).is_prefix_of(found)
  claim covers(found, piece.spelled(), book.listed)

  bytes = piece.bytes()
  if not (0 < bytes.size <= 8 and bytes.is_ascii()) or bytes[1..].has(0) { return }
  saying = book.for_piece(piece, words.key(piece)) else return
  prove every other: List<u8> {
    if is_short(other) and head_of(other) == head_of(bytes) { other == bytes }
  } by {
    known_by_head(other, bytes)
  }

  found.push(Shortcut { piece: piece.head(), step: step_of(book, saying) })
}

proof fn known_by_head(first: [u8], second: [u8]) {
  require is_short(first), is_short(second), head_of(first) == head_of(second)
  claim first == second
}
