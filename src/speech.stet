// How a name is spoken. Its words are streamed as slices of the name or of a rule, so hashing or
// comparing spoken forms never builds them.
import ./flat_table { mix }
import ./name_list { Name }
import ./pieces { Split }
import ./rules { Rules, step_of }
import ./rule_book { Saying }
import ./steps { Step }
import ./words

// Calls `visit` with each word and its `words.key`. A word keeps the case that it's written in.
pub inline fn each_word(name: Name, rules: Rules, visit: fn(Name, u64)) {
  if rules.for_name(name) is some(saying) { return each_said(saying, rules, visit) }
  for piece in pieces.split(name, rules.is_underscore_heard) {
    key = words.key(piece)
    if rules.book.for_piece(piece, key) is some(saying) {
      each_said(saying, rules, visit)
    } else {
      visit(piece, key)
    }
  }
}

inline fn each_said(saying: Saying, rules: Rules, visit: fn(Name, u64)) {
  for position in saying.first..saying.end {
    visit(rules.book.said.list.at(position), rules.book.said.keys[position])
  }
}

// The same words, for a caller that has to ask for one at a time. `pending` is what's left to say
// for the latest rule.
type Words { rules: read Rules, unspoken: Split, pending: Saying }

inline fn words_of(name: Name, rules: Rules) -> Words {
  if rules.for_name(name) is some(pending) {
    return Words { rules, unspoken: pieces.split(name.part(0, 0)), pending }
  }

  unspoken = pieces.split(name, rules.is_underscore_heard)
  Words { rules, unspoken, pending: Saying { first: 0, end: 0 } }
}

Words is Iterator {
  inline fn next(edit self) -> Name? {
    while @pending.first == @pending.end {
      piece = try @unspoken.next()
      @pending = @rules.for_piece(piece) else return piece
    }

    @pending.first += 1
    @rules.book.said.list.at(@pending.first - 1)
  }
}

// Returns the words for one piece, with spaces between them.
pub fn for_piece(piece: Str, rules: Rules) -> Text {
  if rules.for_piece(Name.of(piece)) is some(saying) { return rules.text_of(saying) }
  if piece == "_" { "" } else { piece }
}

pub fn word_count(piece: Name, rules: Rules) -> Size {
  if rules.for_piece(piece) is some(saying) { return saying.end - saying.first }
  Int(piece.bytes() != "_".bytes)
}

pub inline fn hash(name: Name, rules: Rules) -> u32 {
  claim never allocates

  if rules.for_name(name) is some(saying) { return finish(step_of(rules.book, saying).apply(1)) }
  var state: u64 = 1
  for piece in pieces.split(name, rules.is_underscore_heard) {
    state = (quick_step(piece, rules) else step_by_search(piece, rules)).apply(state)
  }

  finish(state)
}

inline fn quick_step(piece: Name, rules: Rules) -> Step? {
  key = try words.short_form(piece)
  rules.steps.get(piece.head(), Step.of_word(key))
}

fn step_by_search(piece: Name, rules: Rules) -> Step {
  key = words.key(piece)
  if rules.book.for_piece(piece, key) is some(saying) {
    step_of(rules.book, saying)
  } else {
    Step.of_word(key)
  }
}

inline fn finish(state: u64) -> u32 { u32.wrap(mix(0, state)) }

// Returns true if the two names' full spoken forms match.
pub simd fn sound_alike(first: Name, second: Name, rules: Rules) -> Bool {
  claim never allocates

  var others = words_of(second, rules)
  for word in words_of(first, rules) {
    other = others.next() else return false
    if not words.are_same(word, other) { return false }
  }

  others.next() is none
}
