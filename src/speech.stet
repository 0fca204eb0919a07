// How a name is spoken. Its words are streamed as slices of the name or of a rule, so hashing or
// comparing spoken forms never builds them.
import ./pieces { Pieces }
import ./rules { Rules }

// `pending` is what's left to say for the latest piece. A word keeps the case that it's written in.
pub type Words { rules: read Rules, unspoken: Pieces, pending: Str }

pub fn words(name: Str, rules: Rules) -> Words {
  if rules.for_name(name) is some(said) {
    return Words { rules, unspoken: pieces.of(""), pending: said }
  }

  Words { rules, unspoken: pieces.of(name), pending: "" }
}

pub Words is Iterator {
  fn next(edit self) -> Str? {
    while @pending.is_empty() { @pending = for_piece(try @unspoken.next(), @rules) }
    (word, rest) = @pending.cut(' ')
    @pending = rest else ""
    word
  }
}

// Returns the words for one piece, with spaces between them.
pub fn for_piece(piece: Str, rules: Rules) -> Str {
  rules.for_piece(piece) else if piece == "_" { "" } else { piece }
}

pub fn hash(name: Str, rules: Rules) -> u64 {
  claim never allocates

  var state: u64 = 0
  for word in words(name, rules) { state = pieces.hash_word(state, word) }
  state
}

// Returns true if the two names' full spoken forms match.
pub fn sound_alike(first: Str, second: Str, rules: Rules) -> Bool {
  claim never allocates

  var others = words(second, rules)
  for word in words(first, rules) {
    other = others.next() else return false
    if not pieces.is_same_word(word, other) { return false }
  }

  others.next() is none
}

// Builds the spoken form, to show it to the user.
pub fn text(name: Str, rules: Rules) -> Text {
  words(name, rules).map(word => pieces.folded(word)).join(" ")
}
