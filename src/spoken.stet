// What a name's spoken form is under a list of rules. Only claims use this, so it's written to be
// read, and not to be fast. `pieces.pieces_from` says where a name breaks.
import ./pieces { heard, pieces_from }

pub type Scope = word | exact | name

// A spoken form is a list of words, and a word is the codes of its characters, without their case.
pub type Sound = List<List<u32>>

pub spec data Rule { scope: Scope, written: List<u8>, words: Sound }

// What the last rule in this scope for this spelling says.
pub spec fn rule_for(rules: [Rule], scope: Scope, written: [u8]) -> Sound? {
  last = try rules.last()
  matches = if scope is :word {
    heard(last.written) == heard(written)
  } else {
    last.written == written
  }

  if last.scope == scope and matches {
    last.words
  } else {
    rule_for(rules[..rules.size - 1], scope, written)
  }
}

pub spec fn rule_for_piece(rules: [Rule], piece: [u8]) -> Sound? {
  rule_for(rules, :exact, piece) else rule_for(rules, :word, piece)
}

pub spec fn piece_sound(piece: [u8], rules: [Rule]) -> Sound {
  rule_for_piece(rules, piece) else if piece == "_".bytes { [] } else { [heard(piece)] }
}

pub spec fn sound(name: [u8], rules: [Rule]) -> Sound {
  opaque

  rule_for(rules, :name, name)
    else pieces_from(name, 0, true).flat_map(piece => piece_sound(piece, rules))
}
