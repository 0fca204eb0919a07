// The hash that spoken forms are streamed into. It's a polynomial, so all of a rule's words can be
// added in one step, and a table can say what step a piece takes, with no branch on its rules.
import ./flat_table { mix }

// A step multiplies the hash by `scale`, and then adds `sum`.
pub data Step { scale: u64 = 1, sum: u64 = 0 }

// Returns the step for the word that has this `words.key`.
pub inline fn Step.of_word(key: u64) -> Step {
  Step { scale: 0xd134_2543_de82_ef95, sum: mix(0, key) }
}

pub inline fn Step.apply(self, hash: u64) -> u64 { hash *% @scale +% @sum }

pub fn Step.then(self, next: Step) -> Step {
  Step { scale: @scale *% next.scale, sum: next.apply(@sum) }
}

// A piece of up to eight bytes that has a rule, as its `Name.head`, which is never 0.
pub data Shortcut { piece: u64, step: Step }

// Each piece has one place. That has the position of a shortcut, or `shared` if several would be
// there. The shortcut at 0 is for no piece.
pub type StepTable { places: List<u32>, shortcuts: List<Shortcut> } where places.size > 0

const shared = u32.max_value()

// With this many places for each shortcut, few are shared.
const spread = 16

// The pieces have to be different.
pub fn StepTable.of(take shortcuts: List<Shortcut>) -> StepTable {
  shortcuts.insert(0, Shortcut { piece: 0, step: Step {} })
  var table = StepTable {
    places: List.filled(1 << (spread * shortcuts.size).bit_width(), 0),
    shortcuts,
  }

  for position in 1..table.shortcuts.size {
    edit place = table.places[table.place_of(table.shortcuts[position].piece)]
    place = if place == 0 { u32(position) } else { shared }
  }

  table
}

inline fn StepTable.place_of(self, piece: u64) -> Size {
  Int((piece *% 0x9e37_79b9_7f4a_7c15).mul_high(u64(@places.size)))
}

// Returns the piece's shortcut, or `plain` if it has none. Returns none if the table can't tell.
pub inline fn StepTable.get(self, piece: u64, plain: Step) -> Step? {
  position = @places[@place_of(piece)]
  if position == shared { return none }
  shortcut = @shortcuts[position]
  chosen = 0 -% u64(shortcut.piece == piece)
  Step {
    scale: plain.scale ^ ((plain.scale ^ shortcut.step.scale) & chosen),
    sum: plain.sum ^ ((plain.sum ^ shortcut.step.sum) & chosen),
  }
}
