// The hash that spoken forms are streamed into. It's a polynomial, so all of a rule's words can be
// added in one step, and a table can say what step a piece takes, with no branch on its rules.
import ./flat_table { mix }
import ./spoken { Sound }
import ./words { key_of }

// A step multiplies the hash by `scale`, and then adds `sum`.
pub data Step { scale: u64 = 1, sum: u64 = 0 }

// Returns the step for the word that has this `words.key`.
pub inline fn Step.of_word(key: u64) -> Step {
  Step { scale: 0xd134_2543_de82_ef95, sum: mix(0, key) }
}

pub inline fn Step.apply(self, hash: u64) -> u64 { hash *% @scale +% @sum }

// The hash after a spoken form has been added to it, a word at a time.
pub spec fn hash_after(sound: Sound, start: u64) -> u64 {
  last = sound.last() else return start
  Step.of_word(key_of(last)).apply(hash_after(sound[..sound.size - 1], start))
}

pub proof fn hashed_in_turn(first: Sound, second: Sound, start: u64) {
  claim hash_after(first + second, start) == hash_after(second, hash_after(first, start))

  if second.size > 0 { hashed_in_turn(first, second[..second.size - 1], start) }
}

pub spec fn Step.stands_for(self, sound: Sound) -> Bool {
  every start: u64 { @apply(start) == hash_after(sound, start) }
}

pub fn Step.then(self, next: Step) -> Step {
  claim every start: u64 { result.apply(start) == next.apply(@apply(start)) }

  Step { scale: @scale *% next.scale, sum: next.apply(@sum) }
}

// A piece of up to eight bytes that has a rule, as its `Name.head`.
pub data Shortcut { piece: u64, step: Step }

// Each piece has one place. That has the position of a shortcut, or `shared` if several would be
// there. The shortcut at 0 is for no piece.
pub type StepTable { places: List<u32>, pub readonly shortcuts: List<Shortcut> }
  where places.size > 0
  claim @shortcuts.size > 0 and @shortcuts[0].piece == no_piece
  claim every position in 1..@shortcuts.size {
    is_placed(@places, @shortcuts[position].piece, position)
  }

spec fn is_placed(places: [u32], piece: u64, position: Int) -> Bool {
  0 < places.size <= 1 << 48
    and places.get(place_of(piece, places.size)) is some(place)
    and (place == position or place == shared)
}

// No UTF-8 text has these bytes.
const no_piece = u64.max_value()

const shared = u32.max_value()

// With this many places for each shortcut, few are shared.
const spread = 16

pub fn StepTable.of(take shortcuts: List<Shortcut>) -> StepTable {
  claim result.shortcuts[1..] == shortcuts

  shortcuts.insert(0, Shortcut { piece: no_piece, step: Step {} })
  var places = List<u32>.filled(1 << (spread * shortcuts.size).bit_width(), 0)
  for position in 1..shortcuts.size {
    edit place = places[place_of(shortcuts[position].piece, places.size)]
    place = if place == 0 { u32(position) } else { shared }
  }

  StepTable { places, shortcuts }
}

inline fn place_of(piece: u64, place_count: Size) -> Size {
  Int((piece *% 0x9e37_79b9_7f4a_7c15).mul_high(u64(place_count)))
}

// Returns the piece's shortcut, or `plain` if it has none. Returns none if the table can't tell.
pub inline fn StepTable.get(self, piece: u64, plain: Step) -> Step? {
  claim if result is some(step) and piece != u64.max_value() {
    @shortcuts[1..].has(Shortcut { piece, step })
      or (step == plain and every shortcut in @shortcuts[1..] { shortcut.piece != piece })
  }

  position = @places[place_of(piece, @places.size)]
  if position == shared { return none }
  shortcut = @shortcuts[position]
  is_own = shortcut.piece == piece
  Step {
    scale: chosen(is_own, shortcut.step.scale, plain.scale),
    sum: chosen(is_own, shortcut.step.sum, plain.sum),
  }
}

// It has no branch, which couldn't be predicted.
inline fn chosen(is_first: Bool, first: u64, second: u64) -> u64 {
  claim result == if is_first { first } else { second }

  second ^ ((second ^ first) & (0 -% u64(is_first)))
}
