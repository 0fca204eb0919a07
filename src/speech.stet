// How a name is spoken. Its words are streamed as slices of the name or of a rule, so hashing or
// comparing spoken forms never builds them.
import ./flat_table { mix }
import ./name_list { Name, NameList, head_of }
import ./pieces { Split, heard, pieces_from }
import ./rule_book { Saying }
import ./rules { Rules }
import ./shortcuts { step_of }
import ./spoken { Rule, Sound, piece_sound, rule_for_piece, sound }
import ./steps { Step, hash_after }
import ./words { key_of }

const silence = Saying { first: 0, end: 0 }

// A word keeps the case that it's written in. `key` is its `words.key`.
pub data Word { name: Name, key: u64 }

// A name's words. `pending` is what's left to say for the latest rule.
pub type Words { rules: read Rules, unspoken: Split, pending: Saying }
  claim @pending.first <= @pending.end <= @rules.book.said.sound.size

pub spec fn Words.remaining(self) -> Sound {
  @rules.book.said.sound[@pending.first..@pending.end]
    + said_for(@unspoken.remaining(), @rules.listed())
}

// The words for these pieces, if any underscore among them has a rule.
spec fn said_for(parts: [[u8]], rules: [Rule]) -> Sound {
  first = parts.first() else return []
  said_for_one(first, rules) + said_for(parts[1..], rules)
}

spec fn said_for_one(piece: [u8], rules: [Rule]) -> Sound {
  rule_for_piece(rules, piece) else [heard(piece)]
}

proof fn first_piece_first(parts: [[u8]], rules: [Rule], start: u64) {
  about hash_after(said_for(parts, rules), start)
  claim parts.size == 0
    or hash_after(said_for(parts, rules), start)
      == hash_after(said_for(parts[1..], rules), hash_after(said_for_one(parts[0], rules), start))

  if parts.size > 0 {
    steps.hashed_in_turn(said_for_one(parts[0], rules), said_for(parts[1..], rules), start)
  }
}

// Underscores are only skipped if they're silent.
proof fn skipping_changes_nothing(name: [u8], at: Int, rules: Rules) {
  claim said_for(pieces_from(name, at, rules.is_underscore_heard), rules.listed())
    == pieces_from(name, at, true).flat_map(piece => piece_sound(piece, rules.listed()))
  decreases name.size - at

  if 0 <= at < name.size {
    end = pieces.piece_end(name, at)
    skipping_changes_nothing(name, end, rules)
  }
}

pub inline fn words_of(name: Name, rules: Rules) -> Words {
  claim result.remaining() == sound(name.spelled(), rules.listed())

  if rules.for_name(name) is some(pending) {
    return Words { rules, unspoken: pieces.split(name.part(0, 0)), pending }
  }

  proof skipping_changes_nothing(name.spelled(), 0, rules)
  unspoken = pieces.split(name, rules.is_underscore_heard)
  Words { rules, unspoken, pending: silence }
}

pub Words is Iterator {
  inline fn next(edit self) -> Word? {
    claim if result is some(word) {
      (old self).remaining() == [heard(word.name.spelled())] + @remaining()
        and is_utf8(word.name.spelled())
        and word.key == key_of(heard(word.name.spelled()))
    } else {
      (old self).remaining().size == 0 and @remaining().size == 0
    }

    while @pending.first == @pending.end {
      invariant @pending.first <= @pending.end <= @rules.book.said.sound.size
      invariant @remaining() == (old self).remaining()

      piece = try @unspoken.next()
      key = words.key(piece)
      @pending = @rules.book.for_piece(piece, key) else return Word { name: piece, key }
    }

    position = replace(edit @pending.first, @pending.first + 1)
    Word { name: @rules.book.said.list.at(position), key: @rules.book.said.keys[position] }
  }
}

pub fn name_words(name: Name, rules: Rules) -> List<Name> {
  claim result.map(word => heard(word.spelled())) == sound(name.spelled(), rules.listed())

  var said = List<Name>()
  for word in words_of(name, rules) { said.push(word.name) }

  said
}

// Returns what's said in place of a piece, or none if it's said as it's written. A rule wins, and
// otherwise an underscore is silent.
inline fn replacement(piece: Name, rules: Rules) -> Saying? {
  rules.for_piece(piece) else if piece.bytes() == "_".bytes { silence } else { none }
}

pub fn piece_words(piece: Name, rules: Rules) -> List<Name> {
  claim result.map(word => heard(word.spelled())) == piece_sound(piece.spelled(), rules.listed())

  saying = replacement(piece, rules) else return [piece]
  List.filled_by(saying.end - saying.first, k => rules.book.said.list.at(saying.first + k))
}

// Counts the `piece_words` without listing them.
pub fn word_count(piece: Name, rules: Rules) -> Size {
  saying = replacement(piece, rules) else return 1
  saying.end - saying.first
}

// Names that sound alike get one hash, since it depends only on the spoken form.
pub spec fn hash_of(form: Sound) -> u32 {
  opaque

  finish(hash_after(form, 1))
}

pub inline fn hash(name: Name, rules: Rules) -> u32 {
  claim result == hash_of(sound(name.spelled(), rules.listed()))
  claim never allocates

  spec whole = sound(name.spelled(), rules.listed())
  if rules.for_name(name) is some(saying) { return finish(step_of(rules.book, saying).apply(1)) }
  proof skipping_changes_nothing(name.spelled(), 0, rules)
  proof pieces.pieces_are_regular(name.spelled(), 0, rules.is_underscore_heard)
  var state: u64 = 1
  for piece in pieces.split(name, rules.is_underscore_heard) {
    invariant hash_after(said_for(_rest.remaining(), rules.listed()), state) == hash_after(whole, 1)
    invariant every each in _rest.remaining() { pieces.is_regular(each) }

    state = (quick_step(piece, rules) else step_by_search(piece, rules)).apply(state)
  }

  finish(state)
}

inline fn quick_step(piece: Name, rules: Rules) -> Step? {
  proved require pieces.is_regular(piece.spelled())
  claim if result is some(step) {
    step.stands_for(said_for_one(piece.spelled(), rules.listed()))
  }

  key = try words.short_form(piece)
  prove byte_of(head_of(piece.spelled()), 0) < 128
  rules.steps.get(piece.head(), Step.of_word(key))
}

fn step_by_search(piece: Name, rules: Rules) -> Step {
  claim result.stands_for(said_for_one(piece.spelled(), rules.listed()))

  key = words.key(piece)
  if rules.book.for_piece(piece, key) is some(saying) {
    step_of(rules.book, saying)
  } else {
    Step.of_word(key)
  }
}

inline fn finish(state: u64) -> u32 { u32.wrap(mix(0, state)) }

// Returns true if the two names' full spoken forms match.
pub simd fn sound_alike(first: Name, second: Name, rules: Rules) -> Bool {
  spec is_match = sound(first.spelled(), rules.listed()) == sound(second.spelled(), rules.listed())
  claim result == is_match
  claim never allocates

  var others = words_of(second, rules)
  for word in words_of(first, rules) {
    invariant is_match == (_rest.remaining() == others.remaining())

    other = others.next() else return false
    if not words.are_same(word.name, other.name) { return false }
  }

  others.next() is none
}

// Each name's spoken form.
pub spec fn forms(names: NameList, rules: Rules) -> [Sound] {
  claim result.size == names.spelled.size
  claim every position, name in names.spelled { result[position] == sound(name, rules.listed()) }

  names.spelled.map(name => sound(name, rules.listed()))
}
