// Breaks a name into the pieces that a screen reader takes one at a time. `parseHTTP_2go` has the
// pieces parse, HTTP, _, 2 and go.
import masks
import unicode
import ./name_list { Name }

part proofs/pieces

// A `caseless` letter is one such as 密. An `accent` is a character of its own, and may be a vowel
// sign. It counts as a small letter, except that it also joins caseless ones.
pub type CharKind = capital | small | caseless | accent | digit | underscore | other

// This accent is heard, and so written in overrides, as the small letter ι. It has to break as that
// does, or they'd read back as other words.
const iota_below = '\u{345}'

const ascii_kinds: List<CharKind> = List.filled_by(128, code => ascii_kind(u8(code)))

fn ascii_kind(byte: u8) -> CharKind {
  match byte {
    'A'..='Z' => :capital
    'a'..='z' => :small
    '0'..='9' => :digit
    '_' => :underscore
    else => :other
  }
}

fn kind_of(char: Char) -> CharKind {
  match unicode.category(char) {
    :uppercase_letter | :titlecase_letter if unicode.lower_char(char) != char => :capital
    :uppercase_letter | :titlecase_letter | :lowercase_letter => :small
    :other_letter | :modifier_letter => if unicode.is_lower(char) { :small } else { :caseless }
    :nonspacing_mark | :spacing_mark => if char == iota_below { :small } else { :accent }
    :decimal_number => :digit
    else => :other
  }
}

// This is for claims, which can't rely on the library's calls returning.
fn kind_of_first(text: [u8], at: Size) -> CharKind? { kind_of((try text.decode_char(at)).0) }

// The kind of the character that starts at `at`. The end of the text counts as `other`.
pub spec fn kind(text: [u8], at: Int) -> CharKind {
  if not 0 <= at < text.size { return :other }
  match text[at] {
    'A'..='Z' => :capital
    'a'..='z' => :small
    '0'..='9' => :digit
    '_' => :underscore
    else => if text[at] < 128 { :other } else { kind_beyond_ascii(text, at) }
  }
}

spec fn kind_beyond_ascii(text: [u8], at: Int) -> CharKind {
  opaque

  claim result is not :underscore

  if not 0 <= at < text.size <= 1 << 48 { return :other }
  match kind_of_first(text, at) {
    some(:capital) => :capital
    some(:small) => :small
    some(:caseless) => :caseless
    some(:accent) => :accent
    some(:digit) => :digit
    else => :other
  }
}

// Where the character that starts at `at` ends.
spec fn char_end(text: [u8], at: Int) -> Int {
  if 0 <= at < text.size { min(at + utf8_width(text[at]), text.size) } else { at }
}

// Whether a piece ends between two characters. `next` is the kind of the one after them.
spec fn is_break(before: CharKind, after: CharKind, next: CharKind) -> Bool {
  match (before, after) {
    (:capital | :small | :accent, :small | :accent) => false
    (:caseless | :accent, :caseless | :accent) | (:digit, :digit) => false
    (:capital, :capital) => next is :small | :accent
    else => true
  }
}

// Where the piece that has the character at `at` ends.
pub spec fn piece_end(name: [u8], at: Int) -> Int {
  require 0 <= at < name.size
  decreases name.size - at
  claim at < result <= name.size

  next = char_end(name, at)
  ends = is_break(kind(name, at), kind(name, next), kind(name, char_end(name, next)))
  if ends { next } else { piece_end(name, next) }
}

// A name's pieces, from the one that starts at `at` on.
pub spec fn pieces_from(name: [u8], at: Int, with_underscores: Bool) -> [[u8]] {
  decreases name.size - at

  if not 0 <= at < name.size { return [] }
  end = piece_end(name, at)
  rest = pieces_from(name, end, with_underscores)
  if with_underscores or name[at] != '_' { [name[at..end]] + rest } else { rest }
}

// A piece in ASCII is in small letters, in capitals or capitalized, and a zero byte is a piece by
// itself.
pub spec fn is_regular(piece: [u8]) -> Bool {
  piece.size > 0
    and if every byte in piece { byte < 128 } {
      (every at in 1..piece.size { piece[at] != 0 })
        and ((every at in 1..piece.size { piece[at] is not 'A'..='Z' })
          or every byte in piece { byte is not 'a'..='z' })
    }
}

// Returns the kind of the character that starts at `at`, and where it ends. The end of the text
// counts as `other`.
pub inline fn kind_at(text: Str, at: Int) -> (CharKind, Int) {
  claim result.0 == kind(text, at) and result.1 == char_end(text, at)

  byte = text.get(at) else return (:other, at)
  if byte < 128 { return (ascii_kinds[byte], at + 1) }
  (char, size) = text.bytes.decode_char(at) else panic("`at` is where a character starts")
  (kind_of(char), at + size)
}

// Returns where the run of letters, digits and underscores that starts at `from` ends.
pub fn name_end(text: Str, from: Int) -> Int {
  var at = from
  loop {
    (found, next) = kind_at(text, at)
    if found is :other { return at }
    at = next
  }
}

// Returns true if the text is letters, digits and underscores, and doesn't start with a digit.
pub fn is_name(text: Str) -> Bool {
  not text.is_empty() and kind_at(text, 0).0 is not :digit and name_end(text, 0) == text.size
}

// The next piece starts at `at`.
pub type Pieces { name: Str, at: Size } where at <= name.size

pub fn of(name: Str) -> Pieces {
  claim result.remaining() == pieces_from(name, 0, true)

  Pieces { name, at: 0 }
}

pub spec fn Pieces.remaining(self) -> [[u8]] { pieces_from(@name, @at, true) }

pub Pieces is Iterator {
  fn next(edit self) -> Str? {
    claim @name == old @name
    claim if result is some(piece) {
      old @at < @name.size and @at == piece_end(@name, old @at) and piece == @name[old @at..@at]
    } else {
      @at == old @at == @name.size
    }

    if @at == @name.size { return none }
    start = replace(edit @at, end_of_piece(@name, @at))
    @name[start..@at]
  }
}

fn end_of_piece(name: Str, start: Size) -> Size {
  proved require start < name.size
  claim result == piece_end(name, start)

  (first, second) = kind_at(name, start)
  match first {
    :small | :caseless | :accent | :digit => run_end(name, start, first)
    :capital => {
      (after, _) = kind_at(name, second)
      if after is :small | :accent {
        run_end(name, second, after)
      } else {
        capitals_end(name, start, second)
      }
    }
    :underscore | :other => second
  }
}

inline fn run_end(name: Str, from: Int, first: CharKind) -> Int {
  proved require kind(name, from) == first and first is :small | :caseless | :accent | :digit
  claim result == piece_end(name, from)

  var at = from, last = first
  loop {
    invariant last is :small | :caseless | :accent | :digit
    invariant piece_end(name, from)
      == if runs_on(last, kind(name, at)) { piece_end(name, at) } else { at }

    (found, next) = kind_at(name, at)
    if not runs_on(last, found) { return at }
    (at, last) = (next, found)
  }
}

inline fn runs_on(before: CharKind, after: CharKind) -> Bool {
  before == after
    or (before, after) is (:accent, :small | :caseless) | (:small | :caseless, :accent)
}

// A run of capitals leaves its last one to the small letters after it, as in HTTPServer.
fn capitals_end(name: Str, start: Int, second: Int) -> Int {
  proved require kind(name, start) is :capital, second == char_end(name, start)
  proved require kind(name, second) is not :small | :accent
  claim result == piece_end(name, start)

  var at = second
  spec var last = start
  loop {
    invariant kind(name, last) is :capital and at == char_end(name, last)
    invariant kind(name, at) is not :small | :accent
      and piece_end(name, last) == piece_end(name, start)

    (found, next) = kind_at(name, at)
    if found is not :capital or kind_at(name, next).0 is :small | :accent { return at }
    spec last = at
    at = next
  }
}

// The same pieces as `of` gives. If the name is short and in ASCII, they're all found at once, and
// `starts` and `ends` have a bit for each one from `passed` on. Otherwise they come from `slow`.
pub type Split {
  name: Name,
  starts: u64,
  ends: u64,
  slow: Pieces,
  with_underscores: Bool,
  passed: ProofOnly<Size>,
}
  claim if @slow.name.is_empty() {
    are_marked(@name.spelled(), @passed, @with_underscores, @starts, @ends)
  } else {
    @starts == 0 and @slow.name == @name.spelled() and @passed == @slow.at
  }

// The pieces that are still to come.
pub spec fn Split.remaining(self) -> [[u8]] {
  pieces_from(@name.spelled(), @passed, @with_underscores)
}

pub inline fn split(name: Name, with_underscores: Bool = true) -> Split {
  claim result.remaining() == pieces_from(name.spelled(), 0, with_underscores)

  passed: ProofOnly<Size> = proof_only(0)
  if name.size < 64 and name.run_on.size >= 64 {
    bytes = name.run_on[..64]
    own = (u64(1) << name.size) - 1
    capitals = masks.bitmask_x64(k => bytes[k] -% 'A' < 26) & own
    smalls = masks.bitmask_x64(k => bytes[k] -% 'a' < 26) & own
    digits = masks.bitmask_x64(k => bytes[k] -% '0' < 10) & own
    underscores = masks.bitmask_x64(k => bytes[k] == '_') & own
    if capitals | smalls | digits | underscores == own {
      spec all = name.spelled()

      proof masks_mark_pieces(
        all,
        Kinds { own, capitals, smalls, digits, underscores },
        with_underscores,
      )
      (starts, ends) = Kinds { own, capitals, smalls, digits, underscores }.edges(with_underscores)
      return Split {
        name,
        starts,
        ends,
        slow: Pieces { name: "", at: 0 },
        with_underscores,
        passed,
      }
    }
  }

  Split {
    name,
    starts: 0,
    ends: 0,
    slow: Pieces { name: name.text(), at: 0 },
    with_underscores,
    passed,
  }
}

// These have a bit for each of a name's bytes, and for those of each kind.
data Kinds { own: u64, capitals: u64, smalls: u64, digits: u64, underscores: u64 }

// Returns where the pieces start, and where they end.
inline fn Kinds.edges(self, with_underscores: Bool) -> (u64, u64) {
  breaks = 1
    | (@own +% 1)
    | @underscores
    | (@underscores <<% 1)
    | (@digits ^ (@digits <<% 1))
    | (@capitals & ((@smalls <<% 1) | (@smalls >> 1)))
  kept = if with_underscores { @own } else { @own & ~@underscores }
  (breaks & kept, breaks & (kept <<% 1))
}

pub Split is Iterator {
  inline fn next(edit self) -> Name? {
    claim if result is some(piece) {
      (old self).remaining() == [piece.spelled()] + @remaining() and is_utf8(piece.spelled())
    } else {
      (old self).remaining().size == 0 and @remaining().size == 0
    }

    spec all = @name.spelled()
    proof if @slow.name.is_empty() {
      first_marked(all, @passed, @with_underscores, @starts, @ends)
    }

    if @starts != 0 {
      end = masks.first_set_bit(@ends)
      piece = @name.part(masks.first_set_bit(@starts), end)
      @starts = masks.clear_first_set_bit(@starts)
      @ends = masks.clear_first_set_bit(@ends)
      @passed = proof_only(end)
      return piece
    }

    while @slow.at < @slow.name.size {
      invariant @slow.name == (old self).slow.name and @starts == 0 and @ends == old @ends
      invariant if @slow.name.is_empty() { @passed == old @passed } else { @passed == @slow.at }
      invariant pieces_from(all, @passed, @with_underscores) == (old self).remaining()

      start = @slow.at
      _ = @slow.next()
      @passed = proof_only(@slow.at)
      if @with_underscores or @slow.name[start] != '_' { return @name.part(start, @slow.at) }
    }

    none
  }
}

pub type Shape = underscore | capitalized | all_capitals | digits | small

// A single capital counts as capitalized.
pub fn shape(piece: Str) -> Shape {
  (first, second) = kind_at(piece, 0)
  match first {
    :capital => if kind_at(piece, second).0 is :capital { :all_capitals } else { :capitalized }
    :small | :caseless | :accent => :small
    :digit => :digits
    :underscore => :underscore
    :other => panic("the piece comes from a name")
  }
}

// Returns the character as it's heard, which is without its case.
pub inline fn fold(char: Char) -> Char {
  claim Int(result) == heard_code(Int(char))

  if Int(char) < 128 { char.lower_ascii() } else { unicode.lower_char(unicode.fold_char(char)) }
}

pub spec fn heard_code(code: Int) -> u32 {
  claim 0 <= result < 0x11_0000

  if 'A' <= code <= 'Z' { return u32(code + 32) }
  if 0 <= code < 128 { return u32(code) }
  if not 0 <= code < 0x11_0000 { return 0 }
  small_form(u32(code)) else 0
}

// This is for claims, which can't rely on the library's calls returning.
fn small_form(code: u32) -> u32? {
  u32(Int(unicode.lower_char(unicode.fold_char(try Char.of(code)))))
}

// What's heard of a word is its characters without their case.
pub spec fn heard(word: [u8]) -> [u32] { utf8_chars(word).map(code => heard_code(code)) }

pub fn folded(piece: Str) -> Text {
  claim utf8_chars(result) == heard(piece)

  var text = ""
  add_folded(edit text, piece)
  text
}

pub inline fn add_folded(edit text: Text, piece: Str) {
  claim utf8_chars(text) == utf8_chars(old text) + heard(piece)

  if piece.bytes.is_ascii() {
    start = text.size
    text.add(piece)
    text.lower_from(start)
    prove text.bytes == (old text).bytes + text.bytes[start..]
    proof ascii_is_bytewise(piece)
    proof ascii_is_bytewise(text.bytes[start..])
  } else {
    for char in piece.chars {
      invariant utf8_chars(text) + heard(_rest) == utf8_chars(old text) + heard(piece)

      small = fold(char)
      proof utf8_push(text, Int(small))
      text.push_char(small)
    }
  }
}
