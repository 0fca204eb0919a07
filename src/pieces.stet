// Breaks a name into the pieces that a screen reader takes one at a time. `parseHTTP_2go` has the
// pieces parse, HTTP, _, 2 and go.
import unicode
import ./flat_table { mix }

// A letter that has no case counts as small, and so does an accent that's a character of its own.
pub type CharKind = capital | small | digit | underscore | other

const ascii_kinds: List<CharKind> = List.filled_by(128, code => kind_of(Char(u8(code))))

fn kind_of(char: Char) -> CharKind {
  if char == '_' { return :underscore }
  if unicode.is_digit(char) { return :digit }
  if unicode.is_letter(char) {
    return if unicode.lower_char(char) == char { :small } else { :capital }
  }

  if unicode.category(char) is :nonspacing_mark | :spacing_mark { :small } else { :other }
}

// Returns the kind of the character that starts at `at`, and where it ends. The end of the text
// counts as `other`.
pub inline fn kind_at(text: Str, at: Int) -> (CharKind, Int) {
  byte = text.get(at) else return (:other, at)
  if byte < 128 { return (ascii_kinds[byte], at + 1) }
  (char, size) = text.bytes.decode_char(at) else panic("`at` is where a character starts")
  (kind_of(char), at + size)
}

// Returns where the run of letters, digits and underscores that starts at `from` ends.
pub fn name_end(text: Str, from: Int) -> Int {
  var at = from
  loop {
    (kind, next) = kind_at(text, at)
    if kind is :other { return at }
    at = next
  }
}

// Returns true if the text is letters, digits and underscores, and doesn't start with a digit.
pub fn is_name(text: Str) -> Bool {
  not text.is_empty() and kind_at(text, 0).0 is not :digit and name_end(text, 0) == text.size
}

pub type Pieces { rest: Str }

pub fn of(name: Str) -> Pieces { Pieces { rest: name } }

pub Pieces is Iterator {
  fn next(edit self) -> Str? {
    if @rest.is_empty() { return none }
    end = first_piece_end(@rest)
    piece = @rest[..end]
    @rest = @rest[end..]
    piece
  }
}

fn first_piece_end(name: Str) -> Int {
  (kind, second) = kind_at(name, 0)
  match kind {
    :small | :digit => run_end(name, second, kind)
    :capital if kind_at(name, second).0 is :small => run_end(name, second, :small)
    :capital => capitals_end(name, second)
    :underscore | :other => second
  }
}

inline fn run_end(name: Str, from: Int, wanted: CharKind) -> Int {
  var at = from
  loop {
    (kind, next) = kind_at(name, at)
    if kind != wanted { return at }
    at = next
  }
}

// A run of capitals leaves its last one to the small letters after it, as in HTTPServer.
fn capitals_end(name: Str, from: Int) -> Int {
  var at = from
  loop {
    (kind, next) = kind_at(name, at)
    if kind is not :capital or kind_at(name, next).0 is :small { return at }
    at = next
  }
}

pub type Shape = underscore | capitalized | all_capitals | digits | small

// A single capital counts as capitalized.
pub fn shape(piece: Str) -> Shape {
  (kind, second) = kind_at(piece, 0)
  match kind {
    :capital => if kind_at(piece, second).0 is :capital { :all_capitals } else { :capitalized }
    :small => :small
    :digit => :digits
    :underscore => :underscore
    :other => panic("the piece comes from a name")
  }
}

// Returns the character as it's heard, which is without its case.
pub inline fn fold(char: Char) -> Char {
  if Int(char) < 128 { char.lower_ascii() } else { unicode.lower_char(unicode.fold_char(char)) }
}

pub fn folded(piece: Str) -> Text {
  var text = ""
  for char in piece.chars { text.push_char(fold(char)) }
  text
}

// Returns true if the two differ at most in case.
pub fn is_same_word(first: Str, second: Str) -> Bool {
  var rest = second
  for char in first.chars {
    other = rest.next_char() else return false
    if fold(char) != fold(other) { return false }
  }

  rest.is_empty()
}

// Adds a word to a running hash, without its case.
pub fn hash_word(hash: u64, word: Str) -> u64 {
  var state = hash
  for char in word.chars { state = mix(state, u64(Int(fold(char)))) }
  mix(state, ' ')
}
