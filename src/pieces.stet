// Breaks a name into the pieces that a screen reader takes one at a time. `parseHTTP_2go` has the
// pieces parse, HTTP, _, 2 and go.
import masks
import unicode
import ./name_list { Name }

// A letter that has no case counts as small, and so does an accent that's a character of its own.
pub type CharKind = capital | small | digit | underscore | other

const ascii_kinds: List<CharKind> = List.filled_by(128, code => kind_of(Char(u8(code))))

fn kind_of(char: Char) -> CharKind {
  if char == '_' { return :underscore }
  if unicode.is_digit(char) { return :digit }
  if unicode.is_letter(char) {
    return if unicode.lower_char(char) == char { :small } else { :capital }
  }

  if unicode.category(char) is :nonspacing_mark | :spacing_mark { :small } else { :other }
}

// Returns the kind of the character that starts at `at`, and where it ends. The end of the text
// counts as `other`.
pub inline fn kind_at(text: Str, at: Int) -> (CharKind, Int) {
  byte = text.get(at) else return (:other, at)
  if byte < 128 { return (ascii_kinds[byte], at + 1) }
  (char, size) = text.bytes.decode_char(at) else panic("`at` is where a character starts")
  (kind_of(char), at + size)
}

// Returns where the run of letters, digits and underscores that starts at `from` ends.
pub fn name_end(text: Str, from: Int) -> Int {
  var at = from
  loop {
    (kind, next) = kind_at(text, at)
    if kind is :other { return at }
    at = next
  }
}

// Returns true if the text is letters, digits and underscores, and doesn't start with a digit.
pub fn is_name(text: Str) -> Bool {
  not text.is_empty() and kind_at(text, 0).0 is not :digit and name_end(text, 0) == text.size
}

pub type Pieces { rest: Str }

pub fn of(name: Str) -> Pieces { Pieces { rest: name } }

pub Pieces is Iterator {
  fn next(edit self) -> Str? {
    if @rest.is_empty() { return none }
    end = first_piece_end(@rest)
    piece = @rest[..end]
    @rest = @rest[end..]
    piece
  }
}

fn first_piece_end(name: Str) -> Int {
  (kind, second) = kind_at(name, 0)
  match kind {
    :small | :digit => run_end(name, second, kind)
    :capital if kind_at(name, second).0 is :small => run_end(name, second, :small)
    :capital => capitals_end(name, second)
    :underscore | :other => second
  }
}

inline fn run_end(name: Str, from: Int, wanted: CharKind) -> Int {
  var at = from
  loop {
    (kind, next) = kind_at(name, at)
    if kind != wanted { return at }
    at = next
  }
}

// A run of capitals leaves its last one to the small letters after it, as in HTTPServer.
fn capitals_end(name: Str, from: Int) -> Int {
  var at = from
  loop {
    (kind, next) = kind_at(name, at)
    if kind is not :capital or kind_at(name, next).0 is :small { return at }
    at = next
  }
}

// The same pieces as `of` gives. If the name is short and in ASCII, they're all found at once, and
// `starts` and `ends` have a bit for each. Otherwise they come from `slow`.
pub type Split { name: Name, starts: u64, ends: u64, slow: Pieces, with_underscores: Bool }

pub inline fn split(name: Name, with_underscores: Bool = true) -> Split {
  if name.size < 64 and name.run_on.size >= 64 {
    bytes = name.run_on[..64]
    own = (u64(1) << name.size) - 1
    capitals = masks.bitmask_x64(k => bytes[k] -% 'A' < 26) & own
    smalls = masks.bitmask_x64(k => bytes[k] -% 'a' < 26) & own
    digits = masks.bitmask_x64(k => bytes[k] -% '0' < 10) & own
    underscores = masks.bitmask_x64(k => bytes[k] == '_') & own
    if capitals | smalls | digits | underscores == own {
      breaks = 1
        | (own + 1)
        | underscores
        | (underscores << 1)
        | (digits ^ (digits << 1))
        | (capitals & ((smalls << 1) | (smalls >> 1)))
      kept = if with_underscores { own } else { own & ~underscores }
      return Split {
        name,
        starts: breaks & kept,
        ends: breaks & (kept << 1),
        slow: of(""),
        with_underscores,
      }
    }
  }

  Split { name, starts: 0, ends: 0, slow: of(name.text()), with_underscores }
}

pub Split is Iterator {
  inline fn next(edit self) -> Name? {
    if @starts != 0 {
      piece = @name.part(masks.first_set_bit(@starts), masks.first_set_bit(@ends))
      @starts = masks.clear_first_set_bit(@starts)
      @ends = masks.clear_first_set_bit(@ends)
      return piece
    }

    while not @slow.rest.is_empty() {
      start = @name.size - @slow.rest.size
      piece = try @slow.next()
      if @with_underscores or piece != "_" { return @name.part(start, start + piece.size) }
    }

    none
  }
}

pub type Shape = underscore | capitalized | all_capitals | digits | small

// A single capital counts as capitalized.
pub fn shape(piece: Str) -> Shape {
  (kind, second) = kind_at(piece, 0)
  match kind {
    :capital => if kind_at(piece, second).0 is :capital { :all_capitals } else { :capitalized }
    :small => :small
    :digit => :digits
    :underscore => :underscore
    :other => panic("the piece comes from a name")
  }
}

// Returns the character as it's heard, which is without its case.
pub inline fn fold(char: Char) -> Char {
  claim Int(result) == heard_code(Int(char))

  if Int(char) < 128 { char.lower_ascii() } else { unicode.lower_char(unicode.fold_char(char)) }
}

pub spec fn heard_code(code: Int) -> Int {
  claim 0 <= result < 0x11_0000

  if 'A' <= code <= 'Z' { return code + 32 }
  if 0 <= code < 128 { return code }
  if not 0 <= code < 0x11_0000 { return 0 }
  small_form(u32(code)) else 0
}

// This is for claims, which can't rely on the library's calls returning.
fn small_form(code: u32) -> u32? {
  u32(Int(unicode.lower_char(unicode.fold_char(try Char.of(code)))))
}

pub fn folded(piece: Str) -> Text {
  var text = ""
  add_folded(edit text, piece)
  text
}

pub inline fn add_folded(edit text: Text, piece: Str) {
  if piece.bytes.is_ascii() {
    start = text.size
    text.add(piece)
    text.lower_from(start)
  } else {
    for char in piece.chars { text.push_char(fold(char)) }
  }
}
