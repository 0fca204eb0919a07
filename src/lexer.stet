// Finds the comments, strings and other prose in a source file. It jumps over the code between
// them.
import masks
import ./directives
import ./jsx { Markup }
import ./patterns
import ./pieces
import ./spans { begins, tag_of }
import ./syntax { Interpolation, Language, Span, Stops, Syntax, ascii_in_name, blanks }
import ./javascript

// The ASCII bytes that can open a span, an element or a directive, follow a span's prefix or escape
// its opening.
type Triggers = [u8; 7]

const triggers_by_language: List<Triggers> = Language.all.map(language => triggers_in(language))

fn triggers_in(language: Language) -> Triggers {
  var found: List<u8> = ['\\']
  for span in syntax.of(language).spans + syntax.of(language).prefixed_spans {
    found.push_unique(span.open[span.open.bytes.skip(0, ascii_in_name)])
  }

  if syntax.of(language).has_jsx { found.push('<') }
  if syntax.of(language).has_directives { found.push('#') }
  var triggers = [syntax.unused; 7]
  triggers[..found.size].copy_from(found)
  triggers
}

// Returns where the next trigger, digit before a point, character outside ASCII or place that's
// also wanted is, or else the end of the source.
inline fn next_trigger(
  source: [u8],
  from: Size,
  triggers: Triggers,
  is_also_wanted: fn(u8, u8) -> Bool,
) -> Size {
  [a, b, c, d, e, f, g] = triggers
  search(source, from, (byte, next) => {
    (byte >= 128)
      | ((byte -% '0' < 10) & (next == '.'))
      | (byte == a)
      | (byte == b)
      | (byte == c)
      | (byte == d)
      | (byte == e)
      | (byte == f)
      | (byte == g)
      | is_also_wanted(byte, next)
  })
}

// Returns true for a point before a hexadecimal letter or exponent.
inline fn may_be_hex_point(byte: u8, next: u8) -> Bool {
  (byte == '.') & (((next | 0x20) -% 'a' < 6) | ((next | 0x20) == 'p'))
}

inline fn may_start_head(byte: u8, next: u8) -> Bool {
  ((byte == 'i') & (next == 'f'))
    | ((byte == 'w') & (next == 'h'))
    | ((byte == 'f') & (next == 'o'))
}

// Returns true for a bracket, or for what can start the format at the end of a hole.
inline fn may_end_frame(byte: u8) -> Bool {
  ((byte | 1) == ')')
    | ((byte | 0x20) == '{')
    | ((byte | 0x20) == '}')
    | (byte == ':')
    | (byte == '!')
}

inline fn next_stop(source: [u8], from: Size, stops: Stops) -> Size {
  Stops { close, then, ignored, escape, line_end, opening } = stops
  search(source, from, (byte, next) => {
    ((byte == close) & ((next | ignored) == then))
      | (byte == escape)
      | (byte == line_end)
      | (byte == opening)
  })
}

// Tests 64 places at a time. `is_wanted` gets the byte at a place and the one after it.
inline fn search(source: [u8], from: Size, is_wanted: fn(u8, u8) -> Bool) -> Size {
  var at = from
  while at < source.size - 64 {
    found = masks.bitmask_x64(k => is_wanted(source[at + k], source[at + k + 1]))
    if found != 0 { return at + masks.first_set_bit(found) }
    at += 64
  }

  while at < source.size and not is_wanted(source[at], source.get(at + 1) else 0) { at += 1 }
  at
}

// Code inside a string. `tag` is the string's.
type Hole { string: read Span, tag: [u8], style: Interpolation }

type Context =
  | hole(Hole)
  // From JavaScript's `if`, `while` or `for` to the parenthesis that closes its head.
  | head
  // The tags and the text of JSX.
  | markup
  // Code inside markup.
  | braces

// Something that's followed closely, to find its end. `depth` counts the brackets open in it.
type Frame { context: Context, depth: Size = 0 }

// `source` has the bytes of `text`.
type Lexer {
  text: Str,
  source: [u8],
  language: Language,
  syntax: read Syntax,
  at: Size = 0,
  frames: List<Frame> = [],
  markup: Markup,
  // Where the latest head ends.
  head_end: Size? = none,
  // Where the latest comment ends, and where the last code before it does.
  comment_end: Size = 0,
  code_end: Size = 0,
}

// `edges` has a bit for each byte of the source, and one for its end. This flips the bits at both
// ends of each stretch that has no names. What's left may still have numbers that start with an
// ASCII digit, and any ASCII punctuation.
pub simd fn mark_gaps(source: Str, language: Language, edit edges: [u8]) {
  var lexer = Lexer {
    text: source,
    source: source.bytes,
    language,
    syntax: syntax.of(language),
    markup: Markup.new(source, language),
  }

  triggers = triggers_by_language[Int(language)]
  loop {
    while lexer.is_in_markup() { lexer.follow_markup(edit edges) }
    lexer.skip_ordinary(triggers)
    var start = lexer.at
    if start == source.size {
      if lexer.reject_open_elements(edit edges) { continue }
      return
    }

    (kind, next) = pieces.kind_at(source, start)
    if lexer.directive_text() is some(text) {
      (start, lexer.at) = text
    } else if kind is :other {
      if not lexer.skip_punctuation() { lexer.at = next }
    } else if kind is :digit {
      lexer.skip_number()
    } else if not lexer.skip_word(pieces.name_end(source, next)) {
      continue
    }

    flip(edit edges, start)
    flip(edit edges, lexer.at)
  }
}

inline fn flip(edit bits: [u8], at: Size) { bits[at >> 3] ^= u8(1) << (at & 7) }

inline fn Lexer.is_in_markup(self) -> Bool {
  @frames.last()?.context is :markup and @at < @source.size
}

// Returns false if the `<` here starts no element.
fn Lexer.enter_markup(edit self) -> Bool {
  code = @code_so_far()
  is_due = @head_end == code.size or jsx.can_follow(code, @source[code.size..@at], @language)
  if not (is_due and @markup.enter(@at)) { return false }
  @frames.push(Frame { context: :markup })
  @at += 1
  true
}

fn Lexer.follow_markup(edit self, edit edges: [u8]) {
  start = @at
  step = @markup.step(start)
  if step is :opening_brace(_) { @frames.push(Frame { context: :braces }) }
  if step is :end_of_markup(_) | :back_in_code(_) { _ = @frames.pop() }
  match step {
    :name(end) | :gap(end) | :opening_brace(end) | :end_of_markup(end) => @at = end
    :string => if not @skip_span(@syntax.spans) { panic("each quote opens a string") }
    :back_in_markup(place) | :back_in_code(place) => return @go_back(place, edit edges)
  }

  if step is :name(_) { return }
  flip(edit edges, start)
  flip(edit edges, @at)
}

// Goes back to the first element that's open at the end of the source. Returns false if none is.
fn Lexer.reject_open_elements(edit self, edit edges: [u8]) -> Bool {
  place = @markup.reject_all() else return false
  outside = @frames.find_where(frame => frame.context is :markup) else panic("an element is open")
  @frames.truncate(outside)
  @go_back(place, edit edges)
  true
}

// Forgets the gap that starts with the `<` at this place, and all that has been found since.
fn Lexer.go_back(edit self, place: Size, edit edges: [u8]) {
  flip(edit edges, place)
  for at in place + 1..=@at { edges[at >> 3] &= ~(u8(1) << (at & 7)) }
  (@at, @comment_end, @code_end) = (place, place, place)
  @head_end = none
}

// Moves to the next place that needs a closer look, or to the start of a word that runs into it.
inline fn Lexer.skip_ordinary(edit self, triggers: Triggers) {
  var at = if not @frames.is_empty() {
    next_trigger(@source, @at, triggers, (byte, next) => {
      may_start_head(byte, next) | may_end_frame(byte)
    })
  } else if @syntax.has_heads {
    next_trigger(@source, @at, triggers, (byte, next) => may_start_head(byte, next))
  } else if @syntax.fraction is :any_letter {
    next_trigger(@source, @at, triggers, (byte, next) => may_be_hex_point(byte, next))
  } else {
    next_trigger(@source, @at, triggers, (_, _) => false)
  }

  while at > @at and ascii_in_name.has(@source[at - 1]) { at -= 1 }
  @at = at
}

// If a directive starts here, returns where its path or its message is.
inline fn Lexer.directive_text(self) -> (Size, Size)? {
  if not (@syntax.has_directives and @source[@at] == '#') { return none }
  directives.find_text(@text, @code_so_far().size, @at, @language)
}

// Moves past the word that ends at `end`. Returns true if it was the prefix of a span or a raw
// name.
inline fn Lexer.skip_word(edit self, end: Size) -> Bool {
  if @source.get(end) is '"' | '\'' | '#' and @skip_span(@syntax.prefixed_spans) { return true }
  if @syntax.has_heads and @starts_head(end) { @frames.push(Frame { context: :head }) }
  is_raw_prefix = @syntax.has_raw_names
    and begins(@source[@at..], "r#")
    and pieces.kind_at(@text, end + 1).0 is not :other | :digit
  @at = end
  is_raw_prefix
}

// The word that ends at `end` is no keyword in `Symbol.for(key)` or `$if(x)`.
fn Lexer.starts_head(self, end: Size) -> Bool {
  javascript.starts_head(@source[@at..end], @source[end..])
    and @source.get(@at - 1) is not '$' | '#'
    and not javascript.is_property_due(@code_so_far())
}

inline fn Lexer.skip_number(edit self) {
  has_hex_point = @syntax.fraction is :any_letter and @source[@at..] is ['0', 'x' | 'X', ..]
  @at = pieces.name_end(@text, @at)
  while @is_inside_number(has_hex_point) { @at = pieces.name_end(@text, @at + 1) }
}

// Returns true if the number that has come this far goes on after the punctuation here.
inline fn Lexer.is_inside_number(self, has_hex_point: Bool) -> Bool {
  next = @source.get(@at + 1) else return false
  match @source[@at] {
    '\'' => @syntax.has_digit_separator and ascii_in_name.has(next)
    '.' if has_hex_point and may_be_hex_point('.', next) => true
    '.' => @source[@at - 1].is_digit() and syntax.can_start(@syntax.fraction, next)
    else => false
  }
}

// Returns false if the character here starts nothing longer.
inline fn Lexer.skip_punctuation(edit self) -> Bool {
  if not @frames.is_empty() and @follow_frame() { return true }
  if @source[@at] == '<' { return @syntax.has_jsx and @enter_markup() }

  // This limits the damage from a regular expression that wasn't recognized.
  if @source[@at] == '\\' and @source.get(@at + 1) is '/' | '"' | '\'' | '`' {
    @at += 2
    return true
  }

  @skip_span(@syntax.spans)
}

// Counts a bracket in the innermost frame, or leaves the frame if it ends here. Returns false if
// the character here does neither.
fn Lexer.follow_frame(edit self) -> Bool {
  edit frame = @frames.last() else return false
  byte = @source[@at]
  ends = match frame.context {
    :hole(hole) => {
      starts_format = byte == ':' or (byte == '!' and @source.get(@at + 2) is ':' | '}')
      frame.depth == 0 and (byte == '}' or (hole.style.has_format and starts_format))
    }
    :head => frame.depth == 1 and byte is ')' | ']' | '}'
    :braces => frame.depth == 0 and byte == '}'
    :markup => panic("markup isn't read as code")
  }

  if not ends {
    match byte {
      '(' | '[' | '{' => frame.depth += 1
      ')' | ']' | '}' if frame.depth > 0 => frame.depth -= 1
      else => return false
    }

    @at += 1
    return true
  }

  context = frame.context
  _ = @frames.pop()
  @at += 1
  match context {
    :hole(hole) => @skip_inside(hole.string, hole.tag)
    :head => @head_end = @at
    :braces | :markup => {}
  }

  true
}

// Returns false if none of these spans opens here.
inline fn Lexer.skip_span(edit self, candidates: [Span]) -> Bool {
  from candidates

  span = candidates.first_where(span => @opens(span)) else return false
  if span.is_comment { @code_end = @code_so_far().size }
  @at += span.open.size
  if span.extent is :pattern {
    @at = patterns.end(@source, @at)
  } else {
    tag = tag_of(span, @source[@at..])
    @at += tag.size
    @skip_inside(span, tag)
  }

  if span.is_comment { @comment_end = @at }
  true
}

// Returns the source up to here, without the blanks and comments at its end.
inline fn Lexer.code_so_far(self) -> [u8] {
  since_comment = @source[@comment_end..@at].trim_end_chars(blanks).size
  @source[..if since_comment == 0 { @code_end } else { @comment_end + since_comment }]
}

inline fn Lexer.opens(self, span: Span) -> Bool {
  if not begins(@source[@at..], span.open) { return false }
  inside = @at + span.open.size
  match span.extent {
    :one_char => {
      (char, size) = @source.decode_char(inside) else return false
      char == '\\' or @source[inside + size..].starts_with(span.close)
    }
    :pattern => {
      code = @code_so_far()
      @head_end == code.size
        or (patterns.can_follow(code, @language) and patterns.can_close(@source[inside..]))
    }
    :many_lines if span.closing is :delimiter => {
      @source.get(inside + tag_of(span, @source[inside..]).size) == '('
    }
    :whole_lines => @source[inside..] is ['\n', ..] | ['\r', '\n', ..]
    :one_line | :many_lines | :nesting => true
  }
}

// Moves past the end of the span, or into the next hole in it.
inline fn Lexer.skip_inside(edit self, span: read Span, tag: [u8]) {
  from span, tag

  var depth = 1
  while @at < @source.size {
    @at = next_stop(@source, @at, span.stops)
    if @at == @source.size { break }
    (meaning, size) = spans.read_stop(@source, @at, span, tag)
    @at += size
    match meaning {
      :text => {}
      :nested_opening => depth += 1
      :close if depth > 1 => depth -= 1
      :close => return @skip_suffix(span)
      :line_end => return
      :hole(style) =>
        return @frames.push(Frame { context: :hole(Hole { string: span, tag, style }) })
    }
  }

  @at = @source.size
}

inline fn Lexer.skip_suffix(edit self, span: Span) {
  if span.suffixes.is_empty() or @source.get(@at) is not 'a'..='z' | 'A'..='Z' { return }
  end = pieces.name_end(@text, @at)
  if span.suffixes.has(@text[@at..end]) { @at = end }
}
