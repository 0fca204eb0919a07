// The plain lexer, which goes through a file a character at a time.
import ../pieces
import ../syntax { Interpolation, Language, Span, Syntax }

const blanks = ascii_set(" \t\r\n")

// Code inside a string. `depth` counts the brackets that are open around it.
type Hole { string: read Span, close: Text, style: Interpolation, depth: Size }

// `code` is the source with spaces for the comments so far.
type Lexer {
  source: [u8],
  code: List<u8>,
  language: Language,
  syntax: read Syntax,
  at: Size = 0,
  holes: List<Hole> = [],
  // Where the open brackets are, and where the heads of statements start and end.
  brackets: List<Size> = [],
  head_starts: List<Size> = [],
  head_ends: List<Size> = [],
}

// Calls `visit` with each name and the offset where it starts.
pub fn each_name(source: Str, language: Language, visit: fn(Str, Size)) {
  var lexer = Lexer {
    source: source.bytes,
    code: copy source.bytes,
    language,
    syntax: syntax.of(language),
  }

  loop {
    start = lexer.at
    if start == source.size { return }
    (kind, next) = pieces.kind_at(source, start)
    if kind is :other {
      if not lexer.skip_punctuation() { lexer.at = next }
      continue
    }

    if kind is :digit {
      lexer.at = number_end(source, start, lexer.syntax)
      continue
    }

    end = pieces.name_end(source, next)
    if source.get(end) is '"' | '\'' | '#' and lexer.skip_span(lexer.syntax.prefixed_spans) {
      continue
    }

    visit(source[start..end], start)
    if language is :javascript | :typescript { lexer.note_head(source[start..end]) }
    lexer.at = end
  }
}

fn Lexer.note_head(edit self, word: Str) {
  before = @code[..@at]
  if before.last() is '$' | '#' or ends_with_dot(before.trim_end_chars(blanks)) { return }
  var next = @token_from(@at + word.size)
  if word == "for" and @source[next..].starts_with("await") { next = @token_from(next + 5) }
  if word is "if" | "while" | "for" and @source.get(next) == '(' { @head_starts.push(next) }
}

// The point in `1.` is no dot.
fn ends_with_dot(code: [u8]) -> Bool {
  value = code.strip_suffix(".") else return false
  sign = value.find_last_where(
    byte => byte is not '$' | 128..=255 and not syntax.ascii_in_name.has(byte)
  )
  not code[(sign else -1) + 1].is_digit()
}

// Returns where JavaScript's next token starts.
fn Lexer.token_from(self, at: Size) -> Size {
  rest = @source[at..]
  for (open, close) in [("//", "\n"), ("/*", "*/")] {
    inside = rest.strip_prefix(open) else continue
    after = inside.cut_bytes(close).1 else return @source.size
    return @token_from(@source.size - after.size)
  }

  if rest.first() is some(byte) and blanks.has(byte) { @token_from(at + 1) } else { at }
}

fn number_end(source: Str, start: Size, rules: Syntax) -> Size {
  var at = start
  loop {
    (kind, next) = pieces.kind_at(source, at)
    after = source.get(next) else ' '
    is_separator =
      rules.has_digit_separator and source.get(at) == '\'' and syntax.ascii_in_name.has(after)
    is_point = source.get(at) == '.'
      and source[at - 1].is_digit()
      and syntax.can_start(rules.fraction, after)
    if kind is :other and not (is_separator or is_point) { return at }
    at = next
  }
}

// `inside` is what follows R".
fn delimiter(inside: [u8]) -> Text? {
  (before, some(_)) = inside.cut('(') else return none
  if before.any(byte => byte is 0..=32 | 127..=255 | ')' | '\\' | '"') { return none }
  before.utf8_lossy()
}

// Returns false if the character here starts nothing longer.
fn Lexer.skip_punctuation(edit self) -> Bool {
  if @leave_hole() { return true }
  if @source[@at] is '(' | '[' | '{' { @brackets.push(@at) }
  if @source[@at] is ')' | ']' | '}' and @brackets.size > (@holes.last()?.depth else 0) {
    if @head_starts.has(@brackets.remove(@brackets.size - 1)) { @head_ends.push(@at + 1) }
  }

  // This limits the damage from a regular expression that wasn't recognized.
  if @source[@at] == '\\' and @source.get(@at + 1) is '/' | '"' | '\'' | '`' {
    @at += 2
    return true
  }

  @skip_span(@syntax.spans)
}

// If the innermost hole ends here, goes on with its string.
fn Lexer.leave_hole(edit self) -> Bool {
  hole = @holes.last() else return false
  byte = @source[@at]
  starts_format = byte == ':' or (byte == '!' and @source.get(@at + 2) is ':' | '}')
  if hole.depth == @brackets.size and (byte == '}' or (hole.style.has_format and starts_format)) {
    (string, close) = (hole.string, copy hole.close)
    _ = @holes.pop()
    @at += 1
    @skip_inside(string, close)
    return true
  }

  false
}

// Returns false if none of the spans opens here.
fn Lexer.skip_span(edit self, spans: [Span]) -> Bool {
  from spans

  span = spans.first_where(span => @opens(span)) else return false
  start = @at
  @at += span.open.size
  var close = copy span.close
  while span.escapes is :more_quotes and @source.get(@at) == '"' {
    close.push('"')
    @at += 1
  }

  if span.escapes is :delimiter and delimiter(@source[@at..]) is some(word) {
    close = "){word}\""
    @at += word.size + 1
  }

  if span.extent is :pattern { @skip_pattern() } else { @skip_inside(span, close) }
  if span.is_comment { @code[start..@at].fill(' ') }
  true
}

fn Lexer.skip_pattern(edit self) {
  var awaited: u8 = '/'
  while @source.get(@at) is some(byte) and byte != '\n' {
    @at += 1
    if byte == '\\' and @source.get(@at) is some(next) and next != '\n' { @at += 1 }
    if byte == '[' { awaited = ']' }
    if byte == ']' { awaited = '/' }
    if byte == '/' and awaited == '/' {
      while @source.get(@at) is 'a'..='z' { @at += 1 }
      return
    }
  }
}

fn is_value_due(code: [u8], language: Language) -> Bool {
  if code.is_empty() or code.trim_end().size < code.size { return true }
  if language is :typescript and code.strip_suffix("!") is some(rest) {
    return is_value_due(rest, language)
  }

  if code.ends_with("++") or code.ends_with("--") { return false }
  words = "return typeof case in instanceof new delete void throw else do yield await default"
  for word in words.words() {
    rest = code.strip_suffix(word) else continue
    last = rest.last() else return true
    return rest.ends_with("...")
      or not (syntax.ascii_in_name.has(last) or ".#$".has(last) or last >= 128)
  }

  "( [ \{ , ; = : ? & | + - * % ^ ~ ! => ...".words().any(sign => code.ends_with(sign))
}

fn is_jsx_text(inside: [u8]) -> Bool {
  (before, after) = inside.cut('\n').0.cut('/')
  if before.has('[') { return false }
  (tag, rest) = (after else return true).cut('>')
  before.ends_with("<")
    and rest is not none
    and tag.all(byte => syntax.ascii_in_name.has(byte) or ".-".has(byte))
}

fn Lexer.opens(self, span: Span) -> Bool {
  (source, at) = (@source, @at)
  if not source[at..].starts_with(span.open) { return false }
  inside = at + span.open.size
  match span.extent {
    :one_char => {
      (char, size) = source.decode_char(inside) else return false
      char == '\\' or source[inside + size..].starts_with(span.close)
    }
    :pattern => {
      code = @code[..at].trim_end_chars(blanks)
      @head_ends.has(code.size)
        or (is_value_due(code, @language) and not is_jsx_text(source[inside..]))
    }
    :one_line | :many_lines | :nesting =>
      span.escapes is not :delimiter or delimiter(source[inside..]) is not none
  }
}

// Moves past the end of the span, or into the next hole in it.
fn Lexer.skip_inside(edit self, span: read Span, close: Str) {
  from span

  var depth = 1
  while @at < @source.size {
    rest = @source[@at..]
    if span.escapes is :doubling and rest.starts_with(close.repeat(2)) {
      @at += 2 * close.size
    } else if rest.starts_with(close) {
      @at += close.size
      depth -= 1
      if depth == 0 { return }
    } else if rest[0] == '\n' and span.extent is :one_char | :one_line {
      return
    } else if rest[0] == '\\' and span.escapes is :backslash | :named_characters {
      @at += escape_size(rest, span)
    } else if span.interpolation is :formatted and rest.starts_with("\{\{") {
      @at += 2
    } else if span.interpolation is :two_braces and rest.starts_with(`{{{`) {
      @at += 1
    } else if span.interpolation is :three_braces and rest.starts_with(`{{{{`) {
      @at += 1
    } else if span.interpolation is some(style) and rest.starts_with(style.open) {
      @at += style.open.size
      @holes.push(Hole { string: span, close, style, depth: @brackets.size })
      return
    } else if span.extent is :nesting and rest.starts_with(span.open) {
      @at += span.open.size
      depth += 1
    } else {
      @at += 1
    }
  }

  @at = @source.size
}

fn escape_size(escape: [u8], span: Span) -> Size {
  if escape.starts_with("\\\r\n") { return 3 }
  if span.escapes is :named_characters and escape.starts_with(`\N{`) { return 3 }
  if span.interpolation is :formatted and escape.starts_with("\\\{") { 1 } else { 2 }
}
