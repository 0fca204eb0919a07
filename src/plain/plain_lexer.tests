// The plain lexer, which goes through a file a character at a time.
import ../pieces
import ../syntax { Interpolation, Language, Span, Syntax }

const blanks = ascii_set(" \t\r\n")
const spaces_or_backslashes = ascii_set(" \t\r\n\u{b}\u{c}\\")

// Code inside a string. `depth` counts the brackets that are open around it.
type Hole { string: read Span, close: Text, style: Interpolation, depth: Size }

// `code` is the source with spaces for the comments so far.
type Lexer {
  text: Str,
  source: [u8],
  code: List<u8>,
  language: Language,
  syntax: read Syntax,
  at: Size = 0,
  holes: List<Hole> = [],
  // Where the open brackets are, and where the heads of statements start and end.
  brackets: List<Size> = [],
  head_starts: List<Size> = [],
  head_ends: List<Size> = [],
  // Where each `<` is that's open in JSX, and each that's known to start no element.
  tags: List<Size> = [],
  not_elements: List<Size>,
  // Where the names start.
  names: List<Size> = [],
}

// The places of some `<` that were taken to start elements, and don't.
type NotElements { starts: List<Size> }

// Calls `visit` with each name and the offset where it starts. After each wrong guess about JSX, it
// starts again from the top.
pub fn each_name(source: Str, language: Language, visit: fn(Str, Size)) {
  var not_elements = List<Size>()
  loop {
    var lexer = Lexer {
      text: source,
      source: source.bytes,
      code: copy source.bytes,
      language,
      syntax: syntax.of(language),
      not_elements,
    }

    lexer.read_file() catch wrong {
      not_elements.extend(wrong.starts)
      continue
    }

    for start in lexer.names { visit(source[start..pieces.name_end(source, start)], start) }
    return
  }
}

fn Lexer.read_file(edit self) {
  while @at < @source.size { @read_token() }
}

fn Lexer.read_token(edit self) {
  (kind, next) = pieces.kind_at(@text, @at)
  if @read_directive() { return }
  if @starts_element() {
    @read_element(@tags.size, @looks_generic())
  } else if kind is :other {
    if not @skip_punctuation() { @at = next }
  } else if kind is :digit {
    @at = number_end(@text, @at, @syntax)
  } else {
    end = pieces.name_end(@text, next)
    if @source.get(end) is '"' | '\'' | '#' and @skip_span(@syntax.prefixed_spans) { return }
    is_raw_prefix = @language is :rust
      and @text[@at..].starts_with("r#")
      and pieces.is_name(@text[end + 1..pieces.name_end(@text, end + 1)])
    if not is_raw_prefix { @names.push(@at) }
    if @language is :javascript | :typescript | :tsx { @note_head(@text[@at..end]) }
    @at = end
  }
}

fn Lexer.note_head(edit self, word: Str) {
  before = @code[..@at]
  if before.last() is '$' | '#' or ends_with_dot(before.trim_end_chars(blanks)) { return }
  var next = @token_from(@at + word.size)
  if word == "for" and @source[next..].starts_with("await") { next = @token_from(next + 5) }
  if word is "if" | "while" | "for" and @source.get(next) == '(' { @head_starts.push(next) }
}

// The point in `1.` is no dot.
fn ends_with_dot(code: [u8]) -> Bool {
  value = code.strip_suffix(".") else return false
  sign = value.find_last_where(
    byte => byte is not '$' | 128..=255 and not syntax.ascii_in_name.has(byte)
  )
  not code[(sign else -1) + 1].is_digit()
}

// Returns where JavaScript's next token starts.
fn Lexer.token_from(self, at: Size) -> Size {
  rest = @source[at..]
  for (open, close) in [("//", "\n"), ("/*", "*/")] {
    inside = rest.strip_prefix(open) else continue
    after = inside.cut_bytes(close).1 else return @source.size
    return @token_from(@source.size - after.size)
  }

  if rest.first() is some(byte) and blanks.has(byte) { @token_from(at + 1) } else { at }
}

fn number_end(source: Str, start: Size, rules: Syntax) -> Size {
  is_hex = rules.fraction is :any_letter and source.bytes[start..].starts_with_no_case_ascii("0x")
  var at = start
  loop {
    (kind, next) = pieces.kind_at(source, at)
    after = source.get(next) else ' '
    is_separator =
      rules.has_digit_separator and source.get(at) == '\'' and syntax.ascii_in_name.has(after)
    is_point = source.get(at) == '.'
      and source[at - 1].is_digit()
      and syntax.can_start(rules.fraction, after)
    is_hex_point = is_hex and source.get(at) == '.' and "abcdefp".has(after.lower_ascii())
    if kind is :other and not (is_separator or is_point or is_hex_point) { return at }
    at = next
  }
}

// `inside` is what follows R".
fn delimiter(inside: [u8]) -> Text? {
  (before, some(_)) = inside.cut('(') else return none
  if before.any(byte => byte is 0..=32 | 127..=255 | ')' | '\\' | '"') { return none }
  before.utf8_lossy()
}

// Returns false if the character here starts nothing longer.
fn Lexer.skip_punctuation(edit self) -> Bool {
  if @leave_hole() { return true }
  if @source[@at] is '(' | '[' | '{' { @brackets.push(@at) }
  if @source[@at] is ')' | ']' | '}' and @brackets.size > (@holes.last()?.depth else 0) {
    if @head_starts.has(@brackets.remove(@brackets.size - 1)) { @head_ends.push(@at + 1) }
  }

  // This limits the damage from a regular expression that wasn't recognized.
  if @source[@at] == '\\' and @source.get(@at + 1) is '/' | '"' | '\'' | '`' {
    @at += 2
    return true
  }

  @skip_span(@syntax.spans)
}

// If the innermost hole ends here, goes on with its string.
fn Lexer.leave_hole(edit self) -> Bool {
  hole = @holes.last() else return false
  byte = @source[@at]
  starts_format = byte == ':' or (byte == '!' and @source.get(@at + 2) is ':' | '}')
  if hole.depth == @brackets.size and (byte == '}' or (hole.style.has_format and starts_format)) {
    (string, close) = (hole.string, copy hole.close)
    _ = @holes.pop()
    @at += 1
    @skip_inside(string, close)
    return true
  }

  false
}

// Returns false if none of the spans opens here.
fn Lexer.skip_span(edit self, spans: [Span]) -> Bool {
  from spans

  span = spans.first_where(span => @opens(span)) else return false
  start = @at
  @at += span.open.size
  var close = copy span.close
  while span.closing is :as_many_quotes and @source.get(@at) == '"' {
    close.push('"')
    @at += 1
  }

  while span.closing is :same_run and @source.get(@at) == '`' {
    close.push('`')
    @at += 1
  }

  if span.closing is :delimiter and delimiter(@source[@at..]) is some(word) {
    close = "){word}\""
    @at += word.size + 1
  }

  if span.extent is :pattern { @skip_pattern() } else { @skip_inside(span, close) }
  if span.is_comment { @code[start..@at].fill(' ') }
  true
}

fn Lexer.skip_pattern(edit self) {
  var awaited: u8 = '/'
  while @source.get(@at) is some(byte) and byte != '\n' {
    @at += 1
    if byte == '\\' and @source.get(@at) is some(next) and next != '\n' { @at += 1 }
    if byte == '[' { awaited = ']' }
    if byte == ']' { awaited = '/' }
    if byte == '/' and awaited == '/' {
      while @source.get(@at) is 'a'..='z' { @at += 1 }
      return
    }
  }
}

fn is_value_due(code: [u8], language: Language) -> Bool {
  if code.is_empty() or code.trim_end().size < code.size { return true }
  if language is :typescript | :tsx and code.strip_suffix("!") is some(rest) {
    return is_value_due(rest, language)
  }

  if code.ends_with("++") or code.ends_with("--") { return false }
  words = "return typeof case in instanceof new delete void throw else do yield await default"
  for word in words.words() {
    rest = code.strip_suffix(word) else continue
    last = rest.last() else return true
    return rest.ends_with("...")
      or not (syntax.ascii_in_name.has(last) or ".#$".has(last) or last >= 128)
  }

  "( [ \{ , ; = : ? & | + - * % ^ ~ ! => ...".words().any(sign => code.ends_with(sign))
}

fn is_jsx_text(inside: [u8]) -> Bool {
  (before, after) = inside.cut('\n').0.cut('/')
  if before.has('[') { return false }
  (tag, rest) = (after else return true).cut('>')
  before.ends_with("<")
    and rest is not none
    and tag.all(byte => syntax.ascii_in_name.has(byte) or ".-".has(byte))
}

fn Lexer.opens(self, span: Span) -> Bool {
  (source, at) = (@source, @at)
  if not source[at..].starts_with(span.open) { return false }
  inside = at + span.open.size
  match span.extent {
    :one_char => {
      (char, size) = source.decode_char(inside) else return false
      char == '\\' or source[inside + size..].starts_with(span.close)
    }
    :pattern => {
      code = @code[..at].trim_end_chars(blanks)
      @head_ends.has(code.size)
        or (is_value_due(code, @language) and not is_jsx_text(source[inside..]))
    }
    :whole_lines => ["\n", "\r\n"].any(end => source[inside..].starts_with(end))
    :one_line | :many_lines | :nesting =>
      span.closing is not :delimiter or delimiter(source[inside..]) is not none
  }
}

// Moves past the end of the span, or into the next hole in it.
fn Lexer.skip_inside(edit self, span: read Span, close: Str) {
  from span

  var depth = 1
  while @at < @source.size {
    rest = @source[@at..]
    if span.closing is :undoubled and rest.starts_with(close.repeat(2)) {
      @at += 2 * close.size
    } else if rest.starts_with(close) and @can_close(span, close) {
      @at += close.size
      depth -= 1
      word = @text[@at..pieces.name_end(@text, @at)]
      is_suffix = (@language, word) is (:c, "s" | "sv") | (:csharp, "u8" | "U8")
      if is_suffix and close.ends_with(`"`) { @at += word.size }
      if depth == 0 { return }
    } else if rest[0] == '\n' and span.extent is :one_char | :one_line {
      return
    } else if rest[0] == '\\'
        and span.escapes is :backslash | :named_characters | :coded_characters {
      @at += escape_size(rest, span)
    } else if span.interpolation is :formatted and rest.starts_with("\{\{") {
      @at += 2
    } else if span.interpolation is :two_braces and rest.starts_with(`{{{`) {
      @at += 1
    } else if span.interpolation is :three_braces and rest.starts_with(`{{{{`) {
      @at += 1
    } else if span.interpolation is some(style) and rest.starts_with(style.open) {
      @at += style.open.size
      @holes.push(Hole { string: span, close, style, depth: @brackets.size })
      return
    } else if span.extent is :nesting and rest.starts_with(span.open) {
      @at += span.open.size
      depth += 1
    } else {
      @at += 1
    }
  }

  @at = @source.size
}

fn Lexer.can_close(self, span: Span, close: Str) -> Bool {
  if span.closing is :same_run {
    return @source[@at - 1] != '`' and @source.get(@at + close.size) != '`'
  }

  span.extent is not :whole_lines
    or (@source[..@at].cut_last('\n').1 is some(line) and line.all(byte => byte is ' ' | '\t'))
}

fn escape_size(escape: [u8], span: Span) -> Size {
  if escape.starts_with("\\\r\n") { return 3 }
  if span.escapes is :named_characters and escape.starts_with(`\N{`) { return 3 }
  if span.escapes is :coded_characters and escape.starts_with(`\u{`) { return 3 }
  if span.interpolation is :formatted and escape.starts_with("\\\{") { 1 } else { 2 }
}

// Returns false if no directive with a path or a message starts here.
fn Lexer.read_directive(edit self) -> Bool {
  if @language is not :c | :csharp or @source[@at] != '#' { return false }
  before = @code[..@at].trim_end_chars(spaces_or_backslashes)
  if before.utf8_lossy() is not "" | "\u{feff}" and @next_on_line(before.size) >= @at {
    return false
  }

  start = @next_on_line(@at + 1)
  end = pieces.name_end(@text, start)
  match (@language, @text[start..end]) {
    (:csharp, "region" | "endregion" | "error" | "warning") => @at = @stop_on_line(end, '\n')
    (:c, "error" | "warning") => @at = @message_end(end)
    (:c, "include" | "include_next") if @source.get(@next_on_line(end)) == '<' =>
      @at = @stop_on_line(@next_on_line(end), '>')
    else => return false
  }

  @names.push(start)
  true
}

// Returns where a line of C goes on, if it's continued here.
fn Lexer.continuation(self, at: Size) -> Size? {
  rest = try (@source[at..].strip_prefix("\\\n") else @source[at..].strip_prefix("\\\r\n"))
  if @language is :c { @source.size - rest.size } else { none }
}

fn Lexer.next_on_line(self, at: Size) -> Size {
  if @source.get(at) is ' ' | '\t' | 11..=13 { return @next_on_line(at + 1) }
  if @continuation(at) is some(next) { return @next_on_line(next) }
  inside = @source[at..].strip_prefix("/*") else return at
  rest = inside.cut_bytes("*/").1 else return at
  if @language is :c { @next_on_line(@source.size - rest.size) } else { at }
}

fn Lexer.stop_on_line(self, from: Size, stop: u8) -> Size {
  var at = from
  while @source.get(at) is some(byte) and byte != stop and byte != '\n' {
    at = @continuation(at) else (at + 1)
  }

  at
}

fn Lexer.message_end(self, from: Size) -> Size {
  end = @stop_on_line(from, '\n')
  line = @source[from..end]
  for at in 0..line.size {
    if line[at..].starts_with("//") { break }
    if line[at] == '"' {
      return @message_end(from + at + 2 + (line[at + 1..].find('"') else break))
    }

    inside = line[at..].strip_prefix("/*") else continue
    if inside.cut_bytes("*/").1 is some(rest) { return @message_end(end - rest.size) }
    close = end + (@source[end..].find_bytes("*/") else break)
    if @source[end..].first_items(close - end + 3).contains("/*") { break }
    return @message_end(close + 2)
  }

  end
}

// The rest reads JSX, by recursive descent.

fn Lexer.starts_element(self) -> Bool {
  if @language is not :javascript | :tsx or not @is_at_untried_angle() { return false }
  code = @code[..@at].trim_end_chars(blanks)
  if @code[..@at].ends_with("<") { return false }
  is_value_due(code, @language)
    or @head_ends.has(code.size)
    or code.last() is '}' | '<' | '>' | '/' | 128..=255
    or "of extends".words().any(word => {
      code.strip_suffix(word) is some(rest) and is_value_due(concat([rest, "return"]), @language)
    })
    or @source[code.size..@at].has('\n')
}

fn Lexer.is_at_untried_angle(self) -> Bool {
  @source.get(@at) == '<' and not @not_elements.has(@at)
}

fn Lexer.word_from(self, at: Size) -> Text {
  start = @token_from(at)
  @text[start..pieces.name_end(@text, start)]
}

fn Lexer.looks_generic(self) -> Bool {
  name = @word_from(@at + 1)
  next = @token_from(@token_from(@at + 1) + name.size)
  is_signature = @language is :tsx
    and pieces.kind_at(name, 0).0 is :capital
    and @source[next..].strip_prefix(">") is some(rest)
    and rest.trim_start_chars(blanks).starts_with("(")
  is_signature
    or @source.get(next) == '='
    or @word_from(next) == "extends"
    or (name == "const" and @word_from(next) != "")
}

// Gives up on the open tags from this position on.
fn Lexer.give_up(self, first: Size) -> NotElements { NotElements { starts: copy @tags[first..] } }

// Moves to the next token in a tag, and returns its first byte.
fn Lexer.peek(edit self) -> u8 {
  @at = @token_from(@at)
  @source.get(@at) else fail @give_up(0)
}

// Reads any names in a tag, and returns the byte after them.
fn Lexer.read_tag_names(edit self) -> u8 {
  loop {
    byte = @peek()
    (kind, next) = pieces.kind_at(@text, @at)
    if kind is :other and byte < 128 and not "$-.:".has(byte) { return byte }
    if kind is not :other | :digit { @names.push(@at) }
    @at = max(next, pieces.name_end(@text, @at))
  }
}

// `root` is the position in `tags` of the nearest element that's in code.
fn Lexer.read_element(edit self, root: Size, looks_generic: Bool) {
  name = @word_from(@at + 1)
  @tags.push(@at)
  @at += 1
  if @read_opening_tag(root, looks_generic) {
    @read_children(root, looks_generic)
    @at = @token_from(@at + 1) + 1
    if @word_from(@at) != name or @read_tag_names() != '>' { fail @give_up(root) }
  }

  @at += 1
  _ = @tags.pop()
}

// Returns false, at the tag's `>`, if it closes itself.
fn Lexer.read_opening_tag(edit self, root: Size, looks_generic: Bool) -> Bool {
  own = @tags.size - 1
  loop {
    byte = @read_tag_names()
    if byte is not '{' | '<' { @at += 1 }
    match byte {
      '{' => @read_braces()
      '<' => @read_type_arguments(own)
      '>' => return true
      '/' if @source.get(@token_from(@at)) == '>' => {
        @at = @token_from(@at)
        return false
      }
      '=' => match @peek() {
        '{' => @read_braces()
        '<' if @is_at_untried_angle() => @read_element(root, looks_generic)
        '"' | '\'' => @at += 2 + (@source[@at + 1..].find(@source[@at]) else fail @give_up(own))
        else => fail @give_up(own)
      }
      else => fail @give_up(own)
    }
  }
}

fn Lexer.read_type_arguments(edit self, tag: Size) {
  if not @is_at_untried_angle() { fail @give_up(tag) }
  @tags.push(@at)
  @at += 1
  while @read_tag_names() != '>' {
    match @source[@at] {
      '{' => @read_braces()
      '<' => @read_type_arguments(tag)
      '"' | '\'' | '`' => {
        around = @holes.size
        @read_inner_token()
        while @holes.size > around { @read_inner_token() }
      }
      '=' if @source.get(@at + 1) == '>' => @at += 2
      byte if "()[],|&?=".has(byte) => @at += 1
      else => fail @give_up(tag)
    }
  }

  @at += 1
  _ = @tags.pop()
}

// Stops at a closing tag.
fn Lexer.read_children(edit self, root: Size, looks_generic: Bool) {
  loop {
    byte = @source.get(@at) else fail @give_up(0)
    if looks_generic and (byte == '}' or @source[@at..].starts_with("=>")) { fail @give_up(root) }
    match byte {
      '{' => @read_braces()
      '<' if @source.get(@token_from(@at + 1)) == '/' => return
      '<' if @is_at_untried_angle() => @read_element(root, looks_generic)
      else => @at += 1
    }
  }
}

// The code in braces knows nothing of the strings and brackets around its element.
fn Lexer.read_braces(edit self) {
  (holes, brackets) = (replace(edit @holes, []), replace(edit @brackets, []))
  @at += 1
  while not (@holes.is_empty() and @brackets.is_empty() and @source.get(@at) == '}') {
    @read_inner_token()
  }

  @at += 1
  (@holes, @brackets) = (holes, brackets)
}

fn Lexer.read_inner_token(edit self) {
  if @at == @source.size { fail @give_up(0) }
  @read_token()
}
