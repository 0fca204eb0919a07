// Reads the inside of a comment or a string, at the places that its `Stops` pick out.
import ./syntax { Interpolation, Span }

const indentation = ascii_set(" \t")

const in_delimiter =
  ascii_set_where(byte => byte is '!'..='~' and byte is not '(' | ')' | '\\' | '"')

// What a stop turns out to be. A `hole` is the opening of some code.
pub type Meaning = text | close | line_end | hole(Interpolation) | nested_opening

// A span's tag comes straight after its opening, and has to be repeated after its close.
pub inline fn tag_of(span: Span, inside: [u8]) -> [u8] {
  from inside

  size = match span.closing {
    :first_close | :undoubled => 0
    :as_many_quotes => inside.skip(0, `"`)
    :same_run => inside.skip(0, "`")
    :delimiter => inside.skip(0, in_delimiter)
  }

  inside[..size]
}

// Returns what's at one of the span's stops, and how many bytes it takes.
pub inline fn read_stop(source: [u8], at: Size, span: Span, tag: [u8]) -> (Meaning, Size) {
  rest = source[at..]
  match rest[0] {
    byte if byte == span.stops.close and can_close_after(source[..at], span) =>
      read_close(rest, span, tag)
    '\n' => (:line_end, 0)
    '\\' => (:text, escape_size(rest, span))
    else => read_opening(rest, span)
  }
}

inline fn can_close_after(before: [u8], span: Span) -> Bool {
  span.extent is not :whole_lines or before.trim_end_chars(indentation).last() == '\n'
}

inline fn read_close(rest: [u8], span: Span, tag: [u8]) -> (Meaning, Size) {
  size = span.close.size + tag.size
  match span.closing {
    :same_run => {
      run = rest.skip(0, "`")
      (if run == size { :close } else { :text }, run)
    }
    _ if not (begins(rest, span.close) and begins(rest[span.close.size..], tag)) => (:text, 1)
    :undoubled => if rest.get(size) == '"' { (:text, size + 1) } else { (:close, size) }
    :delimiter => if rest.get(size) == '"' { (:close, size + 1) } else { (:text, 1) }
    :first_close | :as_many_quotes => (:close, size)
  }
}

fn escape_size(escape: [u8], span: Span) -> Size {
  if escape.starts_with("\\\r\n") { return 3 }
  if span.escapes is :named_characters and escape.starts_with(`\N{`) { return 3 }
  if span.escapes is :coded_characters and escape.starts_with(`\u{`) { return 3 }
  if span.interpolation is :formatted and escape.starts_with("\\\{") { 1 } else { 2 }
}

inline fn read_opening(rest: [u8], span: Span) -> (Meaning, Size) {
  match span.interpolation {
    some(:formatted) if rest.starts_with("\{\{") => (:text, 2)
    some(style) if opens_hole(rest, style) => (:hole(style), style.open.size)
    none if span.extent is :nesting and rest.starts_with(span.open) =>
      (:nested_opening, span.open.size)
    else => (:text, 1)
  }
}

// Where it takes several braces to open a hole, they're the last of their run.
inline fn opens_hole(rest: [u8], style: Interpolation) -> Bool {
  rest.starts_with(style.open)
    and not (style is :two_braces | :three_braces and rest.get(style.open.size) == '{')
}

// For a byte or two, this is faster than `starts_with`.
pub inline fn begins(source: [u8], start: [u8]) -> Bool {
  for at, byte in start {
    if source.get(at) != byte { return false }
  }

  true
}
