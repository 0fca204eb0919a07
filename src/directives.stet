// Finds the text in the directives of C, C++ and C# that isn't code: a header's path, or a message.
import ./pieces
import ./syntax { Language }

const spaces = ascii_set(" \t\r\u{b}\u{c}")
const spaces_or_backslashes = ascii_set(" \t\r\u{b}\u{c}\n\\")
const byte_order_mark = "\u{feff}"

// Returns where that text starts and ends, if the `#` at `hash` starts a directive that has any.
// `code_end` is where the last code before it ends.
pub fn find_text(source: Str, code_end: Size, hash: Size, language: Language) -> (Size, Size)? {
  word_start = space_end(source.bytes, hash + 1, language)
  start = pieces.name_end(source, word_start)
  word = source[word_start..start]
  is_path = language is :c and word is "include" | "include_next"
  is_message =
    word is "error" | "warning" or (language is :csharp and word is "region" | "endregion")
  if not ((is_path or is_message) and starts_line(source.bytes, code_end, hash, language)) {
    return none
  }

  if is_path { return (start, try path_end(source.bytes, start)) }
  if language is :c { return (start, message_end(source.bytes, start)) }
  (start, start + source.bytes[start..].find_or_end('\n'))
}

// In the middle of a macro, even on a continued line, `#error` makes a string of a parameter.
fn starts_line(source: [u8], code_end: Size, hash: Size, language: Language) -> Bool {
  code = source[..code_end].trim_end_chars(spaces_or_backslashes)
  code.is_empty() or code == byte_order_mark.bytes or space_end(source, code.size, language) < hash
}

// Returns where the spaces from a place end, on its line. In C, those include block comments, and a
// line's end after a backslash.
fn space_end(source: [u8], from: Size, language: Language) -> Size {
  var at = source.skip(from, spaces)
  while language is :c and source.get(at) is '/' | '\\' {
    rest = source[at..]
    if rest.starts_with("/*") and rest[2..].find_bytes("*/") is some(size) {
      at += size + 4
    } else if rest.starts_with("\\\n") or rest.starts_with("\\\r\n") {
      at += rest.find_or_end('\n') + 1
    } else {
      break
    }

    at = source.skip(at, spaces)
  }

  at
}

// Returns none if there's no path in angle brackets. One that isn't closed ends with its line.
fn path_end(source: [u8], from: Size) -> Size? {
  open = space_end(source, from, :c)
  if source.get(open) != '<' { return none }
  end = line_end(source, open)
  if source[open..end].find('>') is some(size) { open + size + 1 } else { end }
}

// A message in C runs on to the end of a comment that it opens. But if another comment opens before
// that's closed, its `/*` was only prose, as in "image/*".
fn message_end(source: [u8], from: Size) -> Size {
  var at = from
  loop {
    end = line_end(source, at)
    if not leaves_comment_open(source[at..end]) { return end }
    size = source[end..].cut_bytes("/*").0.find_bytes("*/") else return end
    at = end + size + 2
  }
}

fn leaves_comment_open(line: [u8]) -> Bool {
  var rest = line
  while not (rest.is_empty() or rest.starts_with("//")) {
    if rest.starts_with("/*") {
      rest = rest[2..].cut_bytes("*/").1 else return true
    } else if rest[0] == '"' {
      rest = rest[1..].cut('"').1 else return false
    } else {
      rest = rest[1..]
    }
  }

  false
}

// Returns where a line of C ends, along with any that continue it.
fn line_end(source: [u8], from: Size) -> Size {
  var at = from
  loop {
    line = source[at..].cut('\n').0
    at += line.size
    if at == source.size or not (line.ends_with("\\") or line.ends_with("\\\r")) { return at }
    at += 1
  }
}
