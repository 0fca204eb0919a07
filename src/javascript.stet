// Small questions about JavaScript and TypeScript code, which the readers of patterns and of JSX
// ask of what comes before or after a place.
import ./syntax

// A keyword is only a name in `a.in` or `$in`.
pub fn ends_with_keyword(code: [u8], keywords: [Text]) -> Bool {
  before = code.trim_end_chars(syntax.ascii_in_name)
  is_name = before.last() is '.' | '#' | '$' | 128..=255 and not before.ends_with("...")
  not is_name and keywords.any(word => word.bytes == code[before.size..])
}

// Returns true if this word and what's after it read as the head of an `if`, `while` or `for`.
pub inline fn starts_head(word: [u8], after: [u8]) -> Bool {
  if not (word == "if".bytes or word == "while".bytes or word == "for".bytes) { return false }
  var at = space_end(after, 0)
  if word == "for".bytes and after[at..].starts_with("await") {
    at = space_end(after, at + "await".size)
  }

  after.get(at) == '('
}

// Returns true if the code ends with a dot that isn't a number's point.
pub fn is_property_due(code: [u8]) -> Bool {
  value = code.strip_suffix(".") else return false
  before = value.trim_end_chars(syntax.ascii_in_name)
  not code[before.size].is_digit() or before.last() is '$' | 128..=255
}

// Returns where the blanks and comments that start at `from` end.
pub fn space_end(source: [u8], from: Size) -> Size {
  var at = from
  loop {
    at = source.skip(at, syntax.blanks)
    if not (source.get(at) == '/' and source.get(at + 1) is '/' | '*') { return at }
    close: Str = if source[at + 1] == '/' { "\n" } else { "*/" }
    size = source[at + 2..].find_bytes(close) else return source.size
    at += 2 + size + close.size
  }
}
