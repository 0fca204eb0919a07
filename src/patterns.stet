// JavaScript's regular expressions, which are written between slashes.
import ./syntax { Language, ascii_in_name, blanks }
import ./javascript

const operators = ascii_set("([\{,;=:?&|+-*%^~!")

const operator_words: List<Text> =
  "await case default delete do else in instanceof new return throw typeof void yield".words()
    .map(word => "{word}")

// Returns true if a slash after this code opens a pattern, and false if it divides. The code
// mustn't end with a space or a comment. After `}` it would take a parser to tell, and a pattern is
// the less likely. Only the lexer knows if a `)` closes a statement's head.
pub fn can_follow(code: [u8], language: Language) -> Bool {
  // TypeScript's ! can also come straight after a value, which is then still a value. After a
  // space, it means "not".
  bare = if language is :typescript | :tsx { code.trim_end_chars("!") } else { code }
  last = bare.last() else return true
  if bare.ends_with("++") or bare.ends_with("--") { return false }
  operators.has(last)
    or last.is_space()
    or bare.ends_with("=>")
    or bare.ends_with("...")
    or javascript.ends_with_keyword(bare, operator_words)
}

const slash_bracket_or_newline = ascii_set("/[\n")
const in_tag_name = ascii_set_where(byte => ascii_in_name.has(byte) or byte is '.' | '-')

// JSX that's never closed is read as code, and a slash in its text can seem to be where a value is
// due. But then a line or an element usually ends before another slash. `inside` is all that
// follows it.
pub fn can_close(inside: [u8]) -> Bool {
  at = inside.find_in(slash_bracket_or_newline) else return false
  is_closing_tag =
    inside[..at + 1].ends_with("</") and inside.get(inside.skip(at + 1, in_tag_name)) == '>'
  inside[at] != '\n' and not is_closing_tag
}

const flags = ascii_set_where(byte => byte is 'a'..='z')

// Returns where a pattern ends, along with its flags. `inside` is just past its first slash. If it
// isn't closed, it ends with its line.
pub fn end(source: [u8], inside: Size) -> Size {
  var is_in_brackets = false, is_escaped = false
  for at in inside..source.size {
    match source[at] {
      '\n' => return at
      _ if is_escaped => is_escaped = false
      '\\' => is_escaped = true
      '[' => is_in_brackets = true
      ']' => is_in_brackets = false
      '/' if not is_in_brackets => return source.skip(at + 1, flags)
      else => {}
    }
  }

  source.size
}
