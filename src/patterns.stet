// JavaScript's regular expressions, which are written between slashes.

const flags = ascii_set_where(byte => byte is 'a'..='z')

// Returns where a pattern ends, along with its flags. `inside` is just past its first slash. If it
// isn't closed, it ends with its line.
pub fn end(source: [u8], inside: Size) -> Size {
  var is_in_brackets = false, is_escaped = false
  for at in inside..source.size {
    match source[at] {
      '\n' => return at
      _ if is_escaped => is_escaped = false
      '\\' => is_escaped = true
      '[' => is_in_brackets = true
      ']' => is_in_brackets = false
      '/' if not is_in_brackets => return source.skip(at + 1, flags)
      else => {}
    }
  }

  source.size
}
