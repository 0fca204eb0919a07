// Hashes and compares words without their case. A word in ASCII is taken eight bytes at a time.
import ./flat_table { mix }
import ./name_list { Name }
import ./pieces { fold }

const high_bits: u64 = 0x8080_8080_8080_8080

// Of the ASCII bytes in a name, only letters and the underscore have the bit 0x40.
inline fn without_case(bytes: u64) -> u64 { bytes | ((bytes >> 1) & 0x2020_2020_2020_2020) }

// Returns the whole word without its case, if it's ASCII and can be loaded at once.
pub inline fn short_form(word: Name) -> u64? {
  if word.size > 8 or word.run_on.size < 8 { return none }
  bytes = word.head()
  if bytes & high_bits == 0 { without_case(bytes) } else { none }
}

// Words that differ only in case have the same key. Its bits aren't mixed.
pub inline fn key(word: Name) -> u64 { short_form(word) else long_key(word) }

fn long_key(word: Name) -> u64 {
  var state: u64 = 0
  for at in 0..word.size by 8 {
    bytes = word.part(at, word.size).head()
    if bytes & high_bits != 0 { return key_by_chars(word.text()) }
    state = mix(state, 0) ^ without_case(bytes)
  }

  state
}

// A letter such as the Kelvin sign is heard as an ASCII one, so this agrees with `long_key`.
fn key_by_chars(word: Str) -> u64 {
  var state: u64 = 0, filled = 0
  for char in word.chars {
    code = u64(Int(fold(char)))
    if filled == 8 { (state, filled) = (mix(state, 0), 0) }
    if code < 128 {
      state ^= without_case(code) << (8 * filled)
      filled += 1
    } else {
      (state, filled) = (mix(state, code), 0)
    }
  }

  state
}

// Returns true if the two differ at most in case.
pub inline fn are_same(first: Name, second: Name) -> Bool {
  if short_form(first) is some(one) and short_form(second) is some(other) { return one == other }
  are_same_by_chars(first, second)
}

fn are_same_by_chars(first: Name, second: Name) -> Bool {
  if first.bytes().equals_no_case_ascii(second.bytes()) { return true }
  var rest = second.text()
  for char in first.text().chars {
    other = rest.next_char() else return false
    if fold(char) != fold(other) { return false }
  }

  rest.is_empty()
}
