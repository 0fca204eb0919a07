// Hashes and compares words without their case. A word in ASCII is taken eight bytes at a time.
import ./flat_table { mix }
import ./name_list { Name, head_of, same_bytes }
import ./pieces { fold, heard, heard_code }

part proofs/words

pub spec fn is_ascii(word: [u8]) -> Bool {
  every byte in word { byte < 128 }
}

// A word's key depends only on what's heard of it.
pub spec fn key_of(codes: [u32]) -> u64 { keyed(codes).state }

const high_bits: u64 = 0x8080_8080_8080_8080

// The first sum has a byte's high bit set from 'A' on, and the second from after 'Z'.
inline fn without_case(bytes: u64) -> u64 {
  capitals = (bytes +% 0x3f3f_3f3f_3f3f_3f3f) & ~(bytes +% 0x2525_2525_2525_2525) & high_bits
  bytes | (capitals >> 2)
}

// Returns the whole word without its case, if it's ASCII and can be loaded at once.
pub inline fn short_form(word: Name) -> u64? {
  claim (result is not none) == (word.size <= 8 <= word.run_on.size and is_ascii(word.spelled()))
  claim if result is some(form) { form == key_of(heard(word.spelled())) }
  claim if result is some(form) { form == without_case(head_of(word.spelled())) }

  if word.size > 8 or word.run_on.size < 8 { return none }
  bytes = word.head()
  proof high_bits_show_ascii(word.spelled())
  proof if bytes & high_bits == 0 { key_of_chunk(word.spelled(), 0) }
  if bytes & high_bits == 0 { without_case(bytes) } else { none }
}

// Words that differ only in case have the same key. Its bits aren't mixed.
pub inline fn key(word: Name) -> u64 {
  claim result == key_of(heard(word.spelled()))

  short_form(word) else long_key(word)
}

fn long_key(word: Name) -> u64 {
  claim result == key_of(heard(word.spelled()))

  spec all = word.spelled()
  var state: u64 = 0
  for at in 0..word.size by 8 {
    invariant is_ascii(all[..min(at, all.size)])
    invariant keyed(heard(all[..min(at, all.size)])).state == state

    bytes = word.part(at, word.size).head()
    spec end = min(at + 8, all.size)
    prove bytes == head_of(all[at..end]) by { same_start_same_head(all[at..], all[at..end]) }
    proof high_bits_show_ascii(all[at..end])
    if bytes & high_bits != 0 { return key_by_chars(word.text()) }
    proof key_of_chunk(all[..end], at)
    state = mix(state, 0) ^ without_case(bytes)
  }

  state
}

// A letter such as the Kelvin sign is heard as an ASCII one, so this agrees with `long_key`.
fn key_by_chars(word: Str) -> u64 {
  claim result == key_of(heard(word))

  var state: u64 = 0, filled = 0
  spec var done: List<u32> = []
  for char in word.chars {
    invariant done + heard(_rest) == heard(word)
    invariant keyed(done).state == state and keyed(done).filled == filled

    code = u64(Int(fold(char)))
    spec done = done + [heard_code(Int(char))]
    if filled == 8 { (state, filled) = (mix(state, 0), 0) }
    if code < 128 {
      state ^= code << (8 * filled)
      filled += 1
    } else {
      (state, filled) = (mix(state, code), 0)
    }
  }

  state
}

// Returns true if the two differ at most in case.
pub inline fn are_same(first: Name, second: Name) -> Bool {
  claim result == (heard(first.spelled()) == heard(second.spelled()))

  if short_form(first) is some(one) and short_form(second) is some(other) {
    proof short_forms_compare(first.spelled(), second.spelled())
    return one == other and first.size == second.size
  }

  are_same_by_chars(first, second)
}

fn are_same_by_chars(first: Name, second: Name) -> Bool {
  claim result == (heard(first.spelled()) == heard(second.spelled()))

  if first.bytes().equals_no_case_ascii(second.bytes()) {
    proof ascii_case_is_unheard(first.spelled(), second.spelled())
    return true
  }

  var rest = second.text()
  for char in first.text().chars {
    invariant (heard(_rest) == heard(rest)) == (heard(first.spelled()) == heard(second.spelled()))

    other = rest.next_char() else return false
    if fold(char) != fold(other) { return false }
  }

  rest.is_empty()
}
