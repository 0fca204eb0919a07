// Why eight bytes at a time give the same keys and answers as a character at a time.
part of words

// A key so far. `filled` counts the ASCII characters since it was last mixed.
spec data Keyed { state: u64, filled: Int }

spec fn keyed(codes: [u32]) -> Keyed {
  claim 0 <= result.filled <= 8

  last = codes.last() else return Keyed { state: 0, filled: 0 }
  var so_far = keyed(codes[..codes.size - 1])
  if so_far.filled == 8 { so_far = Keyed { state: mix(so_far.state, 0), filled: 0 } }
  code = u64(last)
  if code >= 128 { return Keyed { state: mix(so_far.state, code), filled: 0 } }
  Keyed { state: so_far.state ^ (code <<% (8 * so_far.filled)), filled: so_far.filled + 1 }
}

proof fn ascii_case_is_unheard(first: [u8], second: [u8]) {
  require first.equals_no_case_ascii(second)
  claim heard(first) == heard(second)
  decreases first.size

  if first.size > 0 and utf8_whole(first, 0) {
    ascii_case_is_unheard(first[utf8_width(first[0])..], second[utf8_width(first[0])..])
  }
}

proof fn same_start_same_head(first: [u8], second: [u8]) {
  require every k in 0..8 { first.get(k) == second.get(k) }
  claim head_of(first) == head_of(second)
}

proof fn high_bits_show_ascii(word: [u8]) {
  require word.size <= 8
  claim (head_of(word) & high_bits == 0) == is_ascii(word)
}

proof fn short_form_bytes(word: [u8]) {
  require word.size <= 8, is_ascii(word)
  claim every k in 0..8 {
    byte_of(without_case(head_of(word)), k) == (word.get(k) else 0).lower_ascii()
  }

  high_bits_show_ascii(word)
}

proof fn short_forms_compare(first: [u8], second: [u8]) {
  require first.size <= 8, is_ascii(first), second.size <= 8, is_ascii(second)

  spec one = without_case(head_of(first))
  spec other = without_case(head_of(second))
  claim (heard(first) == heard(second)) == (one == other and first.size == second.size)

  short_form_bytes(first)
  short_form_bytes(second)
  pieces.ascii_is_bytewise(first)
  pieces.ascii_is_bytewise(second)
  same_bytes(one, other)
  prove if one == other and first.size == second.size {
    every k in 0..first.size {
      byte_of(one, k) == heard(first)[k] and heard(first)[k] == heard(second)[k]
    }
  }

  prove if heard(first) == heard(second) {
    every k in 0..8 { byte_of(one, k) == byte_of(other, k) }
  }
}

// The lowest `count` bytes.
spec fn low_bytes(bytes: u64, count: Int) -> u64 {
  require 0 <= count <= 8

  if count == 8 { bytes } else { bytes & ((u64(1) <<% (8 * count)) -% 1) }
}

proof fn one_more_byte(state: u64, bytes: u64, count: Int) {
  require 0 <= count < 8
  claim (state ^ low_bytes(bytes, count)) ^ (u64(byte_of(bytes, count)) <<% (8 * count))
    == state ^ low_bytes(bytes, count + 1) by bits
}

proof fn no_more_bytes(bytes: u64, count: Int) {
  require 0 <= count <= 8
  claim if every k in 0..8 { k < count or byte_of(bytes, k) == 0 } {
    low_bytes(bytes, count) == bytes
  } by bits
}

// Up to eight ASCII characters after `at` go into the key as one number.
proof fn key_of_codes(codes: [u32], at: Int, bytes: u64) {
  require 0 <= at <= codes.size <= at + 8
  require at == 0 or (at < codes.size and keyed(codes[..at]).filled == 8)
  require every k in at..codes.size { codes[k] == byte_of(bytes, k - at) and codes[k] < 128 }
  claim keyed(codes).filled == codes.size - at
  claim keyed(codes).state == mix(keyed(codes[..at]).state, 0) ^ low_bytes(bytes, codes.size - at)
  decreases codes.size

  if codes.size > at + 1 { key_of_codes(codes[..codes.size - 1], at, bytes) }
  if codes.size > at {
    prove codes[..codes.size - 1][..at] == codes[..at]
    one_more_byte(mix(keyed(codes[..at]).state, 0), bytes, codes.size - at - 1)
  }
}

proof fn key_of_chunk(word: [u8], at: Int) {
  require is_ascii(word), 0 <= at <= word.size <= at + 8
  require at == 0 or (at < word.size and keyed(heard(word[..at])).filled == 8)

  spec bytes = without_case(head_of(word[at..]))
  claim keyed(heard(word)).filled == word.size - at
  claim keyed(heard(word)).state == mix(keyed(heard(word[..at])).state, 0) ^ bytes

  pieces.ascii_is_bytewise(word)
  pieces.ascii_is_bytewise(word[..at])
  prove heard(word)[..at] == heard(word[..at])
  short_form_bytes(word[at..])
  key_of_codes(heard(word), at, bytes)
  no_more_bytes(bytes, word.size - at)
}
