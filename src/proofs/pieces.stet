// Why the bit masks give the same pieces as going a character at a time.
part of pieces

spec fn is_short_ascii(name: [u8]) -> Bool {
  name.size < 64 and every byte in name { byte < 128 }
}

// Whether a piece of an ASCII name starts or ends at `at`.
spec fn is_edge(name: [u8], at: Int) -> Bool {
  opaque

  is_break(kind(name, at - 1), kind(name, at), kind(name, at + 1))
}

spec fn is_kept(name: [u8], at: Int, with_underscores: Bool) -> Bool {
  0 <= at < name.size and (with_underscores or name[at] != '_')
}

// The masks have the starts and the ends of the pieces from `from` on.
spec fn are_marked(name: [u8], from: Int, with_underscores: Bool, starts: u64, ends: u64) -> Bool {
  is_short_ascii(name)
    and 0 <= from <= name.size
    and is_edge(name, from)
    and (every k in 0..64 {
      has_bit(starts, k) == (k >= from and is_edge(name, k) and is_kept(name, k, with_underscores))
    })
    and every k in 0..64 {
      has_bit(ends, k) == (k > from and is_edge(name, k) and is_kept(name, k - 1, with_underscores))
    }
}

// What the shifts in `Kinds.edges` do to one bit.
proof fn edge_bits(kinds: Kinds, size: Int, with_underscores: Bool, k: Int) {
  require 0 <= size < 64, 0 <= k < 64, kinds.own == (u64(1) <<% size) -% 1

  spec breaks = k == 0
    or k == size
    or has_bit(kinds.underscores, k)
    or has_bit(kinds.underscores, k - 1)
    or has_bit(kinds.digits, k) != has_bit(kinds.digits, k - 1)
    or (has_bit(kinds.capitals, k)
      and (has_bit(kinds.smalls, k - 1) or has_bit(kinds.smalls, k + 1)))
  claim has_bit(kinds.edges(with_underscores).0, k)
    == (breaks and k < size and (with_underscores or not has_bit(kinds.underscores, k))) by bits
  claim has_bit(kinds.edges(with_underscores).1, k)
    == (breaks
      and 0 < k <= size
      and (with_underscores or not has_bit(kinds.underscores, k - 1))) by bits
}

proof fn masks_mark_pieces(name: [u8], kinds: Kinds, with_underscores: Bool) {
  require name.size < 64, kinds.own == (u64(1) <<% name.size) -% 1
  require kinds.capitals | kinds.smalls | kinds.digits | kinds.underscores == kinds.own
  require every k in 0..64 {
    has_bit(kinds.capitals, k) == (k < name.size and name[k] is 'A'..='Z')
  }

  require every k in 0..64 {
    has_bit(kinds.smalls, k) == (k < name.size and name[k] is 'a'..='z')
  }

  require every k in 0..64 {
    has_bit(kinds.digits, k) == (k < name.size and name[k] is '0'..='9')
  }

  require every k in 0..64 {
    has_bit(kinds.underscores, k) == (k < name.size and name[k] == '_')
  }

  spec edges = kinds.edges(with_underscores)
  claim are_marked(name, 0, with_underscores, edges.0, edges.1)

  prove every k in 0..name.size {
    has_bit(kinds.own, k) and name[k] < 128 and kind(name, k) is not :other
  }

  prove every k in 0..64 {
    has_bit(edges.0, k) == (is_edge(name, k) and is_kept(name, k, with_underscores))
      and has_bit(edges.1, k) == (is_edge(name, k) and is_kept(name, k - 1, with_underscores))
  } by {
    edge_bits(kinds, name.size, with_underscores, k)
    unfold is_edge(name, k)
  }
}

// A piece ends at the next edge, and an underscore is a piece by itself.
proof fn ends_at_next_edge(name: [u8], at: Int) {
  require is_short_ascii(name), 0 <= at < name.size

  spec end = piece_end(name, at)
  claim is_edge(name, end) and every k in at + 1..end { not is_edge(name, k) }
  claim if name[at] == '_' { end == at + 1 } else { name[end - 1] != '_' }

  decreases name.size - at

  if not is_edge(name, at + 1) { ends_at_next_edge(name, at + 1) }
}

// The lowest bits are those of the next piece, and the others are those of the rest.
proof fn first_marked(name: [u8], from: Int, with_underscores: Bool, starts: u64, ends: u64) {
  require are_marked(name, from, with_underscores, starts, ends)

  spec start = masks.first_set_bit(starts)
  spec end = masks.first_set_bit(ends)
  claim if starts == 0 { pieces_from(name, from, with_underscores).size == 0 }
  claim if starts != 0 {
    start < end <= name.size
      and pieces_from(name, from, with_underscores)
        == [name[start..end]] + pieces_from(name, end, with_underscores)
  }

  claim if starts != 0 {
    are_marked(
      name,
      end,
      with_underscores,
      masks.clear_first_set_bit(starts),
      masks.clear_first_set_bit(ends),
    )
  }

  decreases name.size - from

  if from < name.size {
    ends_at_next_edge(name, from)
    if not is_kept(name, from, with_underscores) {
      first_marked(name, from + 1, with_underscores, starts, ends)
    }
  }
}

pub proof fn ascii_is_bytewise(word: [u8]) {
  require every byte in word { byte < 128 }
  claim utf8_chars(word).size == word.size
  claim every at, byte in word {
    utf8_chars(word)[at] == byte and heard(word)[at] == byte.lower_ascii()
  }

  if word.size > 0 { ascii_is_bytewise(word[1..]) }
}

// Small letters go on to the end of their piece, and capitals to the end of theirs.
proof fn kinds_in_piece(name: [u8], at: Int) {
  require 0 <= at < name.size

  spec end = piece_end(name, at)

  require every k in at..end { name[k] < 128 }

  claim every k in at + 1..end { name[k] != 0 and kind(name, k) == kind(name, at + 1) }
  claim end == at + 1 or kind(name, at + 1) is :small or kind(name, at + 1) == kind(name, at)

  decreases name.size - at

  if end > at + 1 { kinds_in_piece(name, at + 1) }
}

pub proof fn pieces_are_regular(name: [u8], at: Int, with_underscores: Bool) {
  claim every piece in pieces_from(name, at, with_underscores) { is_regular(piece) }
  decreases name.size - at

  if 0 <= at < name.size {
    end = piece_end(name, at)
    if every k in at..end { name[k] < 128 } { kinds_in_piece(name, at) }
    pieces_are_regular(name, end, with_underscores)
  }
}
