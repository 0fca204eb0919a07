// Why a name that's in the set is always found.
part of spellings

// Each name is in a slot that a search for it reaches, and the other slots are empty.
spec fn is_index(slots: [u32], slot_of: [Int], names: [[u8]]) -> Bool {
  is_power_of_two(slots.size)
    and slot_of.size == names.size
    and names.size < slots.size <= most_slots
    and (every position, slot in slot_of {
      is_reachable(slots, 0, hash_of(names[position]), slot)
        and slots[slot] == filled_slot(hash_of(names[position]), position, slots.size)
        and slots[slot] != 0
        and position_of(slots[slot], slots.size) == position
    })
    and every slot, filled in slots {
      filled == 0 or slot_of.get(position_of(filled, slots.size)) == slot
    }
}

proof fn slot_reads_back(hash: u64, position: Size, slot_count: Size) {
  require is_power_of_two(slot_count), position + 1 < slot_count <= most_slots

  spec filled = filled_slot(hash, position, slot_count)
  claim filled != 0 and position_of(filled, slot_count) == position by bits
  claim filled ^ tag(hash, slot_count) <= slot_count - 1 by bits
}

proof fn one_more(slots: [u32], slot_of: [Int], names: [[u8]], name: [u8], slot: Int) {
  require is_index(slots, slot_of, names), names.size + 1 < slots.size
  require is_reachable(slots, 0, hash_of(name), slot), slots[slot] == 0

  spec filled = filled_slot(hash_of(name), names.size, slots.size)
  claim is_index(slots.with_item_at(slot, filled), slot_of + [slot], names + [name])

  slot_reads_back(hash_of(name), names.size, slots.size)
}

// A name's hash depends only on its own bytes, and not on those that follow it.
spec fn hash_of(name: [u8]) -> u64 {
  opaque

  if name.size <= short_size { return short_hash_of(name) }
  long_hash_of(name, name.size.ceil_div(short_size))
}

spec fn long_hash_of(name: [u8], count: Int) -> u64 {
  require name.size > short_size

  if count <= 0 { return u64(name.size % (1 << 64)) }
  at = min((count - 1) * short_size, name.size - short_size)
  mix(long_hash_of(name, count - 1), short_hash_of(name[at..at + short_size]))
}

spec fn short_hash_of(name: [u8]) -> u64 {
  folded_product(salts[0] ^ filled_word(name, 0), salts[1] ^ filled_word(name, 1))
    ^ folded_product(salts[2] ^ filled_word(name, 2), salts[3] ^ filled_word(name, 3))
}

spec fn filled_word(name: [u8], index: Int) -> u64 {
  opaque

  claim every k in 0..8 { byte_of(result, k) == (name.get(8 * index + k) else 0xff) }

  head_of(range_list(0, 8).map(k => name.get(8 * index + k) else 0xff))
}

proof fn bytes_of_or(first: u64, second: u64) {
  claim every k in 0..8 {
    byte_of(first | second, k) == byte_of(first, k) | byte_of(second, k)
  } by bits
}

proof fn word_is_filled(bytes: [u8], size: Int, index: Int) {
  require 0 <= size <= short_size <= bytes.size, 0 <= index < 4

  spec loaded = bytes.load_le64(8 * index)
  spec filler = fillers.load_le64(short_size - size + 8 * index)
  claim loaded | filler == filled_word(bytes[..size], index)

  loaded_word_has_bytes(bytes, 8 * index)
  bytes_of_or(loaded, filler)
  prove every k in 0..8 {
    byte_of(filler, k) == if 8 * index + k < size { 0 } else { 0xff }
  }

  prove every k in 0..8 {
    byte_of(loaded | filler, k) == byte_of(filled_word(bytes[..size], index), k)
  }
}
