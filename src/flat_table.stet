// A hash table with open addressing that stores nothing but positions, four bytes each. The keys
// stay in a list of the caller's, so each call takes a function that says whether the key at a
// position is the one that's wanted.
import ./probing { is_on_way, is_power_of_two, is_reachable }

const empty = u32.max_value()

// The number of slots is a power of two, and at least half are empty, so a search soon ends. For
// claims, `stored` has each position's hash, and `slot_of` its slot.
pub type FlatTable {
  slots: List<u32>,
  pub readonly room: Size,
  pub readonly stored: ProofOnly<SpecMap<Int, u64>> = proof_only(SpecMap<Int, u64>()),
  slot_of: ProofOnly<SpecMap<Int, Int>> = proof_only(SpecMap<Int, Int>()),
} where slots.size > 0
  claim is_power_of_two(@slots.size)
  claim every position, hash in @stored {
    @slot_of.get(position) is some(slot)
      and is_reachable(@slots, empty, hash, slot)
      and @slots[slot] == position
      and 0 <= position < empty
  }
  claim every slot, position in @slots {
    position == empty or (@stored.has(position) and @slot_of.get(position) == slot)
  }

// Returns a table with room for at least this many positions.
pub fn FlatTable.new(count: Size) -> FlatTable {
  claim every position: Int { not result.stored.has(position) }

  var room = 8
  while room < count {
    invariant room >= 8 and (room > 1 << 48 or is_power_of_two(2 * room))

    proof if room < 1 << 48 { probing.doubling(2 * room) }
    room *= 2
  }

  FlatTable { slots: List.filled(2 * room, empty), room }
}

// Doubles the table. It has to be told each position's hash again.
pub fn FlatTable.grow(edit self, hash_of: fn(Size) -> u64) {
  proved require every position, hash in @stored {
    if hash_of(position) returns again { again == hash }
  }

  claim every position: Int { @stored.get(position) == (old @stored).get(position) }

  var larger = FlatTable.new(@slots.size)
  for at, position in @slots {
    invariant every other: Int {
      larger.stored.get(other)
        == if @slot_of.get(other) is some(slot) and slot < at { @stored.get(other) } else { none }
    }

    if position != empty {
      _ = larger.find_or_add(hash_of(position), position, _ => false)
    }
  }

  self = larger
}

pub inline fn FlatTable.find(self, hash: u64, is_wanted: fn(Size) -> Bool) -> Size? {
  claim if result is some(found) {
    @stored.has(found) and answer(is_wanted, found) == true
  } else {
    every position, other in @stored { other != hash or answer(is_wanted, position) == false }
  }

  position = @slots[@slot_for(hash, is_wanted)]
  if position == empty { none } else { Int(position) }
}

// Starts to fetch the slot where a search for this hash begins.
pub inline fn FlatTable.prefetch(self, hash: u64) {
  @slots.prefetch(probing.home(hash, @slots.size))
}

// Returns the stored position whose key is wanted. If there's none, stores and returns `position`.
pub inline fn FlatTable.find_or_add(
  edit self,
  hash: u64,
  position: Size,
  is_wanted: fn(Size) -> Bool,
) -> Size {
  proved require not @stored.has(position)
  claim if result == position {
    identical(@stored, (old @stored).with_entry(position, hash))
      and every earlier, other in old @stored {
        other != hash or answer(is_wanted, earlier) == false
      }
  } else {
    identical(@stored, old @stored) and @stored.has(result) and answer(is_wanted, result) == true
  }

  slot = @slot_for(hash, is_wanted)
  if @slots[slot] != empty { return Int(@slots[slot]) }
  if @room == 0 or position >= empty { panic("the table is full") }
  @slots[slot] = u32(position)
  @room -= 1
  @stored = proof_only(@stored.with_entry(position, hash))
  @slot_of = proof_only(@slot_of.with_entry(position, slot))
  position
}

// This is for claims, to which it's none if the call doesn't return.
fn answer(is_wanted: fn(Size) -> Bool, position: Size) -> Bool? { is_wanted(position) }

// Returns the slot that has the wanted key, or else the empty one where it belongs.
inline fn FlatTable.slot_for(self, hash: u64, is_wanted: fn(Size) -> Bool) -> Size {
  claim is_reachable(@slots, empty, hash, result)
  claim if @slots[result] != empty {
    answer(is_wanted, @slots[result]) == true
  } else {
    every position, other in @stored { other != hash or answer(is_wanted, position) == false }
  }

  var slot = probing.home(hash, @slots.size)
  spec home = slot
  while @slots[slot] != empty and not is_wanted(Int(@slots[slot])) {
    invariant every passed, position in @slots {
      if is_on_way(home, passed, slot) {
        position != empty and answer(is_wanted, position) == false
      }
    }

    slot = probing.next(slot, @slots.size)
  }

  slot
}

// Adds a value to a running hash. Each bit of either one affects both ends of the result. The
// factor is 2^64 over the golden ratio.
pub inline fn mix(hash: u64, value: u64) -> u64 {
  factor = u64(0x9e37_79b9_7f4a_7c15)
  combined = hash ^ value
  (combined *% factor) ^ combined.mul_high(factor)
}
