// A hash table with open addressing that stores nothing but positions, four bytes each. The keys
// stay in a list of the caller's, so each call takes a function that says whether the key at a
// position is the one that's wanted.

const empty = u32.max_value()

// The number of slots is a power of two, and at least half are empty, so a search soon ends.
pub type FlatTable { slots: List<u32>, pub readonly room: Size } where slots.size > 0

// Returns a table with room for at least this many positions.
pub fn FlatTable.new(count: Size) -> FlatTable {
  var room = 8
  while room < count { room *= 2 }
  FlatTable { slots: List.filled(2 * room, empty), room }
}

// Doubles the table. It has to be told each position's hash again.
pub fn FlatTable.grow(edit self, hash_of: fn(Size) -> u64) {
  var larger = FlatTable.new(@slots.size)
  for position in @slots {
    if position != empty {
      _ = larger.find_or_add(hash_of(position), position, _ => false)
    }
  }

  self = larger
}

pub inline fn FlatTable.find(self, hash: u64, is_wanted: fn(Size) -> Bool) -> Size? {
  position = @slots[@slot_for(hash, is_wanted)]
  if position == empty { none } else { Int(position) }
}

// Starts to fetch the slot where a search for this hash begins.
pub inline fn FlatTable.prefetch(self, hash: u64) {
  @slots.prefetch(Int(hash & u64(@slots.size - 1)))
}

// Returns the stored position whose key is wanted. If there's none, stores and returns `position`.
pub inline fn FlatTable.find_or_add(
  edit self,
  hash: u64,
  position: Size,
  is_wanted: fn(Size) -> Bool,
) -> Size {
  slot = @slot_for(hash, is_wanted)
  if @slots[slot] != empty { return Int(@slots[slot]) }
  if @room == 0 or position >= empty { panic("the table is full") }
  @slots[slot] = u32(position)
  @room -= 1
  position
}

// Returns the slot that has the wanted key, or else the empty one where it belongs.
inline fn FlatTable.slot_for(self, hash: u64, is_wanted: fn(Size) -> Bool) -> Size {
  mask = @slots.size - 1
  var slot = Int(hash & u64(mask))
  while @slots[slot] != empty and not is_wanted(Int(@slots[slot])) { slot = (slot + 1) & mask }
  slot
}

// Adds a value to a running hash. Each bit of either one affects both ends of the result. The
// factor is 2^64 over the golden ratio.
pub inline fn mix(hash: u64, value: u64) -> u64 {
  factor = u64(0x9e37_79b9_7f4a_7c15)
  combined = hash ^ value
  (combined *% factor) ^ combined.mul_high(factor)
}
