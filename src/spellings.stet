// A set of names that keeps each spelling once. A spelling is known by its position, which counts
// up from 0 in the order that they were added.
import ./flat_table { mix }
import ./name_list { Name, NameList }

// An empty slot is 0. In any other, the bits that it takes to number the slots hold a position plus
// one. The rest are a tag from the name's hash, which spares a look at nearly every other name.
pub type Spellings { pub readonly list: NameList, slots: List<u32> } where slots.size > 0

// `room` is the number of names to expect.
pub fn Spellings.new(room: Size = 0) -> Spellings {
  var spellings = Spellings { list: NameList.new(), slots: [0] }
  spellings.make_room(room)
  spellings
}

pub fn Spellings.of(names: [Str]) -> Spellings {
  var spellings = Spellings.new()
  for name in names { _ = spellings.add(Name.of(name)) }
  spellings
}

pub fn Spellings.into_list(take self) -> NameList { take @list }

pub inline fn Spellings.count(self) -> Size { @list.count() }

pub fn Spellings.at(self, position: Size) -> Str { @list.text_at(position) }

pub inline fn Spellings.find(self, name: Name) -> Size? {
  Size.of(@position_in(@slot_for(name, hash(name))))
}

// Returns the name's position, whether it's new or was already there.
pub inline fn Spellings.add(edit self, name: Name) -> Size {
  @make_room(1)
  @add_hashed(name, hash(name))
}

// This many names have their memory on its way at once.
const group_size = 64

// Adds `count` names in order, and calls `found` with each one's index, name and position. It's
// faster than `add`, which has to wait for a slot, then for a name's bounds, then for its bytes.
pub inline fn Spellings.add_each(
  edit self,
  count: Size,
  name_at: fn(Size) -> Name,
  found: fn(Size, Size),
) {
  var scratch = [u64(0); group_size]
  for start in 0..count by group_size {
    edit hashes = scratch[..min(group_size, count - start)]
    @make_room(hashes.size)
    for k, edit each in hashes {
      each = hash(name_at(start + k))
      @slots.prefetch(@home(each))
    }

    for each in hashes { @list.prefetch_bounds(@position_in(@home(each))) }
    for each in hashes { @list.prefetch_bytes(@position_in(@home(each))) }
    for k, each in hashes { found(start + k, @add_hashed(name_at(start + k), each)) }
  }
}

// Returns the position of each of the names.
pub simd fn Spellings.add_all(edit self, names: NameList) -> List<u32> {
  var positions = List<u32>.filled(names.count(), 0)
  @add_each(
    names.count(),
    index => names.at(index),
    (index, position) => { positions[index] = u32(position) },
  )
  positions
}

inline fn Spellings.add_hashed(edit self, name: Name, hash: u64) -> Size {
  slot = @slot_for(name, hash)
  if @slots[slot] != 0 { return @position_in(slot) }
  @list.push(name)
  @slots[slot] = @tag(hash) | u32(@count())
  @count() - 1
}

// Returns the slot that has the name, or else the empty one where it belongs.
inline fn Spellings.slot_for(self, name: Name, hash: u64) -> Size {
  mask = @slots.size - 1
  var slot = @home(hash)
  while @slots[slot] != 0 {
    has_tag = @slots[slot] ^ @tag(hash) <= u32(mask)
    if has_tag and @list.at(@position_in(slot)).is_spelled_as(name) { break }
    slot = (slot + 1) & mask
  }

  slot
}

inline fn Spellings.home(self, hash: u64) -> Size { Int(hash & u64(@slots.size - 1)) }

inline fn Spellings.tag(self, hash: u64) -> u32 { u32(hash >> 32) & ~u32(@slots.size - 1) }

// It's -1 for an empty slot.
inline fn Spellings.position_in(self, slot: Size) -> Int {
  (Int(@slots[slot]) & (@slots.size - 1)) - 1
}

// Three eighths of the slots stay empty, until positions have no bits to spare.
inline fn is_crowded(count: Int, slot_count: Size) -> Bool { 8 * count > 5 * slot_count }

const most_slots = 1 << 32

inline fn Spellings.make_room(edit self, more: Size) {
  if is_crowded(@count() + more, @slots.size) { @grow(@count() + more) }
}

simd fn Spellings.grow(edit self, count: Size) {
  if count >= most_slots { panic("the table is full") }
  var size = @slots.size
  while size < most_slots and is_crowded(count, size) { size *= 2 }
  if size == @slots.size { return }

  // The old slots go first, so that both are never in memory together.
  @slots = [0]
  @slots.grow_to(size, 0)
  var scratch = [u64(0); group_size]
  for start in 0..@count() by group_size {
    edit hashes = scratch[..min(group_size, @count() - start)]
    for k, edit each in hashes {
      each = hash(@list.at(start + k))
      @slots.prefetch(@home(each))
    }

    for k, each in hashes {
      var slot = @home(each)
      while @slots[slot] != 0 { slot = (slot + 1) & (size - 1) }
      @slots[slot] = @tag(each) | u32(start + k + 1)
    }
  }
}

// A name of up to this size is hashed with no branch on its size.
const short_size = 32

// The bytes from `short_size - size` on turn all that's past a name of that size into 0xff.
const fillers: List<u8> =
  List.filled_by(2 * short_size, at => if at < short_size { 0 } else { 0xff })

inline fn hash(name: Name) -> u64 {
  if name.size <= short_size and name.run_on.size >= short_size {
    short_hash(name.run_on, name.size)
  } else {
    rare_hash(name)
  }
}

// Each constant has a byte that no UTF-8 text does, so a name can't make a factor 0.
inline fn short_hash(bytes: [u8], size: Size) -> u64 {
  require bytes.size >= short_size, size <= short_size

  var words: [u64; 4] = [
    0xa076_1d64_78bd_64fb, 0xe703_7ed1_a0b4_28fd, 0x8ebc_6af0_9c88_c6f9, 0x5899_65cc_7537_4cfa,
  ]
  for k in 0..4 {
    words[k] ^= bytes.load_le64(8 * k) | fillers.load_le64(short_size - size + 8 * k)
  }

  folded_product(words[0], words[1]) ^ folded_product(words[2], words[3])
}

inline fn folded_product(first: u64, second: u64) -> u64 {
  (first *% second) ^ first.mul_high(second)
}

fn rare_hash(name: Name) -> u64 {
  if name.size <= short_size {
    var bytes = [u8(0); short_size]
    bytes[..name.size].copy_from(name.bytes())
    return short_hash(bytes, name.size)
  }

  var state = u64(name.size)
  for at in 0..name.size by short_size {
    state = mix(state, short_hash(name.run_on[min(at, name.size - short_size)..], short_size))
  }

  state
}
