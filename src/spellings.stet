// A set of names that keeps each spelling once. A spelling is known by its position, which counts
// up from 0 in the order that they were added.
import ./flat_table { mix }
import ./name_list { Name, NameList, head_of, same_bytes }
import ./probing { is_on_way, is_power_of_two, is_reachable }

part proofs/spellings

// An empty slot is 0. In any other, the bits that it takes to number the slots hold a position plus
// one. The rest are a tag from the name's hash, which spares a look at nearly every other name.
pub type Spellings {
  pub readonly list: NameList,
  slots: List<u32>,
  slot_of: ProofOnly<List<Size>> = proof_only([]),
} where slots.size > 0
  claim are_different(@list.spelled)
  claim is_index(@slots, @slot_of, @list.spelled)

pub spec fn are_different(names: [[u8]]) -> Bool {
  every later in 0..names.size {
    every earlier in 0..later { names[earlier] != names[later] }
  }
}

// `room` is the number of names to expect.
pub fn Spellings.new(room: Size = 0) -> Spellings {
  claim result.list.spelled.size == 0

  var spellings = Spellings { list: NameList.new(), slots: [0] }
  spellings.make_room(room)
  spellings
}

pub fn Spellings.of(names: [Str]) -> Spellings {
  var spellings = Spellings.new()
  for name in names { _ = spellings.add(Name.of(name)) }
  spellings
}

pub fn Spellings.into_list(take self) -> NameList { take @list }

pub inline fn Spellings.count(self) -> Size { @list.count() }

pub fn Spellings.at(self, position: Size) -> Str { @list.text_at(position) }

pub inline fn Spellings.find(self, name: Name) -> Size? {
  claim result == @list.spelled.find(name.spelled())

  Size.of(@position_in(@slot_for(name, hash(name))))
}

// Returns the name's position, whether it's new or was already there.
pub inline fn Spellings.add(edit self, name: Name) -> Size {
  claim is_added(old @list.spelled, name.spelled(), @list.spelled, result)

  @make_room(1)
  @add_hashed(name, hash(name))
}

pub spec fn is_added(before: [[u8]], name: [u8], after: [[u8]], position: Int) -> Bool {
  0 <= position < after.size
    and after[position] == name
    and after == if position < before.size { before } else { before + [name] }
}

// This many names have their memory on its way at once.
const group_size = 64

// Adds a name for each of `positions`, in order, and fills that in. It's faster than `add`, which
// has to wait for a slot, then for a name's bounds, then for its bytes.
pub inline fn Spellings.add_each(edit self, name_at: fn(Size) -> Name, edit positions: [u32]) {
  claim are_among((old @list.spelled).size, @list.spelled.size, positions)
  claim (old @list.spelled).is_prefix_of(@list.spelled)
  claim every index, position in positions {
    position < @list.spelled.size
      and if name_at(index) returns name { @list.spelled[position] == name.spelled() }
  }

  var scratch = [u64(0); group_size]
  for start in 0..positions.size by group_size {
    edit hashes = scratch[..min(group_size, positions.size - start)]
    @make_room(hashes.size)
    for k, edit each in hashes {
      each = hash(name_at(start + k))
      @slots.prefetch(@home(each))
    }

    for each in hashes { @list.prefetch_bounds(@position_in(@home(each))) }
    for each in hashes { @list.prefetch_bytes(@position_in(@home(each))) }
    for k, each in hashes {
      invariant (old @list.spelled).is_prefix_of(@list.spelled)
      invariant @count() + hashes.size - k < @slots.size
      invariant are_among((old @list.spelled).size, @list.spelled.size, positions[..start + k])
      invariant every index in 0..start + k {
        positions[index] < @list.spelled.size
          and if name_at(index) returns name { @list.spelled[positions[index]] == name.spelled() }
      }

      positions[start + k] = u32(@add_hashed(name_at(start + k), each))
    }
  }
}

// Whether each position from `start` up to `end` is in the list, so that no other name was added.
pub spec fn are_among(start: Int, end: Int, positions: [u32]) -> Bool {
  every added in start..end {
    any position in positions { position == added }
  }
}

// Returns the position of each of the names.
pub simd fn Spellings.add_all(edit self, names: NameList) -> List<u32> {
  claim (old @list.spelled).is_prefix_of(@list.spelled)
  claim are_among((old @list.spelled).size, @list.spelled.size, result)
  claim result.size == names.spelled.size
  claim every index, position in result { @list.spelled.get(position) == names.spelled[index] }

  var positions = List<u32>.filled(names.count(), 0)
  @add_each(index => names.at(index), edit positions)
  positions
}

inline fn Spellings.add_hashed(edit self, name: Name, hash: u64) -> Size {
  proved require hash == hash_of(name.spelled()), @count() + 1 < @slots.size
  claim is_added(old @list.spelled, name.spelled(), @list.spelled, result)
  claim @slots.size == old @slots.size

  slot = @slot_for(name, hash)
  if @slots[slot] != 0 { return @position_in(slot) }
  position = @count()
  proof one_more(@slots, @slot_of, @list.spelled, name.spelled(), slot)
  @list.push(name)
  @slots[slot] = filled_slot(hash, position, @slots.size)
  @slot_of = proof_only(@slot_of + [slot])
  position
}

// Returns the slot that has the name, or else the empty one where it belongs.
inline fn Spellings.slot_for(self, name: Name, hash: u64) -> Size {
  proved require hash == hash_of(name.spelled())
  claim is_reachable(@slots, 0, hash, result)
  claim if @slots[result] == 0 {
    not @list.spelled.has(name.spelled())
  } else {
    @list.spelled.get(@position_in(result)) == name.spelled()
  }

  var slot = @home(hash)
  spec home = slot
  while @slots[slot] != 0 {
    invariant every passed, filled in @slots {
      if is_on_way(home, passed, slot) {
        filled != 0 and @list.spelled.get(position_of(filled, @slots.size)) != name.spelled()
      }
    }

    has_tag = @slots[slot] ^ tag(hash, @slots.size) <= u32(@slots.size - 1)
    proof slot_reads_back(hash, @position_in(slot), @slots.size)
    if has_tag and @list.at(@position_in(slot)).is_spelled_as(name) { break }
    slot = probing.next(slot, @slots.size)
  }

  slot
}

inline fn Spellings.home(self, hash: u64) -> Size { probing.home(hash, @slots.size) }

inline fn Spellings.position_in(self, slot: Size) -> Int { position_of(@slots[slot], @slots.size) }

inline fn tag(hash: u64, slot_count: Size) -> u32 { u32(hash >> 32) & ~u32.wrap(slot_count - 1) }

inline fn filled_slot(hash: u64, position: Size, slot_count: Size) -> u32 {
  tag(hash, slot_count) | u32.wrap(position + 1)
}

// It's -1 for an empty slot.
inline fn position_of(filled: u32, slot_count: Size) -> Int { (Int(filled) & (slot_count - 1)) - 1 }

// Three eighths of the slots stay empty, until positions have no bits to spare.
inline fn is_crowded(count: Int, slot_count: Size) -> Bool { 8 * count > 5 * slot_count }

const most_slots = 1 << 32

inline fn Spellings.make_room(edit self, more: Size) {
  claim identical(@list, old @list) and @count() + more < @slots.size

  if is_crowded(@count() + more, @slots.size) { @grow(@count() + more) }
}

simd fn Spellings.grow(edit self, count: Size) {
  proved require count >= @count()
  claim identical(@list, old @list) and count < @slots.size

  if count >= most_slots { panic("the table is full") }
  var size = @slots.size
  while size < most_slots and is_crowded(count, size) { size *= 2 }

  if size == @slots.size { return }

  // The old slots go first, so that both are never in memory together.
  @slots = [0]
  @slots.grow_to(size, 0)
  @slot_of = proof_only([])
  var scratch = [u64(0); group_size]
  for start in 0..@list.count() by group_size {
    // The slots are an index of the names that have been put back.
    invariant is_index(@slots, @slot_of, @list.spelled[..min(start, @list.spelled.size)])

    edit hashes = scratch[..min(group_size, @list.count() - start)]
    for k, edit each in hashes {
      invariant every done in 0..k { hashes[done] == hash_of(@list.spelled[start + done]) }

      each = hash(@list.at(start + k))
      @slots.prefetch(probing.home(each, size))
    }

    for k, each in hashes {
      invariant @slots.size == size and is_index(@slots, @slot_of, @list.spelled[..start + k])

      var slot = probing.home(each, size)
      while @slots[slot] != 0 {
        invariant is_reachable(@slots, 0, each, slot)

        slot = probing.next(slot, size)
      }

      proof one_more(@slots, @slot_of, @list.spelled[..start + k], @list.spelled[start + k], slot)
      @slots[slot] = filled_slot(each, start + k, size)
      @slot_of = proof_only(@slot_of + [slot])
    }
  }
}

// A name of up to this size is hashed with no branch on its size.
const short_size = 32

// The bytes from `short_size - size` on turn all that's past a name of that size into 0xff.
const fillers: List<u8> =
  List.filled_by(2 * short_size, at => if at < short_size { 0 } else { 0xff })

inline fn hash(name: Name) -> u64 {
  claim result == hash_of(name.spelled())

  if name.size <= short_size and name.run_on.size >= short_size {
    short_hash(name.run_on, name.size)
  } else {
    rare_hash(name)
  }
}

// Each has a byte that no UTF-8 text does, so a name can't make a factor 0.
const salts: [u64; 4] = [
  0xa076_1d64_78bd_64fb, 0xe703_7ed1_a0b4_28fd, 0x8ebc_6af0_9c88_c6f9, 0x5899_65cc_7537_4cfa,
]

inline fn short_hash(bytes: [u8], size: Size) -> u64 {
  require bytes.size >= short_size, size <= short_size
  claim result == short_hash_of(bytes[..size])

  var words = salts
  for k in 0..4 {
    invariant every index in 0..4 {
      words[index]
        == if index < k { salts[index] ^ filled_word(bytes[..size], index) } else { salts[index] }
    }

    proof word_is_filled(bytes, size, k)
    words[k] ^= bytes.load_le64(8 * k) | fillers.load_le64(short_size - size + 8 * k)
  }

  folded_product(words[0], words[1]) ^ folded_product(words[2], words[3])
}

inline fn folded_product(first: u64, second: u64) -> u64 {
  (first *% second) ^ first.mul_high(second)
}

fn rare_hash(name: Name) -> u64 {
  claim result == hash_of(name.spelled())

  if name.size <= short_size {
    var bytes = [u8(0); short_size]
    bytes[..name.size].copy_from(name.bytes())
    return short_hash(bytes, name.size)
  }

  var state = u64(name.size)
  for index in 0..name.size.ceil_div(short_size) {
    invariant state == long_hash_of(name.spelled(), index)

    at = min(index * short_size, name.size - short_size)
    state = mix(state, short_hash(name.run_on[at..], short_size))
  }

  state
}
