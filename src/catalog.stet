// All of a project's spellings, each once. The set is too large for a core's cache, and only one
// core can add to it at a time, so it takes many names at once and fetches their memory ahead.
import ./name_list { Name, NameList }
import ./spellings { Spellings }

// An empty slot is 0. In any other, the bits that it takes to number the slots hold a position plus
// one. The rest are a tag from the name's hash, which spares a look at nearly every other name.
pub type Catalog { pub readonly names: NameList, slots: List<u32> } where slots.size > 0

pub fn Catalog.new() -> Catalog { Catalog { names: NameList.new(), slots: [0] } }

pub fn Catalog.into_names(take self) -> NameList { take @names }

// This many names have their memory on its way at once.
const group_size = 32

// Returns the position of each of the spellings, whether it's new or was already there.
pub simd fn Catalog.add_all(edit self, more: Spellings) -> List<u32> {
  @make_room(more.count())
  var positions = List<u32>.filled(more.count(), 0)
  var hashes = [u64(0); group_size], probes = [Probe {}; group_size]
  for start in 0..more.count() by group_size {
    size = min(group_size, more.count() - start)
    for k in 0..size {
      hashes[k] = more.hash_at(start + k)
      @slots.prefetch(@home(hashes[k]))
    }

    for k in 0..size {
      probes[k] = @probe(@home(hashes[k]), hashes[k])
      @names.prefetch_bounds(probes[k].position)
    }

    for probe in probes[..size] { @names.prefetch_bytes(probe.position) }
    for k in 0..size {
      positions[start + k] = @add(more.list.at(start + k), hashes[k], probes[k])
    }
  }

  positions
}

// A slot that has the right tag, or else an empty one, whose position is -1.
data Probe { slot: Size = 0, position: Int = -1 }

inline fn Catalog.home(self, hash: u64) -> Size { Int(hash & u64(@slots.size - 1)) }

inline fn Catalog.tag(self, hash: u64) -> u32 { u32(hash >> 32) & ~u32(@slots.size - 1) }

inline fn Catalog.probe(self, from: Size, hash: u64) -> Probe {
  mask = @slots.size - 1
  var slot = from & mask
  while (@slots[slot] != 0) & (@slots[slot] ^ @tag(hash) > u32(mask)) { slot = (slot + 1) & mask }
  Probe { slot, position: (Int(@slots[slot]) & mask) - 1 }
}

// Another name of the group may have filled the slot of `first` since that was found empty.
inline fn Catalog.add(edit self, name: Name, hash: u64, first: Probe) -> u32 {
  var probe = first
  loop {
    if probe.position < 0 {
      if @slots[probe.slot] == 0 { break }
    } else if @names.at(probe.position).is_spelled_as(name) {
      return u32(probe.position)
    }

    probe = @probe(probe.slot + 1, hash)
  }

  @names.push(name)
  @slots[probe.slot] = @tag(hash) | u32(@names.count())
  u32(@names.count() - 1)
}

const most_slots = 1 << 32

// At least a quarter of the slots stay empty, until positions have no bits to spare.
simd fn Catalog.make_room(edit self, more: Size) {
  var size = @slots.size
  if @names.count() + more >= most_slots { panic("the table is full") }
  while size < most_slots and 4 * (@names.count() + more) > 3 * size { size *= 2 }
  if size == @slots.size { return }
  @slots = [0]
  @slots.grow_to(size, 0)

  var hashes = [u64(0); group_size]
  for start in 0..@names.count() by group_size {
    count = min(group_size, @names.count() - start)
    for k in 0..count {
      hashes[k] = spellings.hash(@names.at(start + k))
      @slots.prefetch(@home(hashes[k]))
    }

    for k in 0..count {
      var slot = @home(hashes[k])
      while @slots[slot] != 0 { slot = (slot + 1) & (size - 1) }
      @slots[slot] = @tag(hashes[k]) | u32(start + k + 1)
    }
  }
}
