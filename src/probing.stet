// How both kinds of hash table search. A search starts at a hash's home, and goes on from slot to
// slot, wrapping around at the end, until it finds its key or an empty slot.

pub spec fn is_power_of_two(size: Int) -> Bool { 0 < size <= 1 << 56 and size & (size - 1) == 0 }

pub inline fn home(hash: u64, slot_count: Size) -> Size {
  require slot_count > 0
  claim result < slot_count

  Int(hash & u64(slot_count - 1))
}

pub inline fn next(slot: Size, slot_count: Size) -> Size {
  proved require slot < slot_count and is_power_of_two(slot_count)
  claim result == if slot + 1 == slot_count { 0 } else { slot + 1 } by bits

  (slot + 1) & (slot_count - 1)
}

pub proof fn doubling(size: Size) {
  require is_power_of_two(size), size < 1 << 56
  claim is_power_of_two(2 * size) by bits
}

// Whether a search that starts at `home` passes `slot` on its way to `goal`.
pub spec fn is_on_way(home: Int, slot: Int, goal: Int) -> Bool {
  if home <= goal { home <= slot < goal } else { slot >= home or slot < goal }
}

// No empty slot stops a search for this hash before it gets to `goal`.
pub spec fn is_reachable(slots: [u32], empty: u32, hash: u64, goal: Int) -> Bool {
  0 <= goal < slots.size <= 1 << 48 and every slot in 0..slots.size {
    if is_on_way(home(hash, slots.size), slot, goal) { slots[slot] != empty }
  }
}
