// A set of keys that may also claim to have a few others. It's small enough to stay in the cache.

pub type KeyFilter { bits: [u64; 1024] = [0; 1024] }

pub fn KeyFilter.new() -> KeyFilter { KeyFilter {} }

pub fn KeyFilter.add(edit self, key: u64) {
  claim @may_have(key)
  claim every other: u64 {
    if (old self).may_have(other) { @may_have(other) }
  }

  bit = bit_for(key)
  @bits[bit / 64] |= u64(1) << (bit % 64)
}

pub inline fn KeyFilter.may_have(self, key: u64) -> Bool {
  bit = bit_for(key)
  (@bits[bit / 64] >> (bit % 64)) & 1 == 1
}

inline fn bit_for(key: u64) -> Size { Int((key *% 0x9e37_79b9_7f4a_7c15) >> 48) }
