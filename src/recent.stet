// Remembers the short names that a scan met lately, which is what most of a file's names are. No
// branch could predict which, so this recalls them without one, and leaves the rest to the caller.
import ./name_map { Offset, Stretch }

const short_size = 16

// A short name's key is its bytes, filled out with 0xff, which no UTF-8 text has. Every longer
// name's key is all 0xff, and is never remembered.
data Key { low: u64 = 0, high: u64 = 0 }

const fillers: List<Key> = List.filled_by(65, size => {
  kept = if size <= short_size { size } else { 0 }
  Key { low: filler_after(kept), high: filler_after(kept - 8) }
})

fn filler_after(size: Int) -> u64 {
  if size >= 8 { 0 } else { u64.max_value() <<% (8 * max(size, 0)) }
}

inline fn key_at(stretch: Stretch, start: Offset) -> Key {
  filler = fillers[stretch.rough_size(start)]
  Key {
    low: stretch.text.load_le64(start) | filler.low,
    high: stretch.text.load_le64(start + 8) | filler.high,
  }
}

// Each key has one place, where it pushes out any other.
const place_bits = 11

inline fn Key.place(self) -> Size {
  Int(((@low *% 0x9e37_79b9_7f4a_7c15) +% (@high *% 0xff51_afd7_ed55_8ccd)) >> (64 - place_bits))
}

// A name is only recalled during the visit to a folder in which it was remembered.
data Entry { key: Key = Key {}, visit: u32 = 0, spelling: u32 = 0 }

pub type Recent { entries: List<Entry> } where entries.size == 1 << place_bits

pub fn Recent.new() -> Recent { Recent { entries: List.filled(1 << place_bits, Entry {}) } }

pub const most_at_once = 128

// Gives the spellings of the names that it recalls. It lists the indexes of the others in `missed`,
// and returns their count.
pub simd fn Recent.recall(
  self,
  stretch: Stretch,
  starts: [Offset],
  visit: u32,
  edit spellings: [u32],
  edit missed: [u8; most_at_once],
) -> Size {
  require starts.size <= most_at_once, spellings.size == starts.size

  var count = 0
  for index, start in starts {
    key = key_at(stretch, start)
    entry = @entries[key.place()]
    spellings[index] = entry.spelling
    differences = (entry.key.low ^ key.low) | (entry.key.high ^ key.high) | u64(entry.visit ^ visit)
    missed[count] = u8(index)
    count += Int(differences != 0)
  }

  count
}

// A longer name is filed under visit 0, which is never asked for.
pub inline fn Recent.remember(
  edit self,
  stretch: Stretch,
  start: Offset,
  visit: u32,
  spelling: u32,
) {
  key = key_at(stretch, start)
  is_short = stretch.rough_size(start) <= short_size
  @entries[key.place()] = Entry { key, visit: visit * u32(is_short), spelling }
}
