// Lists of numbers in as few bytes as they need. A number's lowest three bits count its bytes after
// the first. Unlike LEB128, that takes no branch to write or to read.

// `bytes` has room to load or store eight from any number's start.
pub type Packed { bytes: List<u8> = [], pub readonly end: Size = 0 }

pub type Number = Int where 0 <= it < 1 << 61

pub fn Packed.new() -> Packed { Packed {} }

pub inline fn Packed.push(edit self, number: Number) {
  if @end + 8 > @bytes.size { @bytes.grow_by(1024, 0) }
  bits = u64(number) << 3
  extra = ((bits | 1).bit_width() - 1) / 8
  @bytes.store_le64(@end, bits | u64(extra))
  @end += extra + 1
}

// Returns a copy that has no spare capacity, for keeping.
pub fn Packed.trimmed(self) -> Packed {
  Packed { bytes: copy @bytes.first_items(@end + 8), end: @end }
}

// Returns the number at `at`, which starts as 0, and moves it to the next.
pub inline fn Packed.next(self, edit at: Size) -> Number {
  bits = @bytes.load_le64(at)
  extra = Int(bits & 7)
  at += extra + 1
  Int((bits & (u64.max_value() >> (56 - 8 * extra))) >> 3)
}
