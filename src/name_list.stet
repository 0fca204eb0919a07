// Keeps names end to end in one buffer. A name is known by its position, which counts up from 0 in
// the order that they were added.
import masks

// A name is the first `size` bytes of `run_on`, which goes on to the end of its buffer. That lets
// code load a fixed number of bytes, and not branch on the size.
pub data Name { run_on: [u8], size: Size } where size <= run_on.size

// The name's bytes, for claims.
pub spec fn Name.spelled(self) -> [u8] { @run_on[..@size] }

pub inline fn Name.of(text: Str) -> Name { Name { run_on: text.bytes, size: text.size } }

pub inline fn Name.bytes(self) -> [u8] { @run_on[..@size] }

pub fn Name.text(self) -> Str {
  claim result.bytes == @spelled()

  @bytes().utf8() else panic("a name is whole characters")
}

pub inline fn Name.part(self, start: Size, end: Size) -> Name {
  Name { run_on: @run_on[start..], size: end - start }
}

const byte_masks: [u64; 9] = [
  0, 0xff, 0xffff, 0xff_ffff, 0xffff_ffff, 0xff_ffff_ffff, 0xffff_ffff_ffff, 0xff_ffff_ffff_ffff,
  0xffff_ffff_ffff_ffff,
]

// Returns the first eight bytes as a number, with zeros in place of any past the name's end.
pub inline fn Name.head(self) -> u64 {
  claim result == head_of(@spelled())

  bytes = if @run_on.size >= 8 { @run_on.load_le64(0) } else { @run_on.load_le64_padded() }
  bytes & byte_masks[min(@size, 8)]
}

// The same, for claims.
pub spec fn head_of(bytes: [u8]) -> u64 {
  opaque

  claim every k in 0..8 { byte_of(result, k) == (bytes.get(k) else 0) }

  spec byte = range_list(0, 8).map(k => u64(bytes.get(k) else 0))
  byte[0]
    | (byte[1] << 8)
    | (byte[2] << 16)
    | (byte[3] << 24)
    | (byte[4] << 32)
    | (byte[5] << 40)
    | (byte[6] << 48)
    | (byte[7] << 56)
}

pub proof fn same_bytes(first: u64, second: u64) {
  claim if every k in 0..8 { byte_of(first, k) == byte_of(second, k) } { first == second } by bits
}

// This many bytes of a name are compared or copied at once.
const stride = 32

pub inline fn Name.is_spelled_as(self, other: Name) -> Bool {
  claim result == (@spelled() == other.spelled())

  if @size != other.size { return false }
  if @size > stride or min(@run_on.size, other.run_on.size) < stride {
    return @bytes() == other.bytes()
  }

  differences = masks.bitmask_x32(k => @run_on[k] != other.run_on[k])
  differences.trailing_zeros() >= @size
}

// Every name in a list is followed by at least this many bytes.
pub const padding = 72

// A rising list of offsets. `lows` has their low 32 bits. Past 4 GB, `wraps` has the position of
// the first one in each further 4 GB.
type Bounds { lows: List<u32>, wraps: List<Size> = [], values: ProofOnly<List<Size>> }
  where lows.size > 0
  claim @values.size == @lows.size
  claim every at, value in @values {
    @lows[at] == value % (1 << 32) and value <= @values[@values.size - 1]
  }
  claim @wraps.size == @values[@values.size - 1] >> 32
  claim every wrap, first in @wraps {
    first < @values.size and every at, value in @values { (first <= at) == (wrap < value >> 32) }
  }

fn Bounds.new() -> Bounds { Bounds { lows: [0], values: proof_only([0]) } }

inline fn Bounds.at(self, position: Size) -> Size {
  claim position < @values.size and result == @values[position]

  if @wraps.is_empty() { @lows[position] } else { @far(position) }
}

fn Bounds.far(self, position: Size) -> Size {
  claim position < @values.size and result == @values[position]

  (@wraps.partition_point(first => first <= position) << 32) + @lows[position]
}

inline fn Bounds.push(edit self, bound: Size) {
  proved require bound >= @values[@values.size - 1]
  claim @values == old @values + [bound]

  while @wraps.size < bound >> 32 { @wraps.push(@lows.size) }
  @lows.push(u32.wrap(bound))
  @values = proof_only(@values + [bound])
}

// The name at a position runs from its bound to the next. `spelled` has the names, for claims.
pub type NameList {
  buffer: List<u8>,
  bounds: Bounds,
  pub readonly spelled: ProofOnly<List<List<u8>>>,
}
  claim @bounds.values.size == @spelled.size + 1
  claim @bounds.values[@spelled.size] <= @buffer.size
  claim every at, name in @spelled {
    @bounds.values[at] <= @bounds.values[at + 1] <= @buffer.size
      and name == @buffer[@bounds.values[at]..@bounds.values[at + 1]]
  }

pub fn NameList.new() -> NameList {
  claim result.spelled.size == 0

  NameList { buffer: [], bounds: Bounds.new(), spelled: proof_only([]) }
}

pub fn NameList.of(names: [Str]) -> NameList {
  var list = NameList.new()
  for name in names { list.push(Name.of(name)) }
  list
}

pub inline fn NameList.count(self) -> Size {
  claim result == @spelled.size

  @bounds.lows.size - 1
}

pub inline fn NameList.at(self, position: Size) -> Name {
  claim position < @spelled.size and result.spelled() == @spelled[position]

  start = @bounds.at(position)
  Name { run_on: @buffer[start..], size: @bounds.at(position + 1) - start }
}

pub fn NameList.text_at(self, position: Size) -> Str { @at(position).text() }

// These two are hints, which do nothing if there's no such position.
pub inline fn NameList.prefetch_bounds(self, position: Int) { @bounds.lows.prefetch(position) }

pub inline fn NameList.prefetch_bytes(self, position: Int) {
  @buffer.prefetch(@bounds.lows[position.clamp(0, @count())])
}

pub inline fn NameList.push(edit self, name: Name) {
  claim @spelled == old @spelled + [name.spelled()]

  start = @bounds.at(@count())
  end = start + name.size
  if end + padding > @buffer.size { @buffer.grow_to(end + 1024, 0) }
  if name.size <= stride and name.run_on.size >= stride {
    @buffer[start..start + stride].copy_from(name.run_on[..stride])
  } else {
    @buffer[start..end].copy_from(name.bytes())
  }

  @bounds.push(end)
  @spelled = proof_only(@spelled + [name.spelled()])
}
