// Keeps names end to end in one buffer. A name is known by its position, which counts up from 0 in
// the order that they were added.
import masks

// A name is the first `size` bytes of `run_on`, which goes on to the end of its buffer. That lets
// code load a fixed number of bytes, and not branch on the size.
pub data Name { run_on: [u8], size: Size }

pub inline fn Name.of(text: Str) -> Name { Name { run_on: text.bytes, size: text.size } }

pub inline fn Name.bytes(self) -> [u8] { @run_on[..@size] }

pub fn Name.text(self) -> Str { @bytes().utf8() else panic("a name is whole characters") }

pub inline fn Name.part(self, start: Size, end: Size) -> Name {
  Name { run_on: @run_on[start..], size: end - start }
}

const byte_masks: [u64; 9] = [
  0, 0xff, 0xffff, 0xff_ffff, 0xffff_ffff, 0xff_ffff_ffff, 0xffff_ffff_ffff, 0xff_ffff_ffff_ffff,
  0xffff_ffff_ffff_ffff,
]

// Returns the first eight bytes as a number, with zeros in place of any past the name's end.
pub inline fn Name.head(self) -> u64 {
  bytes = if @run_on.size >= 8 { @run_on.load_le64(0) } else { @run_on.load_le64_padded() }
  bytes & byte_masks[min(@size, 8)]
}

// This many bytes of a name are compared or copied at once.
const stride = 32

pub inline fn Name.is_spelled_as(self, other: Name) -> Bool {
  if @size != other.size { return false }
  if @size > stride or min(@run_on.size, other.run_on.size) < stride {
    return @bytes() == other.bytes()
  }

  differences = masks.bitmask_x32(k => @run_on[k] != other.run_on[k])
  differences.trailing_zeros() >= @size
}

// Every name in a list is followed by at least this many bytes.
pub const padding = 72

// The name at a position runs from its bound to the next. `bounds` has their low 32 bits. Past 4
// GB, `wraps` has the position of the first bound in each further 4 GB.
pub type NameList { buffer: List<u8>, bounds: List<u32>, wraps: List<Size> = [] }
  where bounds.size > 0

pub fn NameList.new() -> NameList { NameList { buffer: [], bounds: [0] } }

inline fn NameList.bound(self, position: Size) -> Size {
  if @wraps.is_empty() { @bounds[position] } else { @far_bound(position) }
}

fn NameList.far_bound(self, position: Size) -> Size {
  (@wraps.partition_point(first => first <= position) << 32) + @bounds[position]
}

inline fn NameList.push_bound(edit self, bound: Size) {
  while @wraps.size < bound >> 32 { @wraps.push(@bounds.size) }
  @bounds.push(u32.wrap(bound))
}

pub fn NameList.of(names: [Str]) -> NameList {
  var list = NameList.new()
  for name in names { list.push(Name.of(name)) }
  list
}

pub inline fn NameList.count(self) -> Size { @bounds.size - 1 }

pub inline fn NameList.at(self, position: Size) -> Name {
  start = @bound(position)
  Name { run_on: @buffer[start..], size: @bound(position + 1) - start }
}

pub fn NameList.text_at(self, position: Size) -> Str { @at(position).text() }

// These two are hints, which do nothing if there's no such position.
pub inline fn NameList.prefetch_bounds(self, position: Int) { @bounds.prefetch(position) }

pub inline fn NameList.prefetch_bytes(self, position: Int) {
  @buffer.prefetch(@bounds[position.clamp(0, @count())])
}

pub inline fn NameList.push(edit self, name: Name) {
  start = @bound(@count())
  end = start + name.size
  if end + padding > @buffer.size { @buffer.grow_to(end + 1024, 0) }
  if name.size <= stride and name.run_on.size >= stride {
    @buffer[start..start + stride].copy_from(name.run_on[..stride])
  } else {
    @buffer[start..end].copy_from(name.bytes())
  }

  @push_bound(end)
}
