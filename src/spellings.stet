// A set of names that keeps each spelling once, end to end in one text. A spelling is known by its
// position, which counts up from 0 in the order that they were added.
import ./flat_table { FlatTable, mix }

// The spelling at a position runs from `bounds[position]` to the next bound.
pub type Spellings { text: Text, bounds: List<Size>, table: FlatTable } where bounds.size > 0

pub fn Spellings.new() -> Spellings { Spellings { text: "", bounds: [0], table: FlatTable.new(0) } }

pub fn Spellings.of(names: [Str]) -> Spellings {
  var spellings = Spellings.new()
  for name in names { _ = spellings.add(name) }
  spellings
}

pub fn Spellings.count(self) -> Size { @bounds.size - 1 }

pub fn Spellings.at(self, position: Size) -> Str { @text[@bounds[position]..@bounds[position + 1]] }

pub fn Spellings.find(self, name: Str) -> Size? {
  @table.find(hash(name.bytes), position => @at(position) == name)
}

// Returns the name's position, whether it's new or was already there.
pub fn Spellings.add(edit self, name: Str) -> Size {
  if @find(name) is some(position) { return position }
  if @table.room == 0 { @grow() }
  position = @count()
  @text.add(name)
  @bounds.push(@text.size)
  @table.find_or_add(hash(name.bytes), position, _ => false)
}

fn Spellings.grow(edit self) {
  var larger = FlatTable.new(2 * @count())
  for position in 0..@count() {
    _ = larger.find_or_add(hash(@at(position).bytes), position, _ => false)
  }

  @table = larger
}

inline fn hash(name: [u8]) -> u64 {
  var state = u64(name.size), at = 0
  while at + 8 < name.size {
    state = mix(state, name.load_le64(at))
    at += 8
  }

  mix(state, name[at..].load_le64_padded())
}
