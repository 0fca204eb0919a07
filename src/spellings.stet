// A set of names that keeps each spelling once. It's looked up for every name in every file, so
// most spellings are compared as two numbers.
import ./flat_table { FlatTable, mix }
import ./name_list { Name, NameList }

const short_size = 16

// A short name's key is its bytes, filled out with 0xff. Any other has a hash of its bytes, and
// `long_mark`. No UTF-8 text has either of those bytes, so a short name shares its key with none.
data Key { low: u64, high: u64 }

const long_mark: u64 = 0xfe

const fillers: List<Key> = List.filled_by(short_size + 1, size => {
  Key { low: filler_after(size), high: filler_after(size - 8) }
})

fn filler_after(size: Int) -> u64 {
  if size >= 8 { 0 } else { u64.max_value() <<% (8 * max(size, 0)) }
}

inline fn key_of(name: Name) -> Key {
  if name.size > short_size { return Key { low: long_hash(name.bytes()), high: long_mark } }
  filler = fillers[name.size]
  (low, high) = if name.run_on.size >= short_size {
    (name.run_on.load_le64(0), name.run_on.load_le64(8))
  } else {
    (name.run_on.load_le64_padded(), name.run_on[min(8, name.size)..].load_le64_padded())
  }

  Key { low: low | filler.low, high: high | filler.high }
}

inline fn long_hash(name: [u8]) -> u64 {
  require name.size > short_size

  var state = u64(name.size), at = 0
  while at + short_size < name.size {
    state = mix(mix(state, name.load_le64(at)), name.load_le64(at + 8))
    at += short_size
  }

  mix(mix(state, name.load_le64(name.size - short_size)), name.load_le64(name.size - 8))
}

inline fn Key.hash(self) -> u64 { mix(@low, @high *% 0xff51_afd7_ed55_8ccd) }

pub inline fn hash(name: Name) -> u64 { key_of(name).hash() }

pub type Spellings { pub readonly list: NameList, keys: List<Key>, table: FlatTable }

pub fn Spellings.new(room: Size = 0) -> Spellings {
  Spellings { list: NameList.new(), keys: [], table: FlatTable.new(room) }
}

pub fn Spellings.of(names: [Str]) -> Spellings {
  var spellings = Spellings.new()
  for name in names { _ = spellings.add(Name.of(name)) }
  spellings
}

pub inline fn Spellings.count(self) -> Size { @list.count() }

pub fn Spellings.at(self, position: Size) -> Str { @list.at(position).text() }

pub inline fn Spellings.hash_at(self, position: Size) -> u64 { @keys[position].hash() }

pub inline fn Spellings.find(self, name: Name) -> Size? { @find_key(name, key_of(name)) }

inline fn Spellings.find_key(self, name: Name, key: Key) -> Size? {
  @table.find(key.hash(), position => {
    stored = @keys[position]
    (stored.low ^ key.low) | (stored.high ^ key.high) == 0
      and (name.size <= short_size or @list.at(position).is_spelled_as(name))
  })
}

// Returns the name's position, whether it's new or was already there.
pub inline fn Spellings.add(edit self, name: Name) -> Size {
  key = key_of(name)
  if @find_key(name, key) is some(position) { return position }
  if @table.room == 0 { @table.grow(position => @keys[position].hash()) }
  position = @count()
  @list.push(name)
  @keys.push(key)
  @table.find_or_add(key.hash(), position, _ => false)
}
