// Groups names by sound. A name's position counts up from 0, in the order that they're added.
import ./flat_table { FlatTable }

// The table has only the position of each sound's first name, which is its representative.
pub type Sounds { table: FlatTable, hashes: List<u32> }
  claim every position, hash in @table.stored { @hashes.get(position) is some(own) and own == hash }

pub fn Sounds.new(room: Size) -> Sounds { Sounds { table: FlatTable.new(room), hashes: [] } }

pub fn Sounds.into_hashes(take self) -> List<u32> { take @hashes }

// Adds a name's hash. To give its slot time to be fetched, add several before grouping them.
pub inline fn Sounds.add(edit self, hash: u32) {
  @table.prefetch(hash)
  @hashes.push(hash)
}

// Returns the position of a name's representative, which may be its own. Call it once for each
// name, in order. An equal hash is never enough: `sounds_like` has to compare the name's full
// spoken form with an earlier one's.
pub inline fn Sounds.group(edit self, position: Size, sounds_like: fn(Size) -> Bool) -> Size {
  if @table.room == 0 { @table.grow(stored => @hashes[stored]) }
  hash = @hashes[position]
  @table.find_or_add(hash, position, stored => @hashes[stored] == hash and sounds_like(stored))
}
