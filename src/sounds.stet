// Groups names by sound, as they're added one by one. A name's position counts up from 0.
import ./flat_table { FlatTable }

// The table has only the position of each sound's first name, which is its representative.
pub type Sounds { table: FlatTable, hashes: List<u32> }

pub fn Sounds.new(room: Size) -> Sounds { Sounds { table: FlatTable.new(room), hashes: [] } }

// Adds a name, and returns the position of its representative, which may be its own. An equal hash
// is never enough: `sounds_like` has to compare its full spoken form with an earlier name's.
pub inline fn Sounds.add(edit self, hash: u32, sounds_like: fn(Size) -> Bool) -> Size {
  if @table.room == 0 { @table.grow(position => @hashes[position]) }
  first = @table.find_or_add(
    hash,
    @hashes.size,
    stored => @hashes[stored] == hash and sounds_like(stored),
  )
  @hashes.push(hash)
  first
}
