// Groups names by sound. A name's position counts up from 0, in the order that they're added.
import ./flat_table { FlatTable }
import ./speech
import ./spoken { Sound }

// The table has only the position of each sound's first name, which is its representative. For
// claims, `forms` has each name's spoken form, and `grouped` counts the names that have been
// grouped.
pub type Sounds {
  table: FlatTable,
  hashes: List<u32> = [],
  pub readonly forms: ProofOnly<List<Sound>> = proof_only([]),
  pub readonly grouped: ProofOnly<Size> = proof_only(0),
}
  claim are_hashes(@hashes, @forms) and @grouped <= @forms.size
  claim every position, hash in @table.stored {
    0 <= position < @grouped
      and hash == @hashes[position]
      and first_like(@forms, position) == position
  }
  claim every position in 0..@grouped { @table.stored.has(first_like(@forms, position)) }

pub spec fn are_hashes(hashes: [u32], forms: [Sound]) -> Bool {
  hashes.size == forms.size
    and every position, form in forms { hashes[position] == speech.hash_of(form) }
}

// The position of the first name that sounds like this one.
pub spec fn first_like(forms: [Sound], position: Int) -> Int {
  require 0 <= position < forms.size
  claim 0 <= result <= position and forms[result] == forms[position]
  claim every earlier in 0..result { forms[earlier] != forms[position] }

  forms.find(forms[position]) else position
}

pub fn Sounds.new(room: Size) -> Sounds {
  claim result.forms.size == 0 and result.grouped == 0

  Sounds { table: FlatTable.new(room) }
}

pub fn Sounds.into_hashes(take self) -> List<u32> {
  claim are_hashes(result, @forms)

  take @hashes
}

// Adds a name's hash. To give its slot time to be fetched, add several before grouping them.
pub inline fn Sounds.add(edit self, hash: u32, form: ProofOnly<Sound>) {
  proved require hash == speech.hash_of(form)
  claim @forms == old @forms + [form] and @grouped == old @grouped

  @table.prefetch(hash)
  @hashes.push(hash)
  @forms = proof_only(@forms + [form])
}

// Returns the position of a name's representative, which may be its own. Call it once for each
// name, in order. An equal hash is never enough: `sounds_like` has to compare the name's full
// spoken form with an earlier one's.
pub inline fn Sounds.group(edit self, position: Size, sounds_like: fn(Size) -> Bool) -> Size {
  proved require position == @grouped and position < @forms.size
  proved require every earlier in 0..position {
    if sounds_like(earlier) returns is_alike { is_alike == (@forms[earlier] == @forms[position]) }
  }

  claim result == first_like(@forms, position)
  claim @forms == old @forms and @grouped == position + 1

  if @table.room == 0 { @table.grow(stored => @hashes[stored]) }
  hash = @hashes[position]
  first =
    @table.find_or_add(hash, position, stored => @hashes[stored] == hash and sounds_like(stored))
  prove @forms[first] == @forms[position]
  prove first == position or first_like(@forms, first) == first
  spec earliest = first_like(@forms, position)
  prove earliest == position or (old @table.stored).get(earliest) == u64(hash)
  prove first != position or earliest == position
  prove first == earliest
  @grouped = proof_only(position + 1)
  first
}
