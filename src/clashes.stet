// Groups the spellings that sound alike.
import masks
import parallel
import ./name_list { NameList }
import ./rules { Rules }
import ./sounds { Sounds }
import ./speech

// The positions of two or more different spellings with one spoken form, in rising order.
pub type Clash = List<Size>

// A spelling that sounds like an earlier one.
data Repeat { position: Size, first: Size }

// The clashes are in the order of their second spellings.
pub fn find(names: NameList, rules: Rules) -> List<Clash> {
  var hashes = List<u32>.filled(names.count(), 0)
  hashes.parallel_chunks(4096, (start, edit chunk) => hash_each(names, start, rules, edit chunk))
  find_hashed(names, hashes, rules)
}

// The same, for a caller that has each name's `speech.hash` already.
pub fn find_hashed(names: NameList, hashes: [u32], rules: Rules) -> List<Clash> {
  require hashes.size == names.count()
  claim every clash in result {
    clash.size >= 2 and all_sound_like_first(clash, names, rules)
  }

  var by_representative = Map<Size, Clash>()
  for repeat in repeats(names, hashes, rules) {
    invariant every key, clash in by_representative {
      clash.size >= 2 and clash[0] == key and all_sound_like_first(clash, names, rules)
    }

    by_representative.get_or_insert_by(repeat.first, () => [repeat.first]).push(repeat.position)
  }

  by_representative.values()
}

// A clash's names are scattered among the rest. A loop over clashes can call this to have the next
// ones' names fetched ahead.
pub inline fn prefetch(found: [Clash], index: Size, names: NameList) {
  if index + 8 >= found.size { return }
  for position in found[index + 8][..2] { names.prefetch_bounds(position) }
  for position in found[index + 4][..2] { names.prefetch_bytes(position) }
}

spec fn all_sound_like_first(clash: [Size], names: NameList, rules: Rules) -> Bool {
  every at in 1..clash.size {
    speech.sound_alike(names.at(clash[0]), names.at(clash[at]), rules)
  }
}

spec fn sounds_like_first(repeat: Repeat, names: NameList, rules: Rules) -> Bool {
  speech.sound_alike(names.at(repeat.first), names.at(repeat.position), rules)
}

simd fn hash_each(names: NameList, start: Size, rules: Rules, edit hashes: [u32]) {
  for index, edit hash in hashes { hash = speech.hash(names.at(start + index), rules) }
}

// The top bits of a hash divide the sounds into shares. Each has a table of its own, which one core
// fills, and which fits that core's cache.
const share_bits = 4

fn repeats(names: NameList, hashes: [u32], rules: Rules) -> List<Repeat> {
  claim every repeat in result { sounds_like_first(repeat, names, rules) }

  var all = parallel
    .filled_by(1 << share_bits, share => {
      repeats_among(positions_in_share(hashes, u32(share)), names, hashes, rules)
    })
    .flatten()

  all.sort_by_int(repeat => repeat.position)
  all
}

simd fn positions_in_share(hashes: [u32], share: u32) -> List<u32> {
  var positions = List<u32>()
  whole = hashes.size.round_down(64)
  for start in 0..whole by 64 {
    block = hashes[start..start + 64]
    var own = masks.bitmask_x64(k => block[k] >> (32 - share_bits) == share)
    while own != 0 {
      positions.push(u32(start + masks.first_set_bit(own)))
      own = masks.clear_first_set_bit(own)
    }
  }

  for position in whole..hashes.size {
    if hashes[position] >> (32 - share_bits) == share { positions.push(u32(position)) }
  }

  positions
}

fn repeats_among(positions: [u32], names: NameList, hashes: [u32], rules: Rules) -> List<Repeat> {
  // Whatever the hash does, a name is only grouped with one whose full spoken form matches.
  claim every repeat in result { sounds_like_first(repeat, names, rules) }

  var sounds = Sounds.new(positions.size), found = List<Repeat>()
  for position in positions { sounds.add(hashes[position]) }
  for index, position in positions {
    first = sounds.group(index, stored => {
      speech.sound_alike(names.at(positions[stored]), names.at(position), rules)
    })

    if first != index { found.push(Repeat { position, first: positions[first] }) }
  }

  found
}
