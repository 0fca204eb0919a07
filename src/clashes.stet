// Groups the spellings that sound alike.
import masks
import parallel
import ./name_list { NameList }
import ./rules { Rules }
import ./sounds { Sounds, are_hashes, first_like }
import ./speech { forms }
import ./spoken { Sound }

// The positions of two or more different spellings with one spoken form, in rising order.
pub type Clash = List<Size>

// Whether these are all the clashes among names that have these spoken forms, and nothing else.
pub spec fn are_clashes(found: [List<Int>], forms: [Sound]) -> Bool {
  (every clash in found { is_clash(clash, forms) })
    and (every later in 0..found.size {
      every earlier in 0..later { forms[found[earlier][0]] != forms[found[later][0]] }
    })
    and every second in 0..forms.size {
      every first in 0..second {
        if forms[first] == forms[second] {
          any clash in found { clash.has(first) and clash.has(second) }
        }
      }
    }
}

// A clash has each name with one spoken form, just once, and no other name.
pub spec fn is_clash(clash: [Int], forms: [Sound]) -> Bool {
  clash.size >= 2
    and is_rising(clash)
    and (every position in clash { 0 <= position < forms.size })
    and (every position in clash { forms[position] == forms[clash[0]] })
    and every position, form in forms {
      if form == forms[clash[0]] { clash.has(position) }
    }
}

pub spec fn is_rising(positions: [Int]) -> Bool {
  every later in 0..positions.size {
    every earlier in 0..later { positions[earlier] < positions[later] }
  }
}

// A spelling that sounds like an earlier one.
data Repeat { position: Size, first: Size }

// The clashes are in the order of their second spellings.
pub fn find(names: NameList, rules: Rules) -> List<Clash> {
  claim are_clashes(result, forms(names, rules))

  var hashes = List<u32>.filled(names.count(), 0)
  hashes.parallel_chunks(4096, (start, edit chunk) => {
    hash_each(names, start, rules, edit chunk)
  })

  find_hashed(names, hashes, rules)
}

// The same, for a caller that has each name's `speech.hash` already.
pub fn find_hashed(names: NameList, hashes: [u32], rules: Rules) -> List<Clash> {
  spec said = forms(names, rules)
  require hashes.size == names.count()
  proved require are_hashes(hashes, said)
  claim are_clashes(result, said)

  var by_representative = Map<Size, Clash>()
  all = repeats(names, hashes, rules)
  for index, repeat in all {
    invariant every key, clash in by_representative {
      clash.size >= 2 and clash[0] == key and is_rising(clash)
    }

    invariant every key, clash in by_representative {
      every position in clash {
        position < said.size
          and first_like(said, position) == key
          and index > 0
          and position <= all[index - 1].position
      }
    }

    invariant every done in 0..index {
      by_representative.get(all[done].first) is some(clash) and clash.has(all[done].position)
    }

    by_representative.get_or_insert_by(repeat.first, () => [repeat.first]).push(repeat.position)
  }

  prove every position in 0..said.size {
    first_like(said, position) == position
      or by_representative.get(first_like(said, position)) is some(clash) and clash.has(position)
  }

  prove every _, clash in by_representative { is_clash(clash, said) }
  found = by_representative.values()
  prove every clash in found { is_clash(clash, said) }
  prove every second in 0..said.size {
    every first in 0..second {
      if said[first] == said[second] {
        by_representative.get(first_like(said, second)) is some(clash)
          and clash.has(first)
          and clash.has(second)
          and found.has(clash)
      }
    }
  }

  found
}

// A clash's names are scattered among the rest. A loop over clashes can call this to have the next
// ones' names fetched ahead.
pub inline fn prefetch(found: [Clash], index: Size, names: NameList) {
  if index + 8 >= found.size { return }
  for position in found[index + 8][..2] { names.prefetch_bounds(position) }
  for position in found[index + 4][..2] { names.prefetch_bytes(position) }
}

simd fn hash_each(names: NameList, start: Size, rules: Rules, edit hashes: [u32]) {
  claim every index, hash in hashes {
    forms(names, rules).get(start + index) is some(form) and hash == speech.hash_of(form)
  }

  for index, edit hash in hashes { hash = speech.hash(names.at(start + index), rules) }
}

// The top bits of a hash divide the sounds into shares. Each has a table of its own, which one core
// fills, and which fits that core's cache.
const share_bits = 4

inline fn share_of(hash: u32) -> u32 { hash >> (32 - share_bits) }

spec fn is_repeat(repeat: Repeat, said: [Sound]) -> Bool {
  repeat.first < repeat.position < said.size and repeat.first == first_like(said, repeat.position)
}

// Whether the list has the name at this position, if that sounds like an earlier one.
spec fn is_listed(found: [Repeat], said: [Sound], position: Int) -> Bool {
  require 0 <= position < said.size

  first_like(said, position) == position or any repeat in found { repeat.position == position }
}

spec fn are_in_order(found: [Repeat]) -> Bool {
  every later in 0..found.size {
    every earlier in 0..later { found[earlier].position < found[later].position }
  }
}

fn repeats(names: NameList, hashes: [u32], rules: Rules) -> List<Repeat> {
  spec said = forms(names, rules)
  proved require are_hashes(hashes, said)
  claim are_in_order(result) and every repeat in result { is_repeat(repeat, said) }
  claim every position in 0..said.size { is_listed(result, said, position) }

  shares =
    parallel.filled_by(1 << share_bits, share => repeats_in_share(u32(share), names, hashes, rules))
  var all = List<Repeat>()
  for share, own in shares {
    invariant all.all_distinct(repeat => repeat.position)
    invariant every repeat in all {
      is_repeat(repeat, said) and share_of(hashes[repeat.position]) < share
    }

    invariant every position in 0..said.size {
      share_of(hashes[position]) >= share or is_listed(all, said, position)
    }

    all.extend(own)
  }

  all.sort_by_int(repeat => repeat.position)
  all
}

simd fn positions_in_share(hashes: [u32], share: u32) -> List<u32> {
  claim lists_share(result, hashes, share, hashes.size)

  var positions = List<u32>()
  whole = hashes.size / 64
  for index in 0..whole {
    start = 64 * index
    block = hashes[start..start + 64]
    var own = masks.bitmask_x64(k => share_of(block[k]) == share)
    spec var from = 0
    while own != 0 {
      invariant 0 <= from <= 64 and lists_share(positions, hashes, share, start + from)
      invariant every k in 0..64 {
        has_bit(own, k) == (k >= from and share_of(hashes[start + k]) == share)
      }

      spec from = masks.first_set_bit(own) + 1
      positions.push(u32(start + masks.first_set_bit(own)))
      own = masks.clear_first_set_bit(own)
    }
  }

  for position in 64 * whole..hashes.size {
    invariant lists_share(positions, hashes, share, position)

    if share_of(hashes[position]) == share { positions.push(u32(position)) }
  }

  positions
}

// Whether these are the positions before `end` whose hashes are in the share, in rising order.
spec fn lists_share(positions: [u32], hashes: [u32], share: u32, end: Int) -> Bool {
  end <= hashes.size
    and (every later in 0..positions.size {
      every earlier in 0..later { positions[earlier] < positions[later] }
    })
    and (every position in positions { position < end and share_of(hashes[position]) == share })
    and every position in 0..end {
      if share_of(hashes[position]) == share {
        any own in positions { own == position }
      }
    }
}

spec fn are_repeats_in(share: u32, found: [Repeat], said: [Sound], hashes: [u32]) -> Bool {
  hashes.size == said.size
    and are_in_order(found)
    and (every repeat in found {
      is_repeat(repeat, said) and share_of(hashes[repeat.position]) == share
    })
    and every position, hash in hashes {
      share_of(hash) != share or is_listed(found, said, position)
    }
}

fn repeats_in_share(share: u32, names: NameList, hashes: [u32], rules: Rules) -> List<Repeat> {
  spec said = forms(names, rules)
  proved require are_hashes(hashes, said)
  claim are_repeats_in(share, result, said, hashes)

  positions = positions_in_share(hashes, share)
  var sounds = Sounds.new(positions.size), found = List<Repeat>()
  for index, position in positions {
    invariant sounds.grouped == 0 and sounds.forms.size == index
    invariant every done in 0..index { sounds.forms[done] == said[positions[done]] }

    sounds.add(hashes[position], proof_only(said[position]))
  }

  spec own = sounds.forms
  for index, position in positions {
    invariant sounds.grouped == index and sounds.forms == own and are_in_order(found)
    invariant every repeat in found {
      is_repeat(repeat, said)
        and share_of(hashes[repeat.position]) == share
        and index > 0
        and repeat.position <= positions[index - 1]
    }

    invariant every done in 0..index { is_listed(found, said, positions[done]) }

    first = sounds.group(index, stored => {
      speech.sound_alike(names.at(positions[stored]), names.at(position), rules)
    })

    // The first name with this sound has the same hash, so it's in this share.
    prove share_of(hashes[first_like(said, position)]) == share
    prove positions[first] == first_like(said, position)
    if first != index { found.push(Repeat { position, first: positions[first] }) }
  }

  found
}
