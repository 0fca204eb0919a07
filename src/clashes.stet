// Groups the spellings that sound alike.
import ./flat_table { FlatTable }
import ./name_list { Name }
import ./rules { Rules }
import ./speech
import ./spellings { Spellings }

// Two or more different spellings with one spoken form, in the order that they were first seen.
pub type Clash = List<Text>

pub fn find(names: Spellings, rules: Rules) -> List<Clash> {
  tested claim every clash in result { clash.size >= 2 and all_sound_like_first(clash, rules) }

  var by_representative = Map<Size, Clash>()
  for position, first in representatives(names, rules, name => speech.hash(name, rules)) {
    if first == position { continue }
    by_representative.get_or_insert_by(first, () => [names.at(first)]).push(names.at(position))
  }

  by_representative.values()
}

spec fn all_sound_like_first(clash: [Text], rules: Rules) -> Bool {
  every at in 1..clash.size {
    speech.sound_alike(Name.of(clash[0]), Name.of(clash[at]), rules)
  }
}

// Returns, for each spelling, the position of the first one that sounds like it.
simd fn representatives(names: Spellings, rules: Rules, hash: fn(Name) -> u64) -> List<u32> {
  // Whatever the hash does, a name is only grouped with one whose full spoken form matches.
  claim result.size == names.count()
  tested claim every position, first in result {
    first == position or speech.sound_alike(names.list.at(first), names.list.at(position), rules)
  }

  var table = FlatTable.new(names.count()), firsts = List<u32>()
  for position in 0..names.count() {
    name = names.list.at(position)
    first = table.find_or_add(
      hash(name),
      position,
      stored => speech.sound_alike(names.list.at(stored), name, rules),
    )

    firsts.push(u32(first))
  }

  firsts
}
