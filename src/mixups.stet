// Finds the overrides that would make names sound alike. Unlike the check in adoption.stet, this
// works when names are spoken with the markers, as they may be with the user's own words.
//
// An override for a piece only puts markers before it. So two names can only come to sound alike if
// they do with the markers left out, and just those pairs are compared.
import parallel
import ./adoption { added_or_unchanged, create_no_clash, end_every_clash }
import ./clashes
import ./name_list { Name, NameList }
import ./pieces { heard, pieces_from }
import ./rules { Rules, Written, as_rules }
import ./speech
import ./spoken { Rule, Sound, piece_sound, rule_for, sound }
import ./templates { Slot, Template, differ_only_by, fits, overrides_to_match, said, unmarked }

part proofs/mixups

// The positions of two names, and of some overrides that make them sound alike if all are adopted.
pub data Mixup { names: (Size, Size), overrides: List<Size> }

// The maps have the overrides' positions. `markers` has the words that those for pieces add.
type SlotTable {
  slots: List<Slot> = [],
  by_piece: Map<List<u8>, Size> = Map(),
  by_name: Map<List<u8>, Size> = Map(),
  markers: Sound = [],
}

// A name as it's spoken by its own override, or else without one.
data Reading { position: Size, override: Size? }

// Returns a mixup for each pair of names that some choice of the overrides would bring to clash.
pub fn created(overrides: [Written], names: NameList, rules: Rules, budget: Int) -> List<Mixup> {
  claim if succeeds and result.is_empty() {
    create_no_clash(as_rules(overrides), names.spelled, rules.listed())
  }

  table = SlotTable.of(overrides, rules)
  readings = table.readings(names)
  groups = table.groups(readings, names, rules)
  var found = List<Mixup>()
  for at, group in groups {
    invariant if found.is_empty() {
      every done in groups[..at] { table.keeps_all_apart(done, names.spelled, rules.listed()) }
    }

    found.append(table.created_among(group, names, rules, budget))
  }

  proof if found.is_empty() {
    no_choice_creates_a_clash(table, as_rules(overrides), rules.listed(), readings, names.spelled)
  }

  found
}

// Returns mixups for the clashes that would be left with all the overrides adopted.
pub fn left(overrides: [Written], names: NameList, rules: Rules, budget: Int) -> List<Mixup> {
  claim if succeeds and result.is_empty() {
    end_every_clash(as_rules(overrides), names.spelled, rules.listed())
  }

  table = SlotTable.of(overrides, rules)
  slots = table.slots.map(slot => Slot { ..slot, otherwise: none })
  var found = List<Mixup>()
  for index, clash in clashes.find(names, rules.followed_by(overrides)) {
    invariant found.size >= index

    alike = clash.map(position => {
      override = copy table.by_name.get(names.at(position).bytes())
      table.template(Reading { position, override }, names, rules)
    })

    for at in 1..alike.size {
      invariant found.size >= index + at - 1

      var unspent = budget
      adopted = overrides_to_match(alike[at - 1], alike[at], slots, edit unspent)
        else panic("the templates of a clash match")
      found.push(Mixup { names: (clash[at], clash[at - 1]), overrides: adopted })
    }
  }

  found
}

fn SlotTable.of(overrides: [Written], rules: Rules) -> SlotTable {
  claim result.is_of(as_rules(overrides), rules.listed())
  claim differ_only_by(result.slots, result.markers)

  var table = SlotTable {}
  for index, override in overrides {
    invariant table.is_of(as_rules(overrides)[..index], rules.listed())

    adopted = override.words.map(word => codes_of(word))
    match override.scope {
      :name => {
        put_new(edit table.by_name, override.spelling, index)
        table.slots.push(Slot { adopted, otherwise: none })
      }
      :exact => {
        otherwise = sound_of(speech.piece_words(Name.of(override.spelling), rules))
        for word in adopted[..adopted.size - otherwise.size] { table.markers.push_unique(word) }
        put_new(edit table.by_piece, override.spelling, index)
        table.slots.push(Slot { adopted, otherwise })
      }
      :word => panic("no override is a word rule")
    }
  }

  for slot in table.slots {
    before = slot.otherwise else continue
    if unmarked(before, table.markers) != unmarked(slot.adopted, table.markers) {
      panic("an override for a piece only adds markers")
    }
  }

  table
}

fn put_new(edit positions: Map<List<u8>, Size>, spelling: [u8], index: Size) {
  if positions.has(spelling) { panic("no two overrides are for the same name or piece") }
  positions[spelling] = index
}

fn sound_of(spoken: [Name]) -> Sound {
  claim result == spoken.map(word => heard(word.spelled()))

  spoken.map(word => codes_of(word.text()))
}

fn codes_of(word: Str) -> List<u32> {
  claim result == heard(word)

  var codes = List<u32>()
  for char in word.chars {
    invariant codes + heard(_rest) == heard(word)

    codes.push(u32(Int(pieces.fold(char))))
  }

  codes
}

fn SlotTable.readings(self, names: NameList) -> List<Reading> {
  claim @are_all(result, names.spelled)

  var all = List<Reading>()
  for position in 0..names.count() {
    all.push(Reading { position, override: none })
    if @by_name.get(names.at(position).bytes()) is some(override) {
      all.push(Reading { position, override })
    }
  }

  all
}

// Groups the readings that may sound alike, once the markers are left out.
fn SlotTable.groups(
  self,
  readings: [Reading],
  names: NameList,
  rules: Rules,
) -> List<List<Reading>> {
  proved require differ_only_by(@slots, @markers)
  claim every one in readings {
    every other in readings {
      @keeps_apart(one, other, names.spelled, rules.listed())
        or any group in result { group.has(one) and group.has(other) }
    }
  }

  hashes = parallel.map(readings, reading => @hash(reading, names, rules))
  var by_hash = Map<u64, List<Reading>>()
  for at, reading in readings {
    invariant every done in 0..at {
      by_hash.get(hashes[done]) is some(group) and group.has(readings[done])
    }

    by_hash.get_or_insert(hashes[at], []).push(reading)
  }

  prove every first, one in readings {
    every second, other in readings {
      hashes[first] == hashes[second] or @keeps_apart(one, other, names.spelled, rules.listed())
    }
  }

  by_hash.values()
}

fn SlotTable.hash(self, reading: Reading, names: NameList, rules: Rules) -> u64 {
  proved require differ_only_by(@slots, @markers)
  claim every fill: List<Sound> {
    form = @says(reading.name(names.spelled), reading.override, rules.listed(), fill)
    if fits(fill, @slots) {
      result == templates.hash_of(templates.without(form, @markers))
    }
  }

  templates.unmarked_hash(@template(reading, names, rules), @slots, @markers)
}

fn SlotTable.template(self, reading: Reading, names: NameList, rules: Rules) -> Template {
  claim every fill: List<Sound> {
    said(result, fill) == @says(reading.name(names.spelled), reading.override, rules.listed(), fill)
  }

  if reading.override is some(index) { return [:slot(index)] }
  name = names.at(reading.position)
  var parts = Template()
  if rules.for_name(name) is not none {
    templates.add_words(edit parts, sound_of(speech.name_words(name, rules)))
    return parts
  }

  for piece in pieces.split(name) {
    invariant every fill: List<Sound> {
      said(parts, fill) + @pieces_say(_rest.remaining(), rules.listed(), fill)
        == @says(name.spelled(), none, rules.listed(), fill)
    }

    @add_piece(edit parts, piece, rules)
  }

  parts
}

fn SlotTable.add_piece(self, edit parts: Template, piece: Name, rules: Rules) {
  claim every fill: List<Sound> {
    said(parts, fill) == said(old parts, fill) + @piece_says(piece.spelled(), rules.listed(), fill)
  }

  if @by_piece.get(piece.bytes()) is some(index) { return parts.push(:slot(index)) }
  templates.add_words(edit parts, sound_of(speech.piece_words(piece, rules)))
}

// A clash can have very many spellings, so this sets them aside together, without pairing them.
fn SlotTable.created_among(
  self,
  group: [Reading],
  names: NameList,
  rules: Rules,
  budget: Int,
) -> List<Mixup> {
  spec spelled = names.spelled
  spec listed = rules.listed()
  claim if succeeds and result.is_empty() { @keeps_all_apart(group, spelled, listed) }

  var found = List<Mixup>(), rest = copy group, unspent = budget
  while rest.size > 1 {
    invariant if found.is_empty() and @keeps_all_apart(rest, spelled, listed) {
      @keeps_all_apart(group, spelled, listed)
    }

    (alike, others) = split_by_sound(rest, names.at(rest[0].position), names, rules)
    found.append(@created_between(alike, others, names, rules, edit unspent))
    proof if found.is_empty() {
      one_sound_is_set_aside(self, rest, alike, others, spelled, listed)
    }

    rest = others
  }

  found
}

// Returns the readings of the names that sound like this one, and then the others.
fn split_by_sound(
  readings: [Reading],
  name: Name,
  names: NameList,
  rules: Rules,
) -> (List<Reading>, List<Reading>) {
  spec form = sound(name.spelled(), rules.listed())
  claim every each in readings { result.0.has(each) or result.1.has(each) }
  claim every each in result.0 { sound(each.name(names.spelled), rules.listed()) == form }

  var alike = List<Reading>(), others = List<Reading>()
  for reading in readings {
    is_alike = speech.sound_alike(names.at(reading.position), name, rules)
    if is_alike { alike.push(reading) } else { others.push(reading) }
  }

  (alike, others)
}

fn SlotTable.created_between(
  self,
  ones: [Reading],
  others: [Reading],
  names: NameList,
  rules: Rules,
  edit budget: Int,
) -> List<Mixup> {
  spec spelled = names.spelled
  spec listed = rules.listed()
  claim if succeeds and result.is_empty() {
    every one in ones {
      every other in others { @keeps_apart(one, other, spelled, listed) }
    }
  }

  var found = List<Mixup>()
  for one in ones {
    first = @template(one, names, rules)
    for at, other in others {
      invariant if found.is_empty() {
        every done in others[..at] { @keeps_apart(one, done, spelled, listed) }
      }

      second = @template(other, names, rules)
      if overrides_to_match(first, second, @slots, edit budget) is some(overrides) {
        found.push(Mixup { names: (one.position, other.position), overrides })
      }
    }
  }

  found
}
