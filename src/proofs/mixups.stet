// Why no choice of the overrides creates a clash, if no mixup is found.
part of mixups

spec fn SlotTable.is_of(self, overrides: [Rule], rules: [Rule]) -> Bool {
  @slots.size == overrides.size
    and (every index, rule in overrides {
      @slots[index].adopted == rule.words and match rule.scope {
        :name => @by_name.get(rule.written) == index
        :exact => @by_piece.get(rule.written) == index
          and @slots[index].otherwise == piece_sound(rule.written, rules)
        :word => false
      }
    })
    and every piece, index in @by_piece {
      index < overrides.size
        and overrides[index].scope is :exact
        and overrides[index].written == piece
    }
}

// How a name sounds by this override, or without its own, if `fill` has the words for each slot.
spec fn SlotTable.says(self, name: [u8], override: Size?, rules: [Rule], fill: [Sound]) -> Sound {
  opaque

  if override is some(index) { return fill.get(index) else [] }
  rule_for(rules, :name, name) else @pieces_say(pieces_from(name, 0, true), rules, fill)
}

spec fn SlotTable.pieces_say(self, parts: [[u8]], rules: [Rule], fill: [Sound]) -> Sound {
  first = parts.first() else return []
  @piece_says(first, rules, fill) + @pieces_say(parts[1..], rules, fill)
}

spec fn SlotTable.piece_says(self, piece: [u8], rules: [Rule], fill: [Sound]) -> Sound {
  index = @by_piece.get(piece) else return piece_sound(piece, rules)
  fill.get(index) else []
}

spec fn Reading.name(self, names: [[u8]]) -> [u8] { names.get(@position) else [] }

// Whether the two names sounded alike already, or else never do when they're read in these ways.
spec fn SlotTable.keeps_apart(
  self,
  one: Reading,
  other: Reading,
  names: [[u8]],
  rules: [Rule],
) -> Bool {
  sound(one.name(names), rules) == sound(other.name(names), rules) or every fill: List<Sound> {
    if fits(fill, @slots) {
      @says(one.name(names), one.override, rules, fill)
        != @says(other.name(names), other.override, rules, fill)
    }
  }
}

spec fn SlotTable.keeps_all_apart(self, readings: [Reading], names: [[u8]], rules: [Rule]) -> Bool {
  every one in readings {
    every other in readings { @keeps_apart(one, other, names, rules) }
  }
}

spec fn has_reading(readings: [Reading], position: Int, override: Size?) -> Bool {
  any reading in readings {
    reading.position == position and reading.override == override
  }
}

spec fn reading_in(readings: [Reading], position: Int, override: Size?) -> Reading {
  require has_reading(readings, position, override)
  claim readings.has(result) and result.position == position and result.override == override

  readings[
    readings.find_where(each => each.position == position and each.override == override) else 0
  ]
}

spec fn SlotTable.are_all(self, readings: [Reading], names: [[u8]]) -> Bool {
  every position, name in names {
    has_reading(readings, position, none) and has_reading(readings, position, @by_name.get(name))
  }
}

// The words for each slot, once the rules have become `later`.
spec fn fill_for(overrides: [Rule], later: [Rule]) -> [Sound] {
  overrides.map(rule => if rule.scope is :exact {
    piece_sound(rule.written, later)
  } else {
    rule.words
  })
}

// The override of its own that a name is then spoken by, if there is one.
spec fn SlotTable.override_for(self, name: [u8], rules: [Rule], later: [Rule]) -> Size? {
  if rule_for(later, :name, name) == rule_for(rules, :name, name) {
    none
  } else {
    @by_name.get(name)
  }
}

proof fn choice_fits(table: SlotTable, overrides: [Rule], rules: [Rule], adopted: [Rule]) {
  require table.is_of(overrides, rules), every rule in adopted { overrides.has(rule) }
  claim fits(fill_for(overrides, rules + adopted), table.slots)

  fill = fill_for(overrides, rules + adopted)
  prove every index, slot in table.slots {
    slot.adopted == fill[index] or slot.otherwise == fill[index]
  } by {
    added_or_unchanged(rules, adopted, :exact, overrides[index].written)
  }
}

proof fn pieces_are_said(
  table: SlotTable,
  overrides: [Rule],
  rules: [Rule],
  adopted: [Rule],
  parts: [[u8]],
) {
  require table.is_of(overrides, rules), every rule in adopted { overrides.has(rule) }
  claim table.pieces_say(parts, rules, fill_for(overrides, rules + adopted))
    == parts.flat_map(piece => piece_sound(piece, rules + adopted))

  if parts.first() is some(first) {
    added_or_unchanged(rules, adopted, :exact, first)
    pieces_are_said(table, overrides, rules, adopted, parts[1..])
  }
}

proof fn name_is_said(
  table: SlotTable,
  overrides: [Rule],
  rules: [Rule],
  adopted: [Rule],
  name: [u8],
) {
  require table.is_of(overrides, rules), every rule in adopted { overrides.has(rule) }

  spec later = rules + adopted
  claim sound(name, later)
    == table.says(name, table.override_for(name, rules, later), rules, fill_for(overrides, later))

  added_or_unchanged(rules, adopted, :name, name)
  pieces_are_said(table, overrides, rules, adopted, pieces_from(name, 0, true))
}

proof fn pair_stays_apart(
  table: SlotTable,
  overrides: [Rule],
  rules: [Rule],
  adopted: [Rule],
  readings: [Reading],
  names: [[u8]],
  first: Int,
  second: Int,
) {
  require table.is_of(overrides, rules), every rule in adopted { overrides.has(rule) }
  require table.are_all(readings, names), table.keeps_all_apart(readings, names, rules)
  require 0 <= first < names.size, 0 <= second < names.size

  spec later = rules + adopted
  claim sound(names[first], later) != sound(names[second], later)
    or sound(names[first], rules) == sound(names[second], rules)

  one = reading_in(readings, first, table.override_for(names[first], rules, later))
  other = reading_in(readings, second, table.override_for(names[second], rules, later))
  fill = fill_for(overrides, later)
  prove fits(fill, table.slots) by { choice_fits(table, overrides, rules, adopted) }

  // With these words in the slots, each reading says just what its name now sounds like.
  prove table.says(one.name(names), one.override, rules, fill) == sound(names[first], later) by {
    name_is_said(table, overrides, rules, adopted, names[first])
  }

  prove table.says(other.name(names), other.override, rules, fill)
      == sound(names[second], later) by {
    name_is_said(table, overrides, rules, adopted, names[second])
  }

  prove table.keeps_apart(one, other, names, rules)

  // `every fill` is only about lists that code could hold.
  prove every index, slot in table.slots {
    every at in 0..fill[index].size { fill[index][at].size <= Size.max_items() }
  } by {
    if slot.otherwise is some(words) and words == fill[index] {
      prove words[at].size == fill[index][at].size and words[at].size <= Size.max_items()
    } else {
      prove slot.adopted[at].size == fill[index][at].size
        and slot.adopted[at].size <= Size.max_items()
    }
  }

  prove every words in fill { words.size <= Size.max_items() }
}

proof fn no_choice_creates_a_clash(
  table: SlotTable,
  overrides: [Rule],
  rules: [Rule],
  readings: [Reading],
  names: [[u8]],
) {
  require table.is_of(overrides, rules), table.are_all(readings, names)
  require table.keeps_all_apart(readings, names, rules)
  claim create_no_clash(overrides, names, rules)

  prove every adopted: List<Rule> {
    every first in 0..names.size {
      every second in 0..names.size {
        if every rule in adopted { overrides.has(rule) } {
          sound(names[first], rules + adopted) != sound(names[second], rules + adopted)
            or sound(names[first], rules) == sound(names[second], rules)
        }
      }
    }
  } by {
    if every rule in adopted { overrides.has(rule) } {
      pair_stays_apart(table, overrides, rules, adopted, readings, names, first, second)
    }
  }
}

proof fn one_sound_is_set_aside(
  table: SlotTable,
  all: [Reading],
  alike: [Reading],
  rest: [Reading],
  names: [[u8]],
  rules: [Rule],
) {
  require every reading in all { alike.has(reading) or rest.has(reading) }
  require every one in alike {
    (every other in alike {
      sound(one.name(names), rules) == sound(other.name(names), rules)
    }) and every other in rest { table.keeps_apart(one, other, names, rules) }
  }

  claim if table.keeps_all_apart(rest, names, rules) { table.keeps_all_apart(all, names, rules) }
}
