// Why no entry spoils another, once each comes after those for its words.
part of dictionary

spec fn have_different_names(entries: [Entry]) -> Bool {
  every later in 0..entries.size {
    every earlier in 0..later { entries[earlier].name != entries[later].name }
  }
}

// Whether no entry is for one of an earlier entry's words.
spec fn spoil_nothing(entries: [Entry]) -> Bool {
  every later in 0..entries.size {
    every earlier in 0..later { not entries[earlier].words.has(entries[later].name) }
  }
}

// A name is changed only by its own entry.
proof fn each_applies_alone(entries: [Entry], name: [u8]) {
  require have_different_names(entries), spoil_nothing(entries)
  claim every entry in entries {
    if entry.name.bytes == name { applied(entries, [name]) == entry.applied_to(name) }
  }

  claim applied(entries, [name]) == [name] or any entry in entries { entry.name.bytes == name }

  if entries.last() is some(last) {
    before = entries[..entries.size - 1]
    each_applies_alone(before, name)
    leaves_other_words(last, applied(before, [name]))
  }
}

proof fn leaves_other_words(entry: Entry, text: [List<u8>]) {
  claim text.has(entry.name.bytes) or text.flat_map(word => entry.applied_to(word)) == text

  if text.size > 0 { leaves_other_words(entry, text[..text.size - 1]) }
}

spec fn are_the_changed(changed: [Str], names: [[u8]], rules: [Rule]) -> Bool {
  (every name in changed { names.has(name.bytes) and is_changed(name, rules) })
    and every name in names {
      if is_changed(name, rules) {
        any each in changed { each.bytes == name }
      }
    }
}

spec fn has_no_repeat(names: [Str]) -> Bool {
  every later in 0..names.size {
    every earlier in 0..later { names[earlier] != names[later] }
  }
}

spec fn is_index(positions: Map<Text, Size>, names: [Str]) -> Bool {
  (every name, position in positions { names.get(position) == name })
    and every position, name in names { positions.get(name) == position }
}

// Whether these are the positions of the other names that are among this one's words.
spec fn are_needs(needs: [Int], name: Str, names: [Str], rules: [Rule]) -> Bool {
  every position, other in names {
    needs.has(position) == (other != name and sound(name, rules).has(utf8_chars(other)))
  }
}
