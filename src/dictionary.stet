// Makes a speech dictionary for the NVDA screen reader, which replaces whole words.
import parallel
import ./name_list { Name, NameList }
import ./ordering
import ./pieces
import ./rules { Rules }
import ./speech
import ./spellings { are_different }
import ./spoken { Rule, sound }

part proofs/dictionary

// The reader replaces the name with these words, which are in small letters.
pub data Entry { name: Text, words: List<Text> }

// Each of these names has the next among its words, and the last has the first.
pub data NoOrder { circle: List<Text> }

// What the reader leaves of a text, which is a list of words, once it has applied the entries.
spec fn applied(entries: [Entry], text: [List<u8>]) -> [List<u8>] {
  last = entries.last() else return text
  applied(entries[..entries.size - 1], text).flat_map(word => last.applied_to(word))
}

spec fn Entry.applied_to(self, word: [u8]) -> [List<u8>] {
  if word == @name.bytes { @words.map(each => each.bytes) } else { [word] }
}

spec fn is_changed(name: [u8], rules: [Rule]) -> Bool { sound(name, rules) != sound(name, []) }

// Whether the reader turns the name into just the words that the rules give it. If it has those
// already, it's left alone.
spec fn is_said_right(name: [u8], entries: [Entry], rules: [Rule]) -> Bool {
  if is_changed(name, rules) {
    applied(entries, [name]).map(word => utf8_chars(word)) == sound(name, rules)
  } else {
    applied(entries, [name]) == [name]
  }
}

// Whether each of these needs an entry, which would have to come after the next one's.
spec fn is_circle(circle: [Text], names: [[u8]], rules: [Rule]) -> Bool {
  circle.size > 0 and every at, name in circle {
    next = circle.get(at + 1) else circle[0]
    names.has(name.bytes)
      and is_changed(name, rules)
      and next != name
      and sound(name, rules).has(utf8_chars(next))
  }
}

// Returns the entries in the order that the reader has to apply them. It applies each to the text
// that the earlier ones left, so an entry would be spoiled by a later one for one of its words.
pub fn make(names: NameList, rules: Rules) -> List<Entry> {
  proved require are_different(names.spelled)
  claim if succeeds {
    every name in names.spelled { is_said_right(name, result, rules.listed()) }
  }

  claim if succeeds {
    every entry in result {
      names.spelled.has(entry.name.bytes) and is_changed(entry.name, rules.listed())
    }
  }

  claim if succeeds { have_different_names(result) }
  claim if fails NoOrder { circle } { is_circle(circle, names.spelled, rules.listed()) }

  changed = changed_names(names, rules)
  order = ordering.arrange(needs_of(changed, rules)) catch stuck {
    fail NoOrder { circle: stuck.items.map(position => "{changed[position]}") }
  }

  entries = parallel.map(order, position => {
    Entry { name: changed[position], words: words_for(changed[position], rules) }
  })

  prove every at, entry in entries {
    entry.name == changed[order[at]]
      and entry.words.map(word => utf8_chars(word)) == sound(entry.name, rules.listed())
  }

  prove have_different_names(entries)
  prove spoil_nothing(entries)
  prove every name in changed {
    any entry in entries { entry.name == name }
  }

  prove every name in names.spelled { is_said_right(name, entries, rules.listed()) } by {
    each_applies_alone(entries, name)
  }

  entries
}

// Returns the names whose sound the rules change, in the order of their characters' codes.
fn changed_names(names: NameList, rules: Rules) -> List<Str> {
  proved require are_different(names.spelled)
  claim are_the_changed(result, names.spelled, rules.listed()) and has_no_repeat(result)

  no_rules = Rules.empty()
  differs =
    parallel.filled_by(names.count(), at => sounds_different(names.text_at(at), rules, no_rules))
  prove every at, name in names.spelled { differs[at] == is_changed(name, rules.listed()) }
  var changed = List<Str>()
  for at in 0..names.count() {
    invariant are_the_changed(changed, names.spelled[..at], rules.listed())
      and has_no_repeat(changed)

    if differs[at] { changed.push(names.text_at(at)) }
  }

  changed.sort()
  changed
}

fn sounds_different(name: Str, rules: Rules, other: Rules) -> Bool {
  claim result == (sound(name, rules.listed()) != sound(name, other.listed()))

  (first, second) = (words_for(name, rules), words_for(name, other))
  prove every at in 0..min(first.size, second.size) {
    (first[at] == second[at]) == (utf8_chars(first[at]) == utf8_chars(second[at]))
  } by {
    utf8_back(first[at], second[at])
  }

  first != second
}

// For each name, returns the positions of the others that are among its words.
fn needs_of(changed: [Str], rules: Rules) -> List<List<Size>> {
  proved require has_no_repeat(changed)
  claim result.size == changed.size
  claim every at, name in changed { are_needs(result[at], name, changed, rules.listed()) }

  var positions = Map<Text, Size>()
  for position, name in changed {
    invariant is_index(positions, changed[..position])

    positions[name] = position
  }

  same_names: ProofOnly<List<Text>> = proof_only(changed)
  parallel.map(changed, name => others_among_words(name, rules, positions, same_names))
}

fn others_among_words(
  name: Str,
  rules: Rules,
  positions: Map<Text, Size>,
  changed: ProofOnly<List<Text>>,
) -> List<Size> {
  proved require is_index(positions, changed)
  claim are_needs(result, name, changed, rules.listed())

  words = words_for(name, rules)
  prove every word in words {
    every other in changed { (word == other) == (utf8_chars(word) == utf8_chars(other)) }
  } by {
    utf8_back(word, other)
  }

  words.filter_map(word => if word == name { none } else { copy positions.get(word) })
}

// Words take many times the room of their name, so they're worked out again and not kept.
fn words_for(name: Str, rules: Rules) -> List<Text> {
  claim result.map(word => utf8_chars(word)) == sound(name, rules.listed())

  speech.name_words(Name.of(name), rules).map(word => pieces.folded(word.text()))
}
