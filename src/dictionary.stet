// Makes a speech dictionary for the NVDA screen reader, which replaces whole words.
import parallel
import ./name_list { Name, NameList }
import ./ordering
import ./pieces
import ./rules { Rules }
import ./speech

// The reader replaces the name with these words, which are in small letters.
pub data Entry { name: Text, words: List<Text> }

// Each of these names has the next among its words, and the last has the first.
pub data NoOrder { circle: List<Text> }

// Returns the entries in the order that the reader has to apply them. It applies each to the text
// that the earlier ones left, so an entry would be spoiled by a later one for one of its words.
pub fn make(names: NameList, rules: Rules) -> List<Entry> {
  entries = entries_for(names, rules)
  order = ordering.arrange(needs_of(entries)) catch circle {
    fail NoOrder { circle: circle.items.map(position => entries[position].name) }
  }

  order.map(position => entries[position])
}

// For each entry, returns the positions of the others whose names are among its words.
fn needs_of(entries: [Entry]) -> List<List<Size>> {
  var positions = Map<Text, Size>()
  for position, entry in entries { positions[entry.name] = position }

  parallel.map(entries, entry => {
    entry.words.filter_map(word => if word == entry.name { none } else { copy positions.get(word) })
  })
}

// Returns an entry for each name that the rules change the sound of, in the order of their
// characters' codes.
fn entries_for(names: NameList, rules: Rules) -> List<Entry> {
  no_rules = Rules.parse("")
  possible = parallel.filled_by(names.count(), at => entry_for(names.at(at), rules, no_rules))
  var entries = List<Entry>()
  for each in take possible {
    if take each is some(entry) { entries.push(entry) }
  }

  entries.sort_by(entry => entry.name[..])
  entries
}

fn entry_for(name: Name, rules: Rules, no_rules: Rules) -> Entry? {
  words = written_words(name, rules)
  if words == written_words(name, no_rules) { none } else { Entry { name: name.text(), words } }
}

fn written_words(name: Name, rules: Rules) -> List<Text> {
  speech.name_words(name, rules).map(word => pieces.folded(word.text()))
}
