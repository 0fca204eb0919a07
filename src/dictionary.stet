// Makes a speech dictionary for the NVDA screen reader, which replaces whole words.
import parallel
import ./name_list { Name, NameList }
import ./pieces
import ./rules { Rules }
import ./speech

// The reader replaces the name with these words, which are in small letters.
pub data Entry { name: Text, words: List<Text> }

// Returns an entry for each name that the rules change the sound of, in the order of their
// characters' codes.
pub fn entries_for(names: NameList, rules: Rules) -> List<Entry> {
  no_rules = Rules.parse("")
  possible = parallel.filled_by(names.count(), at => entry_for(names.at(at), rules, no_rules))
  var entries = List<Entry>()
  for each in take possible {
    if take each is some(entry) { entries.push(entry) }
  }

  entries.sort_by(entry => entry.name[..])
  entries
}

fn entry_for(name: Name, rules: Rules, no_rules: Rules) -> Entry? {
  words = written_words(name, rules)
  if words == written_words(name, no_rules) { none } else { Entry { name: name.text(), words } }
}

fn written_words(name: Name, rules: Rules) -> List<Text> {
  speech.name_words(name, rules).map(word => pieces.folded(word.text()))
}
