// Makes a speech dictionary for the NVDA screen reader, which replaces whole words.
import parallel
import ./name_list { Name, NameList }
import ./ordering
import ./pieces
import ./rules { Rules }
import ./speech

// The reader replaces the name with these words, which are in small letters.
pub data Entry { name: Text, words: List<Text> }

// Each of these names has the next among its words, and the last has the first.
pub data NoOrder { circle: List<Text> }

// Returns the entries in the order that the reader has to apply them. It applies each to the text
// that the earlier ones left, so an entry would be spoiled by a later one for one of its words.
pub fn make(names: NameList, rules: Rules) -> List<Entry> {
  changed = changed_names(names, rules)
  order = ordering.arrange(needs_of(changed, rules)) catch circle {
    fail NoOrder { circle: circle.items.map(position => "{changed[position]}") }
  }

  parallel.map(order, position => {
    Entry { name: changed[position], words: words_for(changed[position], rules) }
  })
}

// Returns the names whose sound the rules change, in the order of their characters' codes.
fn changed_names(names: NameList, rules: Rules) -> List<Str> {
  no_rules = Rules.parse("")
  is_changed = parallel.filled_by(names.count(), at => {
    words_for(names.text_at(at), rules) != words_for(names.text_at(at), no_rules)
  })

  var changed = List<Str>()
  for at in 0..names.count() {
    if is_changed[at] { changed.push(names.text_at(at)) }
  }

  changed.sort()
  changed
}

// For each name, returns the positions of the others that are among its words.
fn needs_of(changed: [Str], rules: Rules) -> List<List<Size>> {
  var positions = Map<Text, Size>()
  for position, name in changed { positions[name] = position }

  parallel.map(changed, name => {
    words_for(name, rules)
      .filter_map(word => if word == name { none } else { copy positions.get(word) })
  })
}

// Words take many times the room of their name, so they're worked out again and not kept.
fn words_for(name: Str, rules: Rules) -> List<Text> {
  speech.name_words(Name.of(name), rules).map(word => pieces.folded(word.text()))
}
