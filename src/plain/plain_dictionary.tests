// The plain way to make a dictionary, and a screen reader that applies one.
import ./plain_speech { Rules }

// The names are all different. Returns none if no order works.
pub fn text(names: [Text], rules_text: Str) -> Text? {
  (rules, no_rules) = (Rules.parse(rules_text), Rules.parse(""))
  var out = ""
  var left = names
    .filter(name => plain_speech.text(name, rules) != plain_speech.text(name, no_rules))
    .sorted()
  while not left.is_empty() {
    next = try left.find_where(name => {
      plain_speech.text(name, rules).words().all(word => word == name or not left.has(word))
    })

    name = left.remove(next)
    out.add("# soundalike\n{name}\t{plain_speech.text(name, rules)}\t1\t2\n")
  }

  out
}

// Applies each entry once, from top to bottom, and then speaks what's left with no rules.
pub fn heard(name: Str, dictionary: Str) -> Text {
  var said = "{name}"
  for line in dictionary.lines() {
    [written, words, "1", "2"] = line.split('\t').list() else continue
    said = said.words().map(word => if word == written { words } else { word }).join(" ")
  }

  no_rules = Rules.parse("")
  said.words().map(word => plain_speech.text(word, no_rules)).join(" ").words().list().join(" ")
}
