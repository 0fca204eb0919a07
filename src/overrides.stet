// Proposes rules that make every name sound different.
import ./clashes { Clash }
import ./markers { Markers }
import ./pieces
import ./rules { Rules }
import ./spellings { Spellings }

// Returns lines to add after the user's rules. `found` has to be the clashes among `names`.
pub fn propose(names: Spellings, rules: Rules, found: [Clash]) -> List<Text> {
  if found.is_empty() { return [] }
  words = Markers.choose(names, rules)
  var lines = List<Text>()
  for clash in found { lines.append(name_overrides(clash, rules, words)) }

  // The lines are read back just as the user's next run would read them.
  if not leaves_no_clash(names, rules, lines) { panic("the overrides leave or create a clash") }
  lines
}

fn leaves_no_clash(names: Spellings, rules: Rules, lines: [Text]) -> Bool {
  extended = rules.followed_by(lines) catch _ { return false }
  clashes.find(names, extended).is_empty()
}

// The plainest spelling keeps its sound, and each of the others gets a rule of its own.
fn name_overrides(clash: Clash, rules: Rules, words: Markers) -> List<Text> {
  plainest_first = clash.sorted_by(name => oddity_count(name, rules))
  var taken = Set.of([speak(clash[0], rules, words, _ => false)])
  var lines = List<Text>(), variant = 1
  for name in plainest_first[1..] {
    var said = describe(name, rules, words)
    if not taken.add(said) {
      variant += 1
      said = "{said} {words.word(:variant)} {variant}".trim()
    }

    lines.push("name {name} = {said}")
  }

  lines
}

fn oddity_count(name: Str, rules: Rules) -> Int {
  pieces.of(name).filter(piece => not markers.is_plain(piece, rules)).size
}

// A name that has a rule of its own isn't spoken by its pieces, so it can't be marked by them.
fn speak(name: Str, rules: Rules, words: Markers, is_marked: fn(Str) -> Bool) -> Text {
  if rules.for_name(name) is some(said) { said } else { words.speak(name, rules, is_marked) }
}

fn describe(name: Str, rules: Rules, words: Markers) -> Text {
  if rules.for_name(name) is some(said) { return "{words.word(:respelled)} {said}".trim() }
  words.speak(name, rules, piece => not markers.is_plain(piece, rules))
}
