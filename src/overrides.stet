// Proposes rules that make every name sound different.
import parallel
import ./adoption { create_no_clash, end_every_clash }
import ./clashes { Clash, are_clashes }
import ./markers { Markers }
import ./name_list { Name, NameList }
import ./piece_search
import ./pieces
import ./rewording { Kept }
import ./rules { Rules, as_rules, read_back }
import ./speech

// `lines` are to add after the user's rules. `kept` says if any of the user's own words gave way.
pub data Proposed { lines: List<Text>, kept: Kept? = none }

pub fn propose(names: NameList, rules: Rules, found: [Clash]) -> Proposed {
  proved require are_clashes(found, speech.forms(names, rules))
  claim if found.is_empty() { result.lines.is_empty() }

  // These two hold because they're checked on every call.
  claim found.is_empty()
    or read_back(result.lines) is some(added)
      and create_no_clash(as_rules(added), names.spelled, rules.listed())
  claim found.is_empty()
    or read_back(result.lines) is some(added)
      and end_every_clash(as_rules(added), names.spelled, rules.listed())

  if found.is_empty() { return Proposed { lines: [] } }
  (choice, usual_words) = parallel.both_complete(
    () => piece_search.choose(names, found, rules),
    () => Markers.choose(names, rules),
  )

  marked = Set.of(choice.pieces)
  var lines = marked.map(piece => "exact {piece} = {usual_words.speak(piece, rules, _ => true)}")
  by_clash = parallel.map(choice.unsettled, index => {
    name_overrides(
      found[index].map(position => names.text_at(position)),
      rules,
      usual_words,
      marked,
    )
  })

  for more in take by_clash { lines.append(more) }

  added = read_back(lines) else panic("the overrides can be read")
  (is_safe, is_enough) = parallel.both_complete(
    () => adoption.are_safe(added, rules, usual_words),
    () => adoption.leave_no_clash(added, names, rules),
  )

  if not is_safe { panic("some of the overrides could create a clash") }
  if not is_enough { panic("the overrides leave a clash") }
  if rules.own_words.is_empty() { return Proposed { lines } }
  (reworded, kept) = rewording.in_own_words(added, usual_words, names, rules)
  Proposed { lines: reworded else lines, kept }
}

// Where spellings still sound alike once the pieces are marked, the plainest keeps its sound, and
// each of the others gets a rule of its own.
fn name_overrides(
  clash: [Str],
  rules: Rules,
  usual_words: Markers,
  marked: Set<Text>,
) -> List<Text> {
  var taken = Set<Text>(), extras = List<Text>()
  for name in clash.sorted_by(name => oddity_count(name, rules)) {
    said = rules.for_name(Name.of(name)).map(saying => rules.text_of(saying))
      else usual_words.speak(name, rules, piece => marked.has(piece))
    if not taken.add(said) { extras.push(name) }
  }

  var lines = List<Text>(), variant = 1
  for name in extras {
    var said = describe(name, rules, usual_words)
    if not taken.add(said) {
      variant += 1
      said = "{said} {usual_words.word(:variant)} {variant}".trim()
    }

    lines.push("name {name} = {said}")
  }

  lines
}

fn oddity_count(name: Str, rules: Rules) -> Int {
  pieces.of(name).filter(piece => not markers.is_plain(piece, rules)).size
}

// A name that has a rule of its own isn't spoken by its pieces, so it can't be marked by them.
fn describe(name: Str, rules: Rules, usual_words: Markers) -> Text {
  if rules.for_name(Name.of(name)) is some(saying) {
    return "{usual_words.word(:respelled)} {rules.text_of(saying)}".trim()
  }

  usual_words.speak(name, rules, piece => not markers.is_plain(piece, rules))
}
