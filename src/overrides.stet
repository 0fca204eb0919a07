// Proposes rules that make every name sound different.
import parallel
import ./adoption { create_no_clash, end_every_clash }
import ./clashes { Clash, are_clashes }
import ./markers { Markers }
import ./name_list { Name, NameList }
import ./piece_search { Choice }
import ./pieces
import ./rewording { Kept, Reworded }
import ./rules { Rules, Written, as_rules, read_back }
import ./speech

// The overrides are to add after the user's rules, and `lines` is how they're printed. `kept` says
// if any of the user's own words gave way.
pub data Proposed { overrides: List<Written>, lines: List<Text>, kept: Kept? = none }

pub fn propose(names: NameList, rules: Rules, found: [Clash]) -> Proposed {
  proved require are_clashes(found, speech.forms(names, rules))
  claim if found.is_empty() { result.lines.is_empty() and result.overrides.is_empty() }

  // The rest hold because they're checked on every call.
  claim result.lines.size == result.overrides.size
    and every at, line in result.lines { read_back(line) == result.overrides[at] }
  claim found.is_empty()
    or create_no_clash(as_rules(result.overrides), names.spelled, rules.listed())
  claim found.is_empty()
    or end_every_clash(as_rules(result.overrides), names.spelled, rules.listed())

  if found.is_empty() { return Proposed { overrides: [], lines: [] } }
  (choice, usual_words) = parallel.both_complete(
    () => piece_search.choose(names, found, rules),
    () => Markers.choose(names, rules),
  )

  usual = in_usual_words(choice, usual_words, found, names, rules)
  (is_safe, is_enough) = parallel.both_complete(
    () => adoption.are_safe(usual, rules, usual_words),
    () => adoption.leave_no_clash(usual, names, rules),
  )

  if not is_safe { panic("some of the overrides could create a clash") }
  if not is_enough { panic("the overrides leave a clash") }
  Reworded { overrides, kept } = rewording.in_own_words(usual, usual_words, names, rules)
  lines = parallel.map(overrides, override => checked_line(override))
  Proposed { overrides, lines, kept }
}

// This check carries all that's known of an override over to the text that's printed for it.
fn checked_line(override: Written) -> Text {
  claim read_back(result) == override

  line = override.line()
  if read_back(line) != override { panic("an override would be read as another rule") }
  line
}

// Returns an override for each chosen piece, and then those for whole names.
fn in_usual_words(
  choice: Choice,
  usual_words: Markers,
  found: [Clash],
  names: NameList,
  rules: Rules,
) -> List<Written> {
  marked = Set.of(choice.pieces)
  var overrides = marked.map(piece => {
    Written { scope: :exact, spelling: piece, words: usual_words.speak(piece, rules, _ => true) }
  })

  by_clash = parallel.map(choice.unsettled, index => {
    clash = found[index].map(position => names.text_at(position))
    name_overrides(clash, rules, usual_words, marked)
  })

  for more in take by_clash { overrides.append(more) }
  overrides
}

// Where spellings still sound alike once the pieces are marked, the plainest keeps its sound, and
// each of the others gets a rule of its own.
fn name_overrides(
  clash: [Str],
  rules: Rules,
  usual_words: Markers,
  marked: Set<Text>,
) -> List<Written> {
  // Counting takes a pass over the name, which a sort would repeat for each comparison.
  var ranked = clash.map(name => (oddity_count(name, rules), name))
  ranked.sort_by(((oddities, _)) => oddities)

  var taken = Set<List<Text>>(), extras = List<Str>()
  for (_, name) in ranked {
    said = rules.for_name(Name.of(name)).map(saying => rules.said_by(saying))
      else usual_words.speak(name, rules, piece => marked.has(piece))
    if not taken.add(said) { extras.push(name) }
  }

  var overrides = List<Written>(), variant = 1
  for name in extras {
    var said = describe(name, rules, usual_words)
    if not taken.add(said) {
      variant += 1
      said.push(usual_words.word(:variant))
      said.push("{variant}")
    }

    overrides.push(Written { scope: :name, spelling: name, words: said })
  }

  overrides
}

fn oddity_count(name: Str, rules: Rules) -> Int {
  pieces.of(name).filter(piece => not markers.is_plain(piece, rules)).size
}

// A name that has a rule of its own isn't spoken by its pieces, so it can't be marked by them.
fn describe(name: Str, rules: Rules, usual_words: Markers) -> List<Text> {
  if rules.for_name(Name.of(name)) is some(saying) {
    var said = rules.said_by(saying)
    said.insert(0, usual_words.word(:respelled))
    return said
  }

  usual_words.speak(name, rules, piece => not markers.is_plain(piece, rules))
}
