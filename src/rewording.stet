// Puts the user's own words in the overrides, in place of the usual markers.
//
// Names may be spoken with those words, and two markers may have the same one. So an override keeps
// its usual words if the user's would make two names sound alike.
import ./adoption { create_no_clash, end_every_clash }
import ./markers { Markers }
import ./mixups { Mixup }
import ./name_list { NameList }
import ./rules { Rules, Written, as_rules }
import ./templates { TooMuchWork }

// This is about a second's work, for names that differ only by markers. Real ones take far less.
const budget = 10_000_000

// Why the user's words gave way: two names that they'd make or leave alike, or too long a search.
pub type Reason = alike(Text, Text) | gave_up

// `count` overrides kept their usual words, where the user's would have changed them.
pub data Kept { count: Size, reason: Reason } where count > 0

pub data Reworded { overrides: List<Written>, kept: Kept? = none }

spec fn are_safe_and_enough(overrides: [Written], names: NameList, rules: Rules) -> Bool {
  create_no_clash(as_rules(overrides), names.spelled, rules.listed())
    and end_every_clash(as_rules(overrides), names.spelled, rules.listed())
}

// If it would take too long to check the user's words, every override keeps its usual ones.
pub fn in_own_words(
  take usual: List<Written>,
  usual_words: Markers,
  names: NameList,
  rules: Rules,
) -> Reworded {
  proved require are_safe_and_enough(usual, names, rules)
  claim are_safe_and_enough(result.overrides, names, rules)

  if rules.own_words.is_empty() { return Reworded { overrides: usual } }
  reword_where_harmless(usual, usual_words, names, rules) catch TooMuchWork {} {
    count = usual.count(override => reword(override, usual_words, rules) != override)
    kept: Kept? = if count == 0 { none } else { Kept { count, reason: :gave_up } }
    Reworded { overrides: usual, kept }
  }
}

fn reword(override: Written, usual_words: Markers, rules: Rules) -> Written {
  Written { ..override, words: override.words.map(word => usual_words.reworded(word, rules)) }
}

// Rewords them all, and then puts back those that are at fault, until none is.
fn reword_where_harmless(
  usual: [Written],
  usual_words: Markers,
  names: NameList,
  rules: Rules,
) -> Reworded {
  claim if succeeds { are_safe_and_enough(result.overrides, names, rules) }

  var overrides = usual.map(override => reword(override, usual_words, rules))
  var kept: Kept? = none
  loop {
    found = find_mixups(overrides, names, rules)
    if found.is_empty() { return Reworded { overrides, kept } }

    // Overrides for whole names come last, and change the least of what the user hears.
    at_fault = Set.of(found.map(mixup => {
      mixup.overrides.filter(index => overrides[index] != usual[index]).max()
        else panic("the usual words make no mixup")
    }))

    for index in at_fault { overrides[index] = usual[index] }

    // The pair is from the first round, since later ones have some of the usual words too.
    (one, other) = found[0].names
    reason = kept?.reason else Reason.alike(names.text_at(one), names.text_at(other))
    kept = Kept { count: (kept?.count else 0) + at_fault.size, reason }
  }
}

// Returns the mixups that the overrides would create, or else those that they'd leave.
fn find_mixups(overrides: [Written], names: NameList, rules: Rules) -> List<Mixup> {
  claim if succeeds and result.is_empty() { are_safe_and_enough(overrides, names, rules) }

  created = mixups.created(overrides, names, rules, budget)
  if created.is_empty() { mixups.left(overrides, names, rules, budget) } else { created }
}
