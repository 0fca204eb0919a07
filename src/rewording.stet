// Puts the user's own words in the overrides, in place of the usual markers.
//
// Names may be spoken with those words, and two markers may have the same one. So an override keeps
// its usual words if the user's would make two names sound alike.
import ./adoption { create_no_clash, end_every_clash }
import ./markers { Markers }
import ./mixups
import ./name_list { NameList }
import ./rules { Rules, Written, as_rules, read_back }
import ./templates { TooMuchWork }

// This is about a second's work, for names that differ only by markers. Real ones take far less.
const budget = 10_000_000

// Why the user's words gave way: two names that they'd make or leave alike, or too long a search.
pub type Reason = alike(Text, Text) | gave_up

// `count` overrides kept their usual words, where the user's would have changed them.
pub data Kept { count: Size, reason: Reason } where count > 0

// The `usual` overrides have to be safe and enough. If it would take too long to show that the new
// ones are, there are no new ones.
pub fn in_own_words(
  usual: [Written],
  usual_words: Markers,
  names: NameList,
  rules: Rules,
) -> (List<Text>?, Kept?) {
  claim if result.0 is some(reworded) {
    read_back(reworded) is some(added)
      and create_no_clash(as_rules(added), names.spelled, rules.listed())
      and end_every_clash(as_rules(added), names.spelled, rules.listed())
  }

  var lines = usual.map(override => {
    Written {
      ..override,
      words: override.words.map(word => usual_words.reworded(word, rules)),
    }.line()
  })

  var kept: Kept? = none
  loop {
    added = read_back(lines) else panic("the overrides can be read")
    var found = mixups.created(added, names, rules, budget) catch TooMuchWork {} { break }
    if found.is_empty() {
      found = mixups.left(added, names, rules, budget) catch TooMuchWork {} { break }
    }

    if found.is_empty() { return (lines, kept) }

    // Overrides for whole names come last, and change the least of what the user hears.
    at_fault = Set.of(found.map(mixup => {
      mixup.overrides.filter(index => lines[index] != usual[index].line()).max()
        else panic("the usual words make no mixup")
    }))

    for index in at_fault { lines[index] = usual[index].line() }

    // The pair is from the first round, since later ones have some of the usual words too.
    (one, other) = found[0].names
    reason = kept?.reason else Reason.alike(names.text_at(one), names.text_at(other))
    kept = Kept { count: (kept?.count else 0) + at_fault.size, reason }
  }

  count =
    usual.count(override => override.words.any(word => usual_words.reworded(word, rules) != word))
  (none, if count == 0 { none } else { Kept { count, reason: :gave_up } })
}
