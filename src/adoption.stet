// Checks what would happen if the user adopted the overrides: all of them, or any choice of them.
//
// An override may only insert markers, and no scanned name is spoken with a marker's usual word.
// Taking those out of a name's new sound then gives back its old one, so two names that sound alike
// afterward already did before. That lets one look at each override stand for every choice of them.
// Names may be spoken with the user's own words, so mixups.stet checks overrides with those.
import ./clashes
import ./markers { Mark, Markers, lacks }
import ./name_list { Name, NameList }
import ./pieces { heard, pieces_from }
import ./rules { Rules, Written, as_rules }
import ./speech
import ./spoken { Rule, Scope, Sound, piece_sound, rule_for, sound }
import ./words

part proofs/adoption

// Whichever of the overrides are added to the rules, in whatever order, no two of the names sound
// alike that didn't before.
pub spec fn create_no_clash(overrides: [Rule], names: [[u8]], rules: [Rule]) -> Bool {
  every adopted: List<Rule> {
    if every rule in adopted { overrides.has(rule) } {
      every first in names {
        every second in names {
          sound(first, rules + adopted) != sound(second, rules + adopted)
            or sound(first, rules) == sound(second, rules)
        }
      }
    }
  }
}

// With all of the overrides added, every name sounds different.
pub spec fn end_every_clash(overrides: [Rule], names: [[u8]], rules: [Rule]) -> Bool {
  every later in 0..names.size {
    every earlier in 0..later {
      sound(names[earlier], rules + overrides) != sound(names[later], rules + overrides)
    }
  }
}

pub fn leave_no_clash(overrides: [Written], names: NameList, rules: Rules) -> Bool {
  claim result == end_every_clash(as_rules(overrides), names.spelled, rules.listed())

  extended = rules.followed_by(overrides)
  found = clashes.find(names, extended)
  spec forms = speech.forms(names, extended)
  prove if found.first() is some(clash) {
    clash[0] < clash[1] and forms[clash[0]] == forms[clash[1]]
  }

  prove if found.is_empty() {
    every later in 0..forms.size {
      every earlier in 0..later { forms[earlier] != forms[later] }
    }
  }

  found.is_empty()
}

pub fn are_safe(overrides: [Written], rules: Rules, usual_words: Markers) -> Bool {
  claim every names: NameList {
    if result and every form in speech.forms(names, rules) { lacks(form, usual_words.heard()) } {
      create_no_clash(as_rules(overrides), names.spelled, rules.listed())
    }
  }

  variant = usual_words.word(:variant)
  spec marking = Marking { markers: usual_words.heard(), variant: heard(variant) }
  for override in overrides {
    if not only_adds_markers(override, rules, usual_words, variant) { return false }
  }

  prove every names: NameList {
    if every form in speech.forms(names, rules) { lacks(form, usual_words.heard()) } {
      create_no_clash(as_rules(overrides), names.spelled, rules.listed())
    }
  } by {
    no_choice_creates_a_clash(marking, as_rules(overrides), names.spelled, rules.listed())
  }

  true
}

// Goes through the override's words, matching them with those that it replaces. The `variant`
// marker and its number may end a name's sound, but not a piece's.
fn only_adds_markers(override: Written, rules: Rules, usual_words: Markers, variant: Str) -> Bool {
  spec marking = Marking { markers: usual_words.heard(), variant: heard(variant) }
  proved require marking.markers.has(marking.variant)
  claim if result { marking.is_kept_by(override.rule(), rules.listed()) }

  name = Name.of(override.spelling)
  before = match override.scope {
    :name => speech.name_words(name, rules)
    :exact => speech.piece_words(name, rules)
    :word => return false
  }

  spec was = before.map(word => heard(word.spelled()))
  spec now = override.rule().words
  var matched = 0
  for at, said in override.words {
    invariant if lacks(was, marking.markers) {
      was[..matched] + marking.removed(now[at..]) == marking.removed(now)
    }

    invariant if lacks(was, marking.markers) { not now[..at].has(marking.variant) }

    word = Name.of(said)
    if matched < before.size and words.are_same(word, before[matched]) {
      matched += 1
    } else if words.are_same(word, Name.of(variant)) {
      return override.scope is :name and matched == before.size
    } else if not usual_words.has(word) {
      return false
    }
  }

  matched == before.size
}
