// Why overrides that only add markers can't create a clash.
part of adoption

// `variant` is one of the markers.
spec data Marking { markers: Sound, variant: List<u32> }

// A spoken form without its markers, or whatever follows the variant marker.
spec fn Marking.removed(self, form: Sound) -> Sound {
  first = form.first() else return []
  if first == @variant { return [] }
  if @markers.has(first) { @removed(form[1..]) } else { [first] + @removed(form[1..]) }
}

// Whether taking the markers out of what a rule says gives what was said before it.
spec fn Marking.is_kept_by(self, rule: Rule, rules: [Rule]) -> Bool {
  match rule.scope {
    :word => false
    :name => @restores(rule.words, sound(rule.written, rules), true)
    :exact => @restores(rule.words, piece_sound(rule.written, rules), false)
  }
}

spec fn Marking.restores(self, now: Sound, was: Sound, is_whole_name: Bool) -> Bool {
  if lacks(was, @markers) {
    @removed(now) == was and (is_whole_name or not now.has(@variant))
  }
}

proof fn nothing_to_remove(marking: Marking, form: Sound) {
  require marking.markers.has(marking.variant)
  claim marking.restores(form, form, false)

  if form.size > 0 { nothing_to_remove(marking, form[1..]) }
}

proof fn removed_in_turn(marking: Marking, first: Sound, second: Sound) {
  require not first.has(marking.variant)
  claim marking.removed(first + second) == marking.removed(first) + marking.removed(second)

  if first.size > 0 { removed_in_turn(marking, first[1..], second) }
}

// After some rules are added, the one for a spelling is one of those, or else as it was.
pub proof fn added_or_unchanged(rules: [Rule], added: [Rule], scope: Scope, written: [u8]) {
  spec said = rule_for(rules + added, scope, written)
  claim said == rule_for(rules, scope, written) or any rule in added {
    rule.scope == scope and said == rule.words and (scope is :word or rule.written == written)
  }

  if added.size > 0 {
    added_or_unchanged(rules, added[..added.size - 1], scope, written)
  }
}

proof fn pieces_are_restored(marking: Marking, rules: [Rule], adopted: [Rule], parts: [[u8]]) {
  require marking.markers.has(marking.variant),
    every rule in adopted { marking.is_kept_by(rule, rules) }

  spec was = parts.flat_map(piece => piece_sound(piece, rules))
  spec now = parts.flat_map(piece => piece_sound(piece, rules + adopted))

  require lacks(was, marking.markers)

  claim marking.removed(now) == was

  if parts.first() is some(piece) {
    rest_now = parts[1..].flat_map(each => piece_sound(each, rules + adopted))
    prove now == piece_sound(piece, rules + adopted) + rest_now
    added_or_unchanged(rules, adopted, :exact, piece)
    nothing_to_remove(marking, piece_sound(piece, rules))
    removed_in_turn(marking, piece_sound(piece, rules + adopted), rest_now)
    pieces_are_restored(marking, rules, adopted, parts[1..])
  }
}

proof fn name_is_restored(marking: Marking, rules: [Rule], adopted: [Rule], name: [u8]) {
  require marking.markers.has(marking.variant),
    every rule in adopted { marking.is_kept_by(rule, rules) }
  require lacks(sound(name, rules), marking.markers)
  claim marking.removed(sound(name, rules + adopted)) == sound(name, rules)

  added_or_unchanged(rules, adopted, :name, name)
  nothing_to_remove(marking, sound(name, rules))
  if rule_for(rules, :name, name) is none {
    pieces_are_restored(marking, rules, adopted, pieces_from(name, 0, true))
  }
}

proof fn no_choice_creates_a_clash(
  marking: Marking,
  overrides: [Rule],
  names: [[u8]],
  rules: [Rule],
) {
  require marking.markers.has(marking.variant),
    every rule in overrides { marking.is_kept_by(rule, rules) }
  require every name in names { lacks(sound(name, rules), marking.markers) }
  claim create_no_clash(overrides, names, rules)

  prove every adopted: List<Rule> {
    every name in names {
      if every rule in adopted { overrides.has(rule) } {
        marking.removed(sound(name, rules + adopted)) == sound(name, rules)
      }
    }
  } by {
    name_is_restored(marking, rules, adopted, name)
  }
}
