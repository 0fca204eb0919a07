// A template is a name's sound, with a slot for each override that would change it. Comparing two
// templates stands for comparing the names under every choice of overrides.
import ./spoken { Sound }
import ./steps { Step }

part proofs/templates

// A word is what's heard of it, and a slot is its override's position.
pub type Part = word(List<u32>) | slot(Size)
pub type Template = List<Part>

// What a slot says if its override is adopted, and what it says if not. With none for that, the
// override is taken to be adopted.
pub data Slot { adopted: Sound, otherwise: Sound? }

pub data TooMuchWork {}

// Returns overrides that make the two templates say the same, if any choice does. None of them can
// be left out. There may be too many choices to try, so each part that's read costs some `budget`.
pub fn overrides_to_match(
  first: [Part],
  second: [Part],
  slots: [Slot],
  edit budget: Int,
) -> List<Size>? {
  claim if succeeds and result is none {
    every fill: List<Sound> {
      if fits(fill, slots) { said(first, fill) != said(second, fill) }
    }
  }

  budget -= 1 + first.size + second.size
  if budget < 0 { fail TooMuchWork {} }

  var same = 0
  while same < min(first.size, second.size) and first[same] == second[same] { same += 1 }
  (one, other) = (first[same..], second[same..])
  if one.is_empty() and other.is_empty() { return [] }

  prove every fill: List<Sound> {
    if said(first, fill) == said(second, fill) {
      said(one, fill) == said(other, fill)
        and (leading_slot(one) else leading_slot(other)) is not none
    }
  } by {
    same_start_cancels(first, second, same, fill)

    // If neither starts with a slot, they start with different words, or just one is empty.
    first_word_first(one, fill)
    first_word_first(other, fill)
  }

  index = try (leading_slot(one) else leading_slot(other))
  if slots[index].otherwise is some(words) {
    found =
      overrides_to_match(filled(one, index, words), filled(other, index, words), slots, edit budget)
    if found is not none { return found }
  }

  words = slots[index].adopted
  found =
    overrides_to_match(filled(one, index, words), filled(other, index, words), slots, edit budget)
  (try found) + [index]
}

fn leading_slot(template: [Part]) -> Size? {
  if template.first() is some(:slot(index)) { index } else { none }
}

fn filled(template: [Part], index: Size, words: Sound) -> Template {
  claim every fill: List<Sound> {
    if fill.get(index) == words { said(result, fill) == said(template, fill) }
  }

  var parts = Template()
  for part in template {
    if part == :slot(index) { add_words(edit parts, words) } else { parts.push(part) }
  }

  parts
}

pub fn add_words(edit template: Template, words: Sound) {
  claim every fill: List<Sound> { said(template, fill) == said(old template, fill) + words }

  more = words.map(word => Part.word(word))
  prove every fill: List<Sound> { said(template + more, fill) == said(template, fill) + words } by {
    words_are_said(more, words, fill)
    said_in_turn(template, more, fill)
  }

  template.append(more)
}

// Hashes what the template says with every override adopted, but for the markers.
pub fn unmarked_hash(template: [Part], slots: [Slot], markers: Sound) -> u64 {
  proved require differ_only_by(slots, markers)
  claim every fill: List<Sound> {
    if fits(fill, slots) { result == hash_of(without(said(template, fill), markers)) }
  }

  var words = Sound()
  for at, part in template {
    invariant every fill: List<Sound> {
      if fits(fill, slots) {
        without(words, markers) == without(said(template[..at], fill), markers)
      }
    }

    match part {
      :word(word) => words.push(word)
      :slot(index) => words.extend(slots[index].adopted)
    }
  }

  hash(unmarked(words, markers))
}

pub fn unmarked(words: Sound, markers: Sound) -> Sound {
  claim result == without(words, markers)

  words.filter(word => not markers.has(word))
}

fn hash(words: Sound) -> u64 {
  claim result == hash_of(words)

  var state: u64 = 1
  for index, word in words {
    invariant state == hash_of(words[..index])

    for at, code in word {
      invariant state == hash_after(word[..at], hash_of(words[..index]))

      state = Step.of_word(code).apply(state)
    }

    state = Step.of_word(' ').apply(state)
  }

  state
}
