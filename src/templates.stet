// A template is a name's sound, with a slot for each override that would change it. Comparing two
// templates stands for comparing the names under every choice of overrides.
import ./spoken { Sound }
import ./steps { Step }

// A word is what's heard of it, and a slot is its override's position.
pub type Part = word(List<u32>) | slot(Size)
pub type Template = List<Part>

// What a slot says if its override is adopted, and what it says if not. With none for that, the
// override is taken to be adopted.
pub data Slot { adopted: Sound, otherwise: Sound? }

pub data TooMuchWork {}

// Returns overrides that make the two templates say the same, if any choice does. None of them can
// be left out. There may be too many choices to try, so each part that's read costs some `budget`.
pub fn overrides_to_match(
  first: [Part],
  second: [Part],
  slots: [Slot],
  edit budget: Int,
) -> List<Size>? {
  budget -= 1 + first.size + second.size
  if budget < 0 { fail TooMuchWork {} }

  var same = 0
  while same < min(first.size, second.size) and first[same] == second[same] { same += 1 }
  (one, other) = (first[same..], second[same..])
  if one.is_empty() and other.is_empty() { return [] }

  index = try (leading_slot(one) else leading_slot(other))
  if slots[index].otherwise is some(words) {
    found =
      overrides_to_match(filled(one, index, words), filled(other, index, words), slots, edit budget)
    if found is not none { return found }
  }

  words = slots[index].adopted
  found =
    overrides_to_match(filled(one, index, words), filled(other, index, words), slots, edit budget)
  (try found) + [index]
}

fn leading_slot(template: [Part]) -> Size? {
  if template.first() is some(:slot(index)) { index } else { none }
}

fn filled(template: [Part], index: Size, words: Sound) -> Template {
  var parts = Template()
  for part in template {
    if part == :slot(index) { parts.append(of_words(words)) } else { parts.push(part) }
  }

  parts
}

pub fn of_words(words: Sound) -> Template { words.map(word => Part.word(word)) }

// Hashes what the template says with every override adopted, but for the markers.
pub fn unmarked_hash(template: [Part], slots: [Slot], markers: Sound) -> u64 {
  var words = Sound()
  for part in template {
    match part {
      :word(word) => words.push(word)
      :slot(index) => words.extend(slots[index].adopted)
    }
  }

  hash(unmarked(words, markers))
}

pub fn unmarked(words: Sound, markers: Sound) -> Sound {
  words.filter(word => not markers.has(word))
}

fn hash(words: Sound) -> u64 {
  var state: u64 = 1
  for word in words {
    for code in word { state = Step.of_word(code).apply(state) }
    state = Step.of_word(' ').apply(state)
  }

  state
}
