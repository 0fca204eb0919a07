// What a template says, and why the search misses no choice of overrides.
part of templates

// `fill` has the words for each slot.
pub spec fn said(template: [Part], fill: [Sound]) -> Sound {
  last = template.last() else return []
  said(template[..template.size - 1], fill) + part_said(last, fill)
}

spec fn part_said(part: Part, fill: [Sound]) -> Sound {
  match part {
    :word(word) => [word]
    :slot(index) => fill.get(index) else []
  }
}

// Whether some choice of the overrides gives the slots these words.
pub spec fn fits(fill: [Sound], slots: [Slot]) -> Bool {
  fill.size == slots.size
    and every index, slot in slots { slot.adopted == fill[index] or slot.otherwise == fill[index] }
}

pub spec fn without(words: Sound, markers: Sound) -> Sound {
  words.filter(word => not markers.has(word))
}

pub spec fn differ_only_by(slots: [Slot], markers: Sound) -> Bool {
  every slot in slots {
    if slot.otherwise is some(words) { without(words, markers) == without(slot.adopted, markers) }
  }
}

pub spec fn hash_of(words: Sound) -> u64 {
  last = words.last() else return 1
  Step.of_word(' ').apply(hash_after(last, hash_of(words[..words.size - 1])))
}

spec fn hash_after(codes: [u32], start: u64) -> u64 {
  last = codes.last() else return start
  Step.of_word(last).apply(hash_after(codes[..codes.size - 1], start))
}

pub proof fn said_in_turn(first: [Part], second: [Part], fill: [Sound]) {
  claim said(first + second, fill) == said(first, fill) + said(second, fill)

  if second.size > 0 { said_in_turn(first, second[..second.size - 1], fill) }
}

proof fn words_are_said(template: [Part], words: Sound, fill: [Sound]) {
  require template.size == words.size
  require every at, part in template { part is :word(word) and word == words[at] }
  claim said(template, fill) == words

  if words.size > 0 {
    words_are_said(template[..words.size - 1], words[..words.size - 1], fill)
  }
}

proof fn same_start_cancels(first: [Part], second: [Part], same: Int, fill: [Sound]) {
  require 0 <= same <= min(first.size, second.size), first[..same] == second[..same]
  claim if said(first, fill) == said(second, fill) {
    said(first[same..], fill) == said(second[same..], fill)
  }

  said_in_turn(first[..same], first[same..], fill)
  said_in_turn(second[..same], second[same..], fill)
}

proof fn first_word_first(template: [Part], fill: [Sound]) {
  claim if template.first() is some(:word(word)) { said(template, fill).first() == word }
}
