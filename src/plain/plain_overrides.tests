// The plain way to propose overrides. To try a piece, it speaks every clashing name again.
import ../markers { Mark }
import ../pieces
import ./plain_speech { Rules }

type Speaker { rules: Rules, markers: List<Text> }

// The user's own marker words have to be all different, and in no name's sound.
pub fn propose(names: [Text], found: [List<Text>], rules: Rules) -> List<Text> {
  heard =
    Set.of(names.flat_map(name => plain_speech.text(name, rules).words().map(word => "{word}")))
  markers = Mark.all.map(mark => rules.for_marker(mark.name) else unheard_word(mark, heard))
  speaker = Speaker { rules, markers }
  marked = speaker.choose_pieces(found)
  marked.map(piece => "exact {piece} = {speaker.speak(piece, _ => true)}")
    + found.flat_map(clash => speaker.name_overrides(clash, marked))
}

fn unheard_word(mark: Mark, heard: Set<Text>) -> Text {
  var choices = mark.choices.words().map(word => "{word}")
  while choices.all(word => heard.has(word)) { choices.push("{choices[choices.size - 1]}ish") }
  choices.first_where(word => not heard.has(word)) else panic("the last is unheard")
}

fn Speaker.marks(self, piece: Str) -> List<Mark> {
  respelled: List<Mark> = if @rules.for_piece(piece) is none { [] } else { [:respelled] }
  match pieces.shape(piece) {
    :underscore => [:underscore]
    :capitalized => [Mark.cap] + respelled
    :all_capitals => [Mark.uppercase] + respelled
    :digits => if respelled.is_empty() { [:numeral] } else { respelled }
    :small => if respelled.is_empty() { [:lowercase] } else { respelled }
  }
}

fn Speaker.is_odd(self, piece: Str) -> Bool { @marks(piece)[0] is not :numeral | :lowercase }

fn Speaker.speak(self, name: Str, is_marked: fn(Str) -> Bool) -> Text {
  var words = List<Text>()
  for piece in pieces.of(name) {
    if is_marked(piece) { words.append(@marks(piece).map(mark => @markers[Int(mark)])) }
    words.append(plain_speech.piece_words(piece, @rules))
  }

  words.join(" ")
}

fn Speaker.name_overrides(self, clash: [Text], marked: [Text]) -> List<Text> {
  var taken = Set<Text>(), extras = List<Text>()
  for name in clash.sorted_by(name => pieces.of(name).filter(piece => @is_odd(piece)).size) {
    said = @rules.for_name(name) else @speak(name, piece => marked.has(piece))
    if not taken.add(said) { extras.push(name) }
  }

  var lines = List<Text>(), variant = 1
  for name in extras {
    var said = @speak(name, piece => @is_odd(piece))
    if @rules.for_name(name) is some(own) { said = "{@markers[Int(Mark.respelled)]} {own}".trim() }
    if not taken.add(said) {
      variant += 1
      said = "{said} {@markers[Int(Mark.variant)]} {variant}".trim()
    }

    lines.push("name {name} = {said}")
  }

  lines
}

// The search tells spellings apart by which markers come after how many words, in any order.
fn Speaker.signature(self, name: Str, chosen: Set<Text>) -> List<(Int, Int)> {
  var markers = List<(Int, Int)>(), words_before = 0
  if @rules.for_name(name) is not none { return markers }
  for piece in pieces.of(name) {
    if chosen.has(piece) {
      markers.append(@marks(piece).map(mark => (words_before, Int(mark))))
    }

    words_before += plain_speech.piece_words(piece, @rules).size
  }

  markers.sorted()
}

fn Speaker.sound_count(self, found: [List<Text>], chosen: Set<Text>) -> Int {
  found.sum(clash => Set.of(clash.map(name => @signature(name, chosen))).size)
}

fn Speaker.gain(self, found: [List<Text>], chosen: Set<Text>, piece: Text) -> Int {
  var toggled = copy chosen
  if not toggled.add(piece) { _ = toggled.swap_remove(piece) }
  @sound_count(found, toggled) - @sound_count(found, chosen)
}

fn Speaker.choose_pieces(self, found: [List<Text>]) -> List<Text> {
  names = found.flatten().filter(name => @rules.for_name(name) is none)
  candidates = Set.of(names.flat_map(name => pieces.of(name).map(piece => "{piece}")))
    .keys()
    .sorted_by(piece => Int(@marks(piece)[0]))
  var chosen = Set<Text>()
  loop {
    before = chosen.size - @sound_count(found, chosen)
    @add_useful(found, candidates, edit chosen)
    while @drop_costing(0, found, candidates, edit chosen)
      or @drop_costing(1, found, candidates, edit chosen) {}
    if chosen.size - @sound_count(found, chosen) == before { break }
  }

  loop {
    before = chosen.size
    for piece in reverse candidates {
      if not chosen.has(piece) { continue }
      rest = chosen.difference(Set.of([piece]))
      if @spoken_count(found, chosen) - @spoken_count(found, rest) <= 1 { chosen = rest }
    }

    if chosen.size == before { return candidates.filter(piece => chosen.has(piece)) }
  }
}

// Unlike `sound_count`, this hears the order of the markers.
fn Speaker.spoken_count(self, found: [List<Text>], chosen: Set<Text>) -> Int {
  said =
    found.flatten().map(name => @rules.for_name(name) else @speak(name, piece => chosen.has(piece)))
  Set.of(said).size
}

fn Speaker.add_useful(self, found: [List<Text>], candidates: [Text], edit chosen: Set<Text>) {
  var expected =
    candidates.map(piece => if chosen.has(piece) { 0 } else { @gain(found, chosen, piece) })
  while expected.find_min_by(gain => -gain) is some(best) and expected[best] > 0 {
    gain = @gain(found, chosen, candidates[best])
    is_taken = gain >= expected[best]
    if is_taken { chosen.add(candidates[best]) }
    expected[best] = if is_taken { 0 } else { gain }
  }
}

fn Speaker.drop_costing(
  self,
  sounds: Int,
  found: [List<Text>],
  candidates: [Text],
  edit chosen: Set<Text>,
) -> Bool {
  before = chosen.size
  for piece in reverse candidates {
    if chosen.has(piece) and @gain(found, chosen, piece) >= -sounds {
      _ = chosen.swap_remove(piece)
    }
  }

  chosen.size < before
}
